// Why codes sort as their values do.
part of coding

proof fn ints_rise(low: Int, high: Int) {
  require Int.min_value() <= low <= high <= Int.max_value()
  claim fields.is_no_later(fields.field_of(:int(low)), fields.field_of(:int(high)))

  if low < high {
    fields.sort_as_values_do(:int(low), :int(high), fields.ascending, [], [])
  }
}

proof fn spellings_rise(spelling: Spelling, low: u64, high: u64) {
  require 1 <= spelling.rest_size <= 8, low <= high < 1 << (8 * spelling.rest_size)
  claim spelling.bytes_for([low]) <= spelling.bytes_for([high])
  claim spelling.bytes_for([low]).size == spelling.bytes_for([high]).size

  (size, prefix) = (spelling.rest_size, spelling.bytes_for([]))
  (a, b) = (low.be_bytes()[8 - size..], high.be_bytes()[8 - size..])
  low_bytes(low, size)
  low_bytes(high, size)
  big_endian_order(b, a)
}

proof fn low_bytes(code: u64, size: Int) {
  require 1 <= size <= 8, code < 1 << (8 * size)
  claim big_endian(code.be_bytes()[8 - size..]) == code
}

proof fn ends_keep_order(low: [u8], high: [u8]) {
  require low.size == high.size, low <= high
  decreases low.size
  claim up_to_end(low) + [0] <= up_to_end(high) + [0]

  if low.size > 0 and low[0] == high[0] and low[0] != 0 {
    less_past(high, low, 1)
    ends_keep_order(low[1..], high[1..])
    prove (up_to_end(high) + [0])[1..] == up_to_end(high[1..]) + [0]
  }
}
