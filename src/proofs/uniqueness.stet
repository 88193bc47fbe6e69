// Why comparing the bytes of two neighbors finds every duplicate.
part of uniqueness

proof fn fields_split(key: [Part], at: Int, row: [Value]) {
  require 0 <= at <= key.size
  decreases at
  claim fields_of(key, row) == fields_of(key[..at], row) + fields_of(key[at..], row)

  if at > 0 { fields_split(key[1..], at - 1, row) }
}

proof fn next_field(key: [Part], at: Int, row: [Value], entry: [u8]) {
  require 0 <= at < key.size, fields_of(key, row).is_prefix_of(entry)

  spec start = fields_of(key[..at], row).size
  spec field = fields.stored_as(value_in(row, key[at]), key[at].order())
  claim start <= entry.size and field.is_prefix_of(entry[start..])
  claim fields_of(key[..at + 1], row).size == start + field.size

  fields_split(key, at, row)
}

proof fn same_fields(index: Definition, key: [Part], a: [Value], b: [Value], entry: [u8]) {
  require has_kinds(index, key, a), has_kinds(index, key, b), fields_of(key, a).is_prefix_of(entry)
  decreases key.size
  claim fields_of(key, b).is_prefix_of(entry)
    == every part in key { value_in(a, part) == value_in(b, part) }

  part = key.first() else return
  (x, y) = (value_in(a, part), value_in(b, part))
  (field_a, field_b) = (fields.stored_as(x, part.order()), fields.stored_as(y, part.order()))
  if x == y {
    same_fields(index, key[1..], a, b, entry[field_a.size..])
  } else if field_b.is_prefix_of(entry) {
    (rest_a, rest_b) = (entry[field_a.size..], entry[field_b.size..])
    prove field_a + rest_a == entry and field_b + rest_b == entry
    if part.order().puts_before(x, y) {
      fields.sort_as_values_do(x, y, part.order(), rest_a, rest_b)
    } else {
      fields.sort_as_values_do(y, x, part.order(), rest_b, rest_a)
    }
  }
}
