// Why comparing the bytes of two neighbors finds every duplicate.
part of uniqueness

proof fn fields_split(key: [Part], at: Int, row: [Value]) {
  require 0 <= at <= key.size
  decreases at
  claim fields_of(key, row) == fields_of(key[..at], row) + fields_of(key[at..], row)

  if at > 0 {
    fields_split(key[1..], at - 1, row)
    prove key[..at][1..] == key[1..][..at - 1] and key[1..][at - 1..] == key[at..]
  }
}

proof fn next_field(key: [Part], at: Int, row: [Value], entry: [u8]) {
  require 0 <= at < key.size, fields_of(key, row).is_prefix_of(entry)

  spec start = fields_of(key[..at], row).size
  spec field = fields.stored_as(value_in(row, key[at]), key[at].descending)
  claim start <= entry.size and field.is_prefix_of(entry[start..])
  claim fields_of(key[..at + 1], row).size == start + field.size

  fields_split(key, at, row)
  fields_split(key[..at + 1], at, row)
  prove key[..at + 1][..at] == key[..at]
  prove fields_of(key[..at + 1][at..], row) == field
}

proof fn same_fields(index: Definition, key: [Part], a: [Value], b: [Value], entry: [u8]) {
  require has_kinds(index, key, a), has_kinds(index, key, b), fields_of(key, a).is_prefix_of(entry)
  decreases key.size
  claim fields_of(key, b).is_prefix_of(entry)
    == every part in key { value_in(a, part) == value_in(b, part) }

  part = key.first() else return
  (x, y) = (value_in(a, part), value_in(b, part))
  (field_a, field_b) = (fields.stored_as(x, part.descending), fields.stored_as(y, part.descending))
  prove field_a.is_prefix_of(entry)
  if x == y {
    same_fields(index, key[1..], a, b, entry[field_a.size..])
  } else if field_b.is_prefix_of(entry) {
    fields.are_comparable(x, y, index.columns[part.column].kind)
    (rest_a, rest_b) = (entry[field_a.size..], entry[field_b.size..])
    prove field_a + rest_a == entry and field_b + rest_b == entry
    if fields.is_less(x, y) {
      fields.sort_as_values_do(x, y, rest_a, rest_b)
    } else {
      fields.sort_as_values_do(y, x, rest_b, rest_a)
    }
  }
}

proof fn keys_are_together(key: [u8], low: [u8], middle: [u8], high: [u8]) {
  require low <= middle, middle <= high
  decreases key.size
  claim if key.is_prefix_of(low) and key.is_prefix_of(high) { key.is_prefix_of(middle) }

  if key.size > 0 and key.is_prefix_of(low) and key.is_prefix_of(high) {
    prove middle.size > 0 and middle[0] == key[0]
    less_past(middle, low, 1)
    less_past(high, middle, 1)
    keys_are_together(key[1..], low[1..], middle[1..], high[1..])
  }
}
