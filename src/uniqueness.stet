// The check of a unique index, which is made on each entry as it's written in order, and the
// further check of a primary key.
import ./encoding/fields { Value }
import ./schema { Definition, Part, fields_of, value_in }
import ./storage/database { Finished }
import ./storage/relation

part proofs/uniqueness

// Two entries of a unique index that have the same key.
pub data Duplicate { earlier: List<u8>, later: List<u8> }

// Why an index can't be built: a duplicate, or the lowest row with a null in a primary key.
pub type Violation = duplicate(Duplicate) | null(row: Int)

// What came of building an index.
pub type Outcome = built(Finished) | failed(Violation)

// As in SQL, a key with a null in it is distinct from every other.
pub spec fn have_same_key(key: [Part], a: [Value], b: [Value]) -> Bool {
  every part in key {
    value_in(a, part) == value_in(b, part) and value_in(b, part) is not :null
  }
}

pub spec fn is_entry_for(index: Definition, entry: [u8], row: [Value]) -> Bool {
  key = key_of(index)
  fields_of(key, row).is_prefix_of(entry) and has_kinds(index, key, row)
}

pub spec fn key_of(index: Definition) -> [Part] { index.key[..max(index.key.size - 1, 0)] }

spec fn has_kinds(index: Definition, key: [Part], row: [Value]) -> Bool {
  every part in key {
    index.columns.get(part.column) is some(column)
      and fields.is_of(value_in(row, part), column.kind)
  }
}

pub fn check(index: Definition, earlier: [u8], later: [u8]) {
  // It fails just if the index is unique, and the two rows have the same key.
  claim every a: List<Value>, b: List<Value> {
    if is_entry_for(index, earlier, a) and is_entry_for(index, later, b) {
      fails == (index.unique and have_same_key(key_of(index), a, b))
    }
  } by {
    same_fields(index, key_of(index), a, b, earlier)
  }

  // If they're in order and it passes, no entry before them has the later one's key either.
  claim every entry: List<u8>, a: List<Value>, b: List<Value> {
    if index.unique
        and succeeds
        and entry[..] <= earlier
        and earlier <= later
        and is_entry_for(index, entry, a)
        and is_entry_for(index, later, b) {
      not have_same_key(key_of(index), a, b)
    }
  }

  if not index.unique { return }
  end = size_of_key(index, later) else return
  if earlier.starts_with(later[..end]) { fail Duplicate { earlier, later } }
}

// Returns the number of an entry's row, if it has a null in a primary key.
pub fn null_row(index: Definition, entry: [u8]) -> Int? {
  claim every row: List<Value> {
    if is_entry_for(index, entry, row) {
      (result is not none) == (index.primary and has_null_in(key_of(index), row))
    }
  }

  if not index.primary or size_of_key(index, entry) is not none { return none }
  :int(row) = relation.values_of(entry, index)[index.declared_key().size]
    else panic("a key ends with its row's number")
  row
}

spec fn has_null_in(key: [Part], row: [Value]) -> Bool {
  any part in key { value_in(row, part) is :null }
}

// Returns the size of an entry's key, without its row's number, or none if the key has a null.
fn size_of_key(index: Definition, entry: [u8]) -> Size? {
  claim every row: List<Value> {
    if is_entry_for(index, entry, row) {
      (result is none) == has_null_in(key_of(index), row)
        and if result is some(size) { size == fields_of(key_of(index), row).size }
    }
  }

  spec key = key_of(index)
  var end = 0
  for i, part in index.declared_key() {
    invariant every row: List<Value> {
      if is_entry_for(index, entry, row) {
        end == fields_of(key[..i], row).size
          and every k in 0..i { value_in(row, key[k]) is not :null }
      }
    }

    prove every row: List<Value> {
      if is_entry_for(index, entry, row) {
        spec field = fields.stored_as(value_in(row, part), part.order())
        field.is_prefix_of(entry[end..]) and fields_of(key[..i + 1], row).size == end + field.size
      }
    } by {
      next_field(key, i, row, entry)
    }

    if fields.is_null(entry[end..], part.order()) { return none }
    end += fields.size_of_first(entry[end..], index.kind_of(part), part.order())
  }

  end
}
