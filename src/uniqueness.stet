// The check of a unique index, which is made on each entry as it's written in order.
import ./database { Finished }
import ./fields
import ./schema { Definition }

// Two entries of a unique index that have the same key.
pub data Duplicate { earlier: List<u8>, later: List<u8> }

// What came of building an index.
pub type Outcome = built(Finished) | not_unique(Duplicate)

// As in SQL, a key with a null in it is distinct from every other.
pub fn check(index: Definition, earlier: [u8], later: [u8]) {
  if not index.unique { return }
  var end = 0
  for part in index.declared_key() {
    if fields.is_null(later[end..], part.descending) { return }
    end += fields.size_of_first(later[end..], index.kind_of(part), part.descending)
  }

  if earlier.starts_with(later[..end]) { fail Duplicate { earlier, later } }
}
