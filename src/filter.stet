// The conditions of a WHERE clause, which choose the rows of a partial index.
//
// They work on ascending fields, which compare as their values do. As in SQL, a null passes no
// comparison.
import ./fields

pub type Test =
  | is_null
  | not_null
  | one_of(List<List<u8>>)
  | other_than(List<u8>)
  | above(Bound)
  | below(Bound)

pub data Bound { field: List<u8>, inclusive: Bool }
pub data Condition { column: Size, test: Test }

pub fn Test.accepts(self, field: [u8]) -> Bool {
  if fields.is_null(field) { return self is :is_null }
  match self {
    :is_null => false
    :not_null => true
    :one_of(choices) => choices.any(choice => choice[..] == field)
    :other_than(excluded) => field != excluded[..]
    :above(bound) => bound.field[..] < field or (bound.inclusive and field == bound.field[..])
    :below(bound) => field < bound.field[..] or (bound.inclusive and field == bound.field[..])
  }
}
