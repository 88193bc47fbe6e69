// The conditions of a WHERE clause, which choose the rows of a partial index.
//
// They work on ascending fields, which compare as their values do. As in SQL, a null passes no
// comparison.
import bytes { Bytes }
import ./encoding/fields

// A list may be long, so it's kept in order and searched by halving.
pub type Choices = List<List<u8>> where it.is_sorted()

pub type Test =
  | is_null
  | not_null
  | one_of(Choices)
  | other_than(List<u8>)
  | above(Bound)
  | below(Bound)
  | none_of(Choices)  // One value alone is an `other_than`.

pub data Bound { field: List<u8>, inclusive: Bool }
pub data Condition { column: Size, test: Test }

// A filter is a list of clauses, and a row has to meet them all. Each branch of an OR is a filter
// too.
pub type Clause = single(Condition) | any_of(branches: List<List<Clause>>)

// A file's values can't nest as deep as a filter may, so a clause is saved much as it's written.
pub type Symbol = condition(Condition) | open | branch | close

pub Clause is StandIn {
  fn stand_in(self) -> List<Symbol> {
    var symbols = List<Symbol>()
    @put_symbols(edit symbols)
    symbols
  }

  fn from_stand_in(take symbols: List<Symbol>) -> Clause? {
    var outer = List<List<List<Clause>>>(), branches: List<List<Clause>> = [[]]
    for symbol in take symbols {
      match take symbol {
        :condition(condition) => (try branches.last()).push(:single(condition))
        :open => outer.push(branches.take())
        :branch => branches.push([])
        :close => {
          closed = replace(edit branches, try outer.pop())
          (try branches.last()).push(:any_of(closed))
        }
      }
    }

    if outer.is_empty() and branches is [[clause]] { clause } else { none }
  }
}

fn Clause.put_symbols(self, edit out: List<Symbol>) {
  match self {
    :single(condition) => out.push(:condition(condition))
    :any_of(branches) => {
      out.push(:open)
      for branch in branches {
        out.push(:branch)
        for clause in branch { clause.put_symbols(edit out) }
      }

      out.push(:close)
    }
  }
}

// The columns that some clauses test.
pub fn columns_of(clauses: [Clause]) -> List<Size> {
  clauses.flat_map(clause => match clause {
    :single(condition) => [condition.column]
    :any_of(branches) => branches.flat_map(branch => columns_of(branch))
  })
}

pub Condition is Bytes {
  version = 2
  fn upgrade(take old: ConditionV1) -> Condition {
    test: Test = match take old.test {
      :is_null => :is_null
      :not_null => :not_null
      :one_of(listed) => :one_of(listed.sorted())
      :other_than(excluded) => :other_than(excluded)
      :above(bound) => :above(bound)
      :below(bound) => :below(bound)
    }

    Condition { column: old.column, test }
  }
}

// The first two `formats` have choices in the order that they were written.
data ConditionV1 { column: Size, test: TestV1 }

type TestV1 =
  | is_null
  | not_null
  | one_of(List<List<u8>>)
  | other_than(List<u8>)
  | above(Bound)
  | below(Bound)

pub ConditionV1 is Bytes

// What `accepts` says, for a field that a proof has made.
pub spec fn Test.passes(self, field: [u8]) -> Bool {
  if field.first() == 0xff { return self is :is_null }
  match self {
    :is_null => false
    :not_null => true
    :one_of(choices) => any choice in choices { choice[..] == field }
    :other_than(excluded) => field != excluded[..]
    :none_of(choices) => every choice in choices { choice[..] != field }
    :above(bound) => if bound.inclusive {
      bound.field[..] <= field
    } else {
      bound.field[..] < field
    }
    :below(bound) => if bound.inclusive {
      field <= bound.field[..]
    } else {
      field < bound.field[..]
    }
  }
}

pub fn Test.accepts(self, field: [u8]) -> Bool {
  claim result == @passes(field)

  if fields.is_null(field) { return self is :is_null }
  match self {
    :is_null => false
    :not_null => true
    :one_of(choices) => is_among(choices, field)
    :other_than(excluded) => field != excluded[..]
    :none_of(choices) => not is_among(choices, field)
    :above(bound) => bound.field[..] < field or (bound.inclusive and field == bound.field[..])
    :below(bound) => field < bound.field[..] or (bound.inclusive and field == bound.field[..])
  }
}

fn is_among(choices: Choices, field: [u8]) -> Bool {
  claim result == any choice in choices { choice[..] == field }

  choices.get(choices.partition_point(choice => choice[..] < field)) is some(next)
    and next[..] == field
}

pub spec fn Test.compared(self) -> [List<u8>] {
  match self {
    :is_null | :not_null => []
    :one_of(choices) | :none_of(choices) => choices
    :other_than(excluded) => [excluded]
    :above(bound) | :below(bound) => [bound.field]
  }
}

// The fields that it compares with.
pub fn Test.values(self) -> List<List<u8>> {
  claim result == @compared()

  match self {
    :is_null | :not_null => []
    :one_of(choices) | :none_of(choices) => choices
    :other_than(excluded) => [excluded]
    :above(bound) | :below(bound) => [bound.field]
  }
}

// Says whether every field that passes this test passes the other. It may miss a case, such as that
// an int above 4 is at least 5, which only costs a chance to share work.
pub fn Test.implies(self, other: Test) -> Bool {
  claim if result {
    every field: [u8] {
      if @accepts(field) { other.accepts(field) }
    }
  }

  if self is :one_of(choices) { return choices.all(choice => other.accepts(choice)) }
  match other {
    :is_null => self is :is_null
    :not_null => self is not :is_null
    :one_of(_) => false
    :other_than(excluded) => self is not :is_null and not @accepts(excluded)
    :none_of(choices) => self is not :is_null and choices.all(choice => not @accepts(choice))
    :above(wide) =>
      self is :above(narrow) and (wide.field < narrow.field or narrow.ties_within(wide))
    :below(wide) =>
      self is :below(narrow) and (narrow.field < wide.field or narrow.ties_within(wide))
  }
}

pub spec fn is_fixed(clauses: [Clause], column: Int) -> Bool {
  any clause in clauses {
    clause is :single(condition)
      and condition.column == column
      and (condition.test is :is_null or (condition.test is :one_of(choices) and choices.size == 1))
  }
}

// Says whether all the rows that meet the clauses have the same value in a column.
pub fn fixes(clauses: [Clause], column: Size) -> Bool {
  claim result == is_fixed(clauses, column)

  clauses.any(clause => {
    clause is :single(condition) and condition.column == column and match condition.test {
      :is_null => true
      :one_of(choices) => choices.size == 1
      :not_null | :other_than(_) | :none_of(_) | :above(_) | :below(_) => false
    }
  })
}

fn Bound.ties_within(self, wide: Bound) -> Bool {
  @field == wide.field and (wide.inclusive or not @inclusive)
}

// A row has an ascending field for each column of its table.
pub spec fn Condition.is_met_by(self, row: [List<u8>]) -> Bool {
  row.get(@column) is some(field) and @test.accepts(field)
}

pub spec fn meets(row: [List<u8>], clause: Clause) -> Bool {
  match clause {
    :single(condition) => condition.is_met_by(row)
    :any_of(branches) => any branch in branches {
      every inner in branch { meets(row, inner) }
    }
  }
}

pub spec fn meets_all(row: [List<u8>], clauses: [Clause]) -> Bool {
  every clause in clauses { meets(row, clause) }
}

// Says whether a row that meets all the `known` clauses is sure to meet the wanted one.
//
// It takes the known ORs apart first, and only then the wanted ones. Trying them in every order
// would miss less, but the time that takes doubles with each level.
pub fn guarantees(known: [Clause], wanted: Clause) -> Bool {
  claim if result {
    every row: [List<u8>] {
      if meets_all(row, known) { meets(row, wanted) }
    }
  }

  if follows_from(known, wanted) { return true }
  for clause in known {
    if clause is :any_of(branches) and each_guarantees(branches, wanted) { return true }
  }

  false
}

fn each_guarantees(branches: [List<Clause>], wanted: Clause) -> Bool {
  claim if result {
    every row: [List<u8>] {
      if any branch in branches { meets_all(row, branch) } { meets(row, wanted) }
    }
  }

  for branch in branches {
    if not guarantees(branch, wanted) { return false }
  }

  true
}

// The same, without looking into any OR that's known.
fn follows_from(known: [Clause], wanted: Clause) -> Bool {
  claim if result {
    every row: [List<u8>] {
      if meets_all(row, known) { meets(row, wanted) }
    }
  }

  match wanted {
    :single(condition) => known.any(clause => {
      clause is :single(other)
        and other.column == condition.column
        and other.test.implies(condition.test)
    })
    :any_of(branches) =>
      known.has(wanted) or branches.any(branch => branch.all(clause => follows_from(known, clause)))
  }
}
