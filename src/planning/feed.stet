// Whether one relation can supply the entries of another, and how.
import ../encoding/fields { Order, Value }
import ../filter { Clause, Condition, meets, meets_all }
import ../schema { Definition, Part, is_before, value_in }

part proofs/feed

// A field to take from each of the source's entries.
pub data Pick {
  position: Size,
  lower: Bool,  // It has to be lowered, since the source has it as it is.
  from: Order,  // how the source has it
  to: Order,    // and how it ends up
}

// A clause that the source's entries may not meet, with the field to try each condition on.
pub type Check = single(Pick, Condition) | any_of(branches: List<List<Check>>)

spec fn Check.is_met_by(self, row: [List<u8>]) -> Bool {
  match self {
    :single(_, condition) => condition.is_met_by(row)
    :any_of(branches) => any branch in branches {
      every check in branch { check.is_met_by(row) }
    }
  }
}

spec fn Check.picks_from(self, stored: [Part]) -> Bool {
  match self {
    :single(pick, condition) => yields(stored, pick, Part { column: condition.column })
    :any_of(branches) => every branch in branches {
      every check in branch { check.picks_from(stored) }
    }
  }
}

pub data Feed {
  picks: List<Pick>,  // one for each field of the target's entries
  checks: List<Check>,
  presorted: Size,  // Rows arrive in order of this many of the first fields of the target's key.
}

// Returns none unless the source has every row and every column that the target needs.
pub fn between(source: Definition, target: Definition) -> Feed? {
  claim if result is not none { source.table == target.table }

  // No row that the target needs is missing from the source.
  claim if result is not none {
    every row: [List<u8>] {
      if meets_all(row, target.filter) { meets_all(row, source.filter) }
    }
  }

  // Of the source's rows, those that pass the checks are exactly the target's.
  claim if result is some(feed) {
    every row: [List<u8>] {
      if meets_all(row, source.filter) {
        meets_all(row, target.filter) == every check in feed.checks { check.is_met_by(row) }
      }
    }
  }

  // Each field comes from the right column, and ends up in the right case and order.
  claim if result is some(feed) {
    feed.picks.size == target.parts().size
      and (every i, part in target.parts() { yields(source.parts(), feed.picks[i], part) })
      and every check in feed.checks { check.picks_from(source.parts()) }
  }

  // What the target's first few fields put in one order, the source has in that order.
  claim if result is some(feed) { arrives_in_order(source.key, target, feed.presorted) }

  if source.table != target.table { return none }
  if not source.filter.all(clause => filter.guarantees(target.filter, clause)) { return none }

  // A clause that the source's own filter guarantees needs no check, and so no column either.
  unsettled = target.filter.filter(clause => not filter.guarantees(source.filter, clause))
  stored = source.parts()
  Feed {
    picks: try picks_for(stored, target.parts()),
    checks: try checks_for(stored, unsettled),
    presorted: presorted_count(source.key, target),
  }
}

spec fn arrives_in_order(source_key: [Part], target: Definition, presorted: Int) -> Bool {
  0 <= presorted <= target.key.size and every a: List<Value>, b: List<Value> {
    if is_row_of(target, a) and is_row_of(target, b) and is_before(target.key[..presorted], a, b) {
      is_before(source_key, a, b)
    }
  }
}

spec fn is_row_of(index: Definition, row: [Value]) -> Bool {
  every clause in index.filter {
    if clause is :single(condition) {
      spec value = value_in(row, Part { column: condition.column })
      index.columns.get(condition.column) is some(column)
        and fields.is_of(value, column.kind)
        and condition.test.passes(fields.field_of(value))
    }
  }
}

// A column that the target's filter fixes doesn't affect the order of its rows, in either key. So
// an index on (status, day) has those with one status in order of day.
fn presorted_count(source_key: [Part], target: Definition) -> Size {
  claim arrives_in_order(source_key, target, result)

  arriving = source_key.filter(part => not filter.fixes(target.filter, part.column))
  var matched = 0, count = 0
  for i, part in target.key {
    invariant unfixed(target.key[..i], target) == arriving[..matched]

    if filter.fixes(target.filter, part.column) { continue }
    if arriving.get(matched) != part { break }
    matched += 1
    count = i + 1
  }

  proof same_start(source_key, target, count)
  count
}

spec fn yields(stored: [Part], pick: Pick, wanted: Part) -> Bool {
  stored.get(pick.position) is some(part)
    and part.column == wanted.column
    and (part.lowered or pick.lower) == wanted.lowered
    and pick.from == part.order()
    and pick.to == wanted.order()
}

fn pick_for(stored: [Part], wanted: Part) -> Pick? {
  claim if result is some(pick) { yields(stored, pick, wanted) }

  // A column can supply its lowered form, but can't be got back from that.
  position = stored.find_where(part => part.is_like(wanted))
    else try stored.find_where(part => part.column == wanted.column and not part.lowered)
  Pick {
    position,
    lower: stored[position].lowered != wanted.lowered,
    from: stored[position].order(),
    to: wanted.order(),
  }
}

fn picks_for(stored: [Part], wanted: [Part]) -> List<Pick>? {
  claim if result is some(picks) {
    picks.size == wanted.size and every i, part in wanted { yields(stored, picks[i], part) }
  }

  var picks = List<Pick>()
  for part in wanted { picks.push(try pick_for(stored, part)) }
  picks
}

fn checks_for(stored: [Part], clauses: [Clause]) -> List<Check>? {
  claim if result is some(checks) {
    every check in checks { check.picks_from(stored) }
  }

  claim if result is some(checks) {
    every row: [List<u8>] {
      meets_all(row, clauses) == every check in checks { check.is_met_by(row) }
    }
  }

  var checks = List<Check>()
  for i, clause in clauses {
    invariant checks.size == i and every k, check in checks {
      every row: [List<u8>] { check.is_met_by(row) == meets(row, clauses[k]) }
    }

    checks.push(match clause {
      :single(condition) =>
        :single(try pick_for(stored, Part { column: condition.column }), condition)
      :any_of(branches) => {
        var checked = List<List<Check>>()
        for done, branch in branches {
          invariant checked.size == done and every k, made in checked {
            every row: [List<u8>] {
              meets_all(row, branches[k]) == every check in made { check.is_met_by(row) }
            }
          }

          checked.push(try checks_for(stored, branch))
        }

        :any_of(checked)
      }
    })
  }

  checks
}
