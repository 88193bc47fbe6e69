// Why a source has a target's rows partly in order.
part of feed

spec fn unfixed(key: [Part], target: Definition) -> [Part] {
  key.filter(part => not filter.is_fixed(target.filter, part.column))
}

proof fn same_start(source_key: [Part], target: Definition, count: Int) {
  require 0 <= count <= target.key.size
  require unfixed(target.key[..count], target).is_prefix_of(unfixed(source_key, target))
  claim arrives_in_order(source_key, target, count)

  prove every a: List<Value>, b: List<Value> {
    if is_row_of(target, a) and is_row_of(target, b) and is_before(target.key[..count], a, b) {
      is_before(source_key, a, b)
    }
  } by {
    fixed_parts_tie(source_key, target, a, b)
    start_decides(unfixed(target.key[..count], target), unfixed(source_key, target), a, b)
  }
}

proof fn fixed_parts_tie(key: [Part], target: Definition, a: [Value], b: [Value]) {
  require is_row_of(target, a), is_row_of(target, b)
  decreases key.size
  claim is_before(key, a, b) == is_before(unfixed(key, target), a, b)

  part = key.first() else return
  fixed_parts_tie(key[1..], target, a, b)
  if filter.is_fixed(target.filter, part.column) {
    (x, y, kind) = (value_in(a, part), value_in(b, part), target.columns[part.column].kind)
    fields.are_distinct(x, y, kind)
    fields.are_distinct(y, x, kind)
  }
}

proof fn start_decides(start: [Part], key: [Part], a: [Value], b: [Value]) {
  require start.is_prefix_of(key), is_before(start, a, b)
  decreases start.size
  claim is_before(key, a, b)

  if value_in(a, start[0]) == value_in(b, start[0]) { start_decides(start[1..], key[1..], a, b) }
}
