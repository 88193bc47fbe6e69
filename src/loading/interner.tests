import random
import ../encoding/texts { Dictionary }
import ./cells { Sheet, empty_text }

fn ids_in(interner: Interner, given: [List<u8>]) -> List<u64?> {
  var sheet = Sheet(1), strip = Strip(), ids = List.filled(given.size, u64(0))
  for cell in given { sheet.add(cell) }
  strip.fill(sheet.cells, sheet.text(), 0)
  missing = interner.look_up(edit strip, sheet.text(), edit ids)
  List.filled_by(ids.size, row => if missing.has(row) { none } else { some(ids[row]) })
}

// Cells that differ only in the zeros at their ends have the same hash.
test "ids are positions among the distinct cells, however they're added" (seed: u32) {
  var rng = random.new(seed), interner = Interner(), distinct = List<List<u8>>()
  for _ in 0..4 {
    longest = [2, 8, 16, 32, 40][rng.below(5)]
    given = List.filled_by(rng.below(30), _ => {
      List.filled_by(rng.below(longest + 1), i => u8(i < 3 and rng.below(2) == 0))
    })

    expect ids_in(interner, given) == given.map(cell => distinct.find(cell).map(at => u64(at)))
    var later = Interner(interner.next_id)
    for cell in given.filter(cell => not distinct.has(cell)) {
      distinct.push_unique(cell)
      expect Int(later.add(cell, hash_of(cell))) == distinct.find(cell)
    }

    interner.absorb(later)
  }
}

test "an interner finds cells in a table that's large enough to prefetch" {
  var interner = Interner()
  given = List.filled_by(cached_slot_count, i => copy "cell {i}".bytes)
  for cell in given { _ = interner.add(cell, hash_of(cell)) }
  expect ids_in(interner, given) == List.filled_by(given.size, i => some(u64(i)))
}

test "an interner ranks the empty text first, and null last" {
  var interner = Interner(), second = List<u8>()
  given: List<List<u8>> = [[], [98], [empty_text], [97, 0], [97]]
  for cell in given { _ = interner.add(cell, hash_of(cell)) }
  (sorted, ranks) = Dictionary(interner.into_texts()).sorted()
  Dictionary(sorted).put_cell(2, edit second)
  expect ranks == [4, 3, 0, 2, 1] and second == [97, 0]
}
