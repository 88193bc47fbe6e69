import random { Rng }

// A word whose varying bits are anywhere, and are few enough for it to tie with others.
fn random_words(edit rng: Rng, count: Size) -> List<u64> {
  mask = low_bits([0, 1, 7, 13, 20, 40, 64][rng.below(7)]).rotate_left(rng.below(2) * rng.below(64))
  base = u64(rng.below(1 << 62)) *% 5
  List.filled_by(count, _ => base +% ((u64(rng.below(1 << 62)) *% 0x9e37_79b9_7f4a_7c15) & mask))
}

fn all_of(entries: Entries) -> List<List<u64>> {
  List.filled_by(entries.count(), at => entries.entry(at))
}

fn check_sorts(seed: u32, count: Size) {
  var rng = random.new(seed), scratch = Scratch {}
  var entries = Entries {
    planes: List.filled_by(1 + rng.below(3), _ => random_words(edit rng, count)),
  }

  // The last plane ends with a row number, which may or may not count as part of the key.
  last = entries.planes.size - 1
  for i, edit word in entries.planes[last] { word = (word <<% 13) | u64(i) }
  key = Boundary { plane: last, shift: 13 * rng.below(2) }
  start = rng.below(min(count, 5) + 1)
  before = all_of(entries)
  entries.sort(start, count, key, edit scratch)
  expect all_of(entries) == before[..start] + before[start..].sorted()
}

test "a few coded entries are sorted as a simple sort would" (seed: u32, count: u8) {
  check_sorts(seed, count)
}

test "enough coded entries for a counting sort are sorted" {
  for seed in u32(0)..60 {
    check_sorts(seed, if seed % 4 == 0 { 4200 } else { 600 })
  }
}
