import random

fn check_sorts_from(start: Size, entries: [List<u8>]) {
  var buffer = SortBuffer(), found = List<List<u8>>()
  for entry in entries { buffer.add(entry) }
  buffer.sort_from(start)
  buffer.each_entry(buffer.count(), entry => found.push(entry))
  expect found == entries[..start] + entries[start..].sorted()
}

test "a buffer sorts the last entries, and leaves the first" (
  first: List<List<u8>>,
  last: List<List<u8>>,
) {
  check_sorts_from(first.size, first + last)
}

// Each has one of a few long beginnings, and then a short ending, so that many words tie.
fn similar_entries(count: Size, shared_size: Size, seed: u32) -> List<List<u8>> {
  var rng = random.new(seed)
  bytes: [u8] = [0, 1, 0x7f, 0x80, 0xff]
  List.filled_by(count, _ => {
    List.filled(shared_size, bytes[rng.below(2)])
      + List.filled_by(rng.below(12), _ => bytes[rng.below(bytes.size)])
  })
}

test "a buffer sorts entries that begin alike" (count: u8, shared_size: u8, seed: u32) {
  check_sorts_from(0, similar_entries(count, shared_size, seed))
}

test "a buffer sorts entries that agree for longer than the radix sort goes" {
  check_sorts_from(0, similar_entries(100, max_radix_depth + 3, 1))
}

test "a buffer sorts enough entries to share among cores" {
  check_sorts_from(0, similar_entries(2 * parallel_part_count + 100, 4, 1))
}

test "what's kept of sorted entries can be sorted again with more" (count: u8, seed: u32) {
  var buffer = SortBuffer(), found = List<List<u8>>(), rng = random.new(seed)
  (first, later) = (similar_entries(count, 9, seed), similar_entries(20, 9, seed +% 1))
  start = rng.below(first.size + 1)
  end = start + rng.below(first.size + 1 - start)
  for entry in first { buffer.add(entry) }
  buffer.sort_from(0)
  buffer.keep(start, end)
  kept = copy first.sorted()[start..end]
  expect buffer.memory() == memory_for(kept.size, kept.sum(entry => 1 + entry.size))

  for entry in later { buffer.add(entry) }
  buffer.sort_from(0)
  buffer.each_entry(buffer.count(), entry => found.push(entry))
  expect found == (kept + later).sorted()
}
