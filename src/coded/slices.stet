// Chooses an index's buckets from a sample of its entries, and divides them into slices that each
// fit in its budget. A slice takes one scan of the source.
import ../encoding/entries { Boundary, Entries }
import ../planning/budget { Budget }
import ./buckets { Splitters, is_bucket, max_bucket_count, max_cell_bits }

const bucket_entry_count = 32 << 10  // So many are sorted within a core's own cache,
const bucket_word_count = 96 << 10   // unless they have more words than this.
const bucket_overhead = 20           // the fewest bytes that a bucket takes

// Each core sorts a bucket in a few copies, and those that are sorted wait to be written.
const buckets_in_memory = 16

// Reading the source again is quicker than spilling, up to this many times.
const max_slices_in_memory = 2

// Bundles may take this many times their room, and still keep to README.md's allowance.
const max_overrun = 3

// The part of `--memory` that holds bundles. Fresh memory is slow to get, so more isn't faster.
pub fn room_in(memory: Size) -> Size { memory / 8 * 3 }

// Indexes are quicker to scan for again than to spill, so those of these sizes in bytes share a
// scan only if they fit in memory.
pub fn can_share(sizes: [Size], memory: Size) -> Bool {
  sizes.size <= 1 or sizes.sum() <= room_in(memory)
}

// The temporary space that's ample for entries of this many bytes, if they need any.
pub fn temp_for(bytes: Size, memory: Size) -> Size {
  if bytes + bucket_overhead <= max_slices_in_memory * room_in(memory) { return 0 }
  2 * bytes + max_bucket_count * bucket_overhead
}

pub type Slices { splitters: List<List<u64>>, bucket_count: Size, pub readonly count: Size }
  claim @bucket_count == @splitters.size + 1 and 1 <= @count <= @bucket_count

spec fn Slices.first_bucket(self, number: Int) -> Int { number * @bucket_count / @count }

spec fn Slices.has(self, number: Int, bucket: Int) -> Bool {
  @first_bucket(number) <= bucket < @first_bucket(number + 1)
}

// Each bucket is in a slice, and a later slice has only later buckets.
pub proof fn slices_cover(slices: Slices, bucket: Size) {
  require bucket < slices.bucket_count
  claim any number in 0..slices.count { slices.has(number, bucket) }
  claim every number: Size, later: Size {
    if slices.has(number, bucket) and number < later { bucket < slices.first_bucket(later) }
  }

  found_below(slices, bucket, slices.count)
}

proof fn found_below(slices: Slices, bucket: Size, end: Size) {
  require bucket < slices.first_bucket(end)
  decreases end
  claim any number in 0..end { slices.has(number, bucket) }

  if not slices.has(end - 1, bucket) { found_below(slices, bucket, end - 1) }
}

// `sample` is sorted, and stands for `entry_count` entries of `bytes` in all, which a scan makes in
// `bundle_count` bundles.
pub fn Slices.new(
  sample: Entries,
  entry_count: Size,
  bytes: Size,
  bundle_count: Size,
  budget: Budget,
) -> Slices {
  plane_count = sample.planes.size
  ideal = min(bucket_entry_count, bucket_word_count / plane_count)
  largest = budget.memory / (8 * plane_count * buckets_in_memory)
  size = max(min(max(ideal, entry_count.ceil_div(max_bucket_count)), largest), 1)
  splitters = splitters_of(sample, entry_count.ceil_div(size).clamp(1, max(sample.count(), 1)))
  bucket_count = splitters.size + 1

  needed = bytes + bucket_count * bucket_overhead
  spills = needed > max_slices_in_memory * budget.memory
  room = max(budget.memory, if spills { budget.temp / 8 * 7 } else { 0 })
  var count = max(needed.ceil_div(max(room, 1)), bucket_count.ceil_div(max_bucket_count))

  // Each bundle has a parcel for each bucket, whose header can outweigh its few wide entries.
  // Memory takes what the temporary space can't, so that mustn't be much.
  headers = min(entry_count, bundle_count * bucket_count) * buckets.header_size(plane_count)
  count = max(count, (needed + headers).ceil_div(max(budget.temp + max_overrun * budget.memory, 1)))
  Slices { splitters, bucket_count, count: min(count, bucket_count) }
}

// Divides a sample into about `count` equal parts. Round splitters are the quickest to look up, so
// they're rounded down unless that makes a bucket much too large.
fn splitters_of(sample: Entries, count: Size) -> List<List<u64>> {
  exact = List.filled_by(count - 1, i => sample.entry((i + 1) * sample.count() / count))
  span = if exact is [lowest, .., highest] { highest[0] - lowest[0] } else { 0 }
  for (cell_bits, tolerance) in [(12, 3), (max_cell_bits, 4)] {
    round = Boundary { plane: 0, shift: max(span.bit_width() - cell_bits, 0) }
    var rounded = exact.map(words => round.start_of(words)), before = 0, most = 0
    rounded.dedup()
    for position in rounded.map(words => sample.count_below(words)) + [sample.count()] {
      (most, before) = (max(most, position - before), position)
    }

    if 2 * most * count <= tolerance * sample.count() { return rounded }
  }

  exact
}

// The buckets from `first` to `end` are the slice's. Any before or after have the other slices'.
pub data Slice { splitters: Splitters, first: Size, end: Size }

pub fn Slices.slice(self, number: Size) -> Slice {
  require number < @count

  // Its own splitters choose an entry just if the entry's bucket is in this slice.
  claim every words: List<u64>, bucket: Size, own: Size {
    if is_bucket(@splitters, words, bucket) and is_bucket(result.splitters.splitters, words, own) {
      (result.first <= own < result.end) == @has(number, bucket)
        and (not @has(number, bucket) or own - result.first == bucket - @first_bucket(number))
    }
  }

  start = number * @bucket_count / @count
  end = (number + 1) * @bucket_count / @count
  first = Int(start > 0)
  splitters = copy @splitters[start - first..min(end, @splitters.size)]

  Slice { splitters: Splitters(splitters), first, end: first + end - start }
}
