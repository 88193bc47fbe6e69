// Chooses an index's buckets from a sample of its entries, and divides them into slices that each
// fit in its budget. A slice takes one scan of the source.
import ./buckets { Splitters, max_bucket_count }
import ./entries { Entries }
import ./sorter { Budget }

const bucket_word_count = 32 << 10  // This many words are sorted within a core's own cache.
const bucket_overhead = 20          // the fewest bytes that a bucket takes

// Each core sorts a bucket in a few copies, and those that are sorted wait to be written.
const buckets_in_memory = 16

// Reading the source again is quicker than spilling, up to this many times.
const max_slices_in_memory = 2

// The part of `--memory` that holds runs. Fresh memory is slow to get, so more isn't faster.
pub fn room_in(memory: Size) -> Size { memory / 8 * 3 }

// The temporary space that's ample for entries of this many bytes, if they need any.
pub fn temp_for(bytes: Size, memory: Size) -> Size {
  if bytes + bucket_overhead <= max_slices_in_memory * room_in(memory) { return 0 }
  2 * bytes + max_bucket_count * bucket_overhead
}

pub type Slices { splitters: List<List<u64>>, bucket_count: Size, pub readonly count: Size }

// `sample` is sorted, and stands for `entry_count` entries of `bytes` in all.
pub fn Slices.new(sample: Entries, entry_count: Size, bytes: Size, budget: Budget) -> Slices {
  word_count = entry_count * sample.planes.size
  largest = max(budget.memory / (8 * buckets_in_memory), 1)
  size = min(max(bucket_word_count, word_count.ceil_div(max_bucket_count)), largest)
  bucket_count = word_count.ceil_div(size).clamp(1, max(sample.count(), 1))

  needed = bytes + bucket_count * bucket_overhead
  spills = needed > max_slices_in_memory * budget.memory
  room = max(budget.memory, if spills { budget.temp / 8 * 7 } else { 0 })
  count = max(needed.ceil_div(max(room, 1)), bucket_count.ceil_div(max_bucket_count))
  Slices {
    splitters: List.filled_by(
      bucket_count - 1,
      i => sample.entry((i + 1) * sample.count() / bucket_count),
    ),
    bucket_count,
    count: min(count, bucket_count),
  }
}

// The buckets from `first` to `end` are the slice's. Any before or after have the other slices'.
pub data Slice { splitters: Splitters, first: Size, end: Size }

pub fn Slices.slice(self, number: Size) -> Slice {
  start = number * @bucket_count / @count
  end = (number + 1) * @bucket_count / @count
  first = Int(start > 0)
  splitters = copy @splitters[start - first..min(end, @splitters.size)]
  Slice { splitters: Splitters(splitters), first, end: first + end - start }
}
