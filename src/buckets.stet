// Divides entries among buckets, each of which has a range of keys and is small enough to be sorted
// in a core's cache.
//
// Entries keep their order within a bucket. So those from a table only need their keys sorted.
import hint
import ./entries { Entries }
import ./packing

pub const max_bucket_count = 1024

const max_step_count = 3

// Finds an entry's bucket, which is the number of splitters that it isn't below.
pub type Splitters {
  splitters: List<List<u64>>,
  firsts: List<u64>,  // each splitter's first word, and then the highest word that there is

  // First words are looked up by their highest bits, in cells that begin at `low`. Each cell has
  // the number of splitters before it, and `step_count` comparisons usually get past the rest.
  cells: List<u16>,
  low: u64,
  shift: entries.Shift,
  step_count: Size,
}

pub fn Splitters.new(take splitters: List<List<u64>>) -> Splitters {
  require splitters.size <= max_bucket_count + 1

  firsts = splitters.map(words => words[0])
  low = firsts.first() else 0
  span = (firsts.last() else 0) - low
  var shift = 0, step_count = 0
  for cell_bits in [11, 14, 16] {
    shift = max(span.bit_width() - cell_bits, 0)
    step_count =
      firsts.chunks_by(first => (first - low) >> shift).map(cell => cell.size).max() else 0
    if step_count <= 1 { break }
  }

  var cells = List<u16>()
  for i, first in firsts { cells.grow_to(Int((first - low) >> shift) + 1, u16(i)) }
  cells.push(u16(firsts.size))
  Splitters {
    splitters,
    firsts: firsts + [u64.max_value()],
    cells,
    low,
    shift,
    step_count: min(step_count, max_step_count),
  }
}

// Returns each entry's bucket, and how many each bucket has.
fn Splitters.classify(self, given: Entries) -> (List<u16>, List<u32>) {
  var found = List.filled(given.count(), u16(0)), counts = List.filled(@firsts.size, u32(0))
  match @step_count {
    0 | 1 => @classify_in_steps(1, given, edit found, edit counts)
    else => @classify_in_steps(max_step_count, given, edit found, edit counts)
  }

  (found, counts)
}

inline fn Splitters.classify_in_steps(
  self,
  step_count: Size,
  given: Entries,
  edit found: [u16],
  edit counts: [u32],
) {
  words = given.planes[0][..found.size]
  (firsts, cells, low, shift) = (@firsts[..counts.size], @cells[..], @low, @shift)
  last_cell = u64(cells.size - 1)
  for i, word in words {
    var bucket = Int(cells[Int(min((max(word, low) - low) >> shift, last_cell))])
    for _ in 0..step_count { bucket += Int(word > firsts[bucket]) }
    if word >= firsts[bucket] {
      hint.cold_path()
      bucket += @splitters[bucket..].partition_point(splitter => not given.is_below(i, splitter))
    }

    found[i] = u16.wrap(bucket)
    counts[bucket] +%= 1
  }
}

// Entries in order of bucket. Each bucket's are in parcels, which have a count and then each plane,
// packed.
pub data Run { bytes: List<u8>, ends: List<Size>, counts: List<Size> }

pub fn Run.bucket(self, bucket: Size) -> [u8] {
  @bytes[if bucket == 0 { 0 } else { @ends[bucket - 1] }..@ends[bucket]]
}

// Makes a run of the entries that belong in the buckets from `first` to `end`.
pub fn Splitters.distribute(self, take given: Entries, first: Size, end: Size) -> Run {
  (found, counts) = @classify(given)
  var starts: List<u32> = [0], spare = List.filled(given.count(), u64(0)), total: u32 = 0
  for count in counts {
    total += count
    starts.push(total)
  }

  var bit_count = 0
  for edit plane in given.planes {
    scatter(plane, found, starts, edit spare)
    swap(edit plane, edit spare)
    bit_count += (plane.last() else 0).bit_width()
  }

  var run = Run { bytes: [], ends: [], counts: counts[first..end].map(count => Size(count)) }
  run.bytes.reserve(Int(starts[end] - starts[first]) * bit_count / 8)
  for bucket in first..end {
    if counts[bucket] > 0 {
      run.bytes.put_le32(counts[bucket])
      for plane in given.planes {
        packing.put(edit run.bytes, plane[starts[bucket]..starts[bucket + 1]])
      }
    }

    run.ends.push(run.bytes.size)
  }

  run
}

fn scatter(words: [u64], found: [u16], starts: [u32], edit to: [u64]) {
  require found.size == words.size

  var places = copy starts
  for i, word in words {
    edit place = places[found[i]]
    to[place] = word
    place +%= 1
  }
}

// Unpacks parcels to `at`, and moves that on.
pub fn unpack(parcels: [u8], edit to: Entries, edit at: Size) {
  var offset: Size = 0
  while offset < parcels.size {
    count = Int(parcels.load_le32(offset))
    offset += 4
    for edit plane in to.planes {
      packing.read(parcels, edit offset, edit plane[at..at + count])
    }

    at += count
  }
}
