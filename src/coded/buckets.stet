// Divides entries among buckets, each of which has a range of keys and is small enough to be sorted
// in a core's cache.
//
// Entries keep their order within a bucket. So those from a table only need their keys sorted.
import cpu/simd512
import ../encoding/entries { Entries, Shift, is_lower }
import ../encoding/packing { low_bits, range_of }

part proofs/buckets

pub const max_bucket_count = 1024
pub const max_cell_bits = 16

const count_size = 4
const plane_header_size = 9

// The entry is below the splitters from this one on, and no others.
pub spec fn is_bucket(splitters: [List<u64>], words: [u64], bucket: Int) -> Bool {
  0 <= bucket <= splitters.size
    and every i, splitter in splitters { is_lower(words, splitter) == (i >= bucket) }
}

// They're entries of this many words, in order.
pub spec fn are_sorted(splitters: [List<u64>], plane_count: Int) -> Bool {
  every i, splitter in splitters {
    splitter.size == plane_count and every k in 0..i { not is_lower(splitter, splitters[k]) }
  }
}

// Finds an entry's bucket, which is the number of splitters that it isn't below.
pub type Splitters {
  pub readonly splitters: List<List<u64>>,
  firsts: List<u64>,  // each splitter's first word, and then the highest word that there is

  // First words are looked up by their highest bits, in cells. The first cell is for those below
  // `low`, and each has the bucket that it begins in.
  cells: List<u16>,
  low: u64,
  shift: Shift,
  are_aligned: Bool,  // Each splitter is the start of a cell, so a cell has only one bucket.
}
  claim @firsts == firsts_of(@splitters) + [u64.max_value()]
  claim every plane_count: Size {
    if are_sorted(@splitters, plane_count) {
      are_cells(@cells, @splitters, @low, @shift, @are_aligned)
    }
  }

pub fn Splitters.new(take splitters: List<List<u64>>) -> Splitters {
  require splitters.size <= max_bucket_count + 1
  claim result.splitters == old splitters

  firsts = splitters.map(words => words[0])
  low = firsts.first() else 0
  finest = max(((firsts.last() else 0) - low).bit_width() - max_cell_bits - 1, 0)
  coarsest = min(firsts.map(first => (first - low).trailing_zeros()).min() else 0, 63)
  are_aligned = finest <= coarsest and splitters.all(words => words[1..].all(word => word == 0))
  shift = if are_aligned { coarsest } else { finest }

  var cells = List<u16>()
  spec gap = 1 - Int(are_aligned)
  spec is_ordered = every k in 0..firsts.size {
    every j in 0..k { firsts[j] <= firsts[k] }
  }

  prove every plane_count: Size {
    if are_sorted(splitters, plane_count) { is_ordered }
  } by {
    firsts_rise(splitters, plane_count)
  }

  prove every first in firsts {
    if is_ordered { cell_of(first, low, shift) <= 1 << 17 }
  } by {
    few_cells(first -% low, (firsts.last() else 0) - low, shift)
  }

  prove every first in firsts {
    if are_aligned { (first -% low) & low_bits(shift) == 0 }
  } by {
    zeros_align(first -% low, shift)
  }

  for i, first in firsts {
    invariant every k in 0..i { low <= firsts[k] }
    invariant if is_ordered {
      cells.size == if i == 0 { 0 } else { cell_of(firsts[i - 1], low, shift) + gap }
    }

    invariant if is_ordered {
      every cell, bucket in cells {
        bucket < i and every k in 0..i {
          (k < bucket) == (cell_of(firsts[k], low, shift) + gap <= cell)
        }
      }
    }

    prove every k in 0..i {
      if is_ordered { cell_of(firsts[k], low, shift) <= cell_of(first, low, shift) }
    } by {
      cells_rise(firsts[k], first, low, shift)
    }

    cells.grow_to(Int((first - low) >> shift) + 2 - Int(are_aligned), u16(i))
  }

  prove every first in firsts {
    if is_ordered { cell_of(first, low, shift) + gap <= cells.size }
  } by {
    cells_rise(first, firsts[firsts.size - 1], low, shift)
  }

  cells.push(u16(firsts.size))
  Splitters { splitters, firsts: firsts + [u64.max_value()], cells, low, shift, are_aligned }
}

type Counts = [u32; 2 * max_bucket_count]

// Returns each entry's bucket, and counts how many each bucket has.
fn Splitters.classify(self, given: Entries, edit counts: Counts) -> List<u32> {
  spec is_valid = are_sorted(@splitters, given.planes.size)
  claim result.size == given.count()
  claim if is_valid {
    every at, bucket in result { is_bucket(@splitters, given.words(at), bucket) }
  }

  var found = cells_of(given.planes[0], @low, @shift, u64(@cells.size - 1))
  spec looked_up = found
  cells = @cells[..]
  if @are_aligned {
    for i, edit place in found {
      invariant if is_valid {
        every at in 0..i { is_bucket(@splitters, given.words(at), found[at]) }
      }

      place = cells[place]
      counts[place] +%= 1
    }

    return found
  }

  (words, firsts) = (given.planes[0][..found.size], @firsts[..])
  for i, word in words {
    invariant found.size == looked_up.size and found[i..] == looked_up[i..]
    invariant if is_valid {
      every at in 0..i { is_bucket(@splitters, given.words(at), found[at]) }
    }

    spec entry = given.words(i)
    var bucket = Int(cells[found[i]])
    prove if is_valid {
      every k in 0..bucket { @splitters[k][0] < word }
    } by {
      cell_bounds(self, entry, found[i])
    }

    bucket += Int(word > firsts[bucket])
    prove if is_valid {
      every k in 0..bucket { not is_lower(entry, @splitters[k]) }
    }

    prove if is_valid { stays_lower(@splitters, entry) } by { lower_on(@splitters, entry) }
    if word >= firsts[bucket] {
      bucket += @splitters[bucket..].partition_point(splitter => not given.is_below(i, splitter))
    }

    prove if is_valid and bucket < @splitters.size { is_lower(entry, @splitters[bucket]) }
    prove if is_valid and bucket > 0 { not is_lower(entry, @splitters[bucket - 1]) }
    prove if is_valid { is_bucket(@splitters, entry, bucket) }
    found[i] = u32(bucket)
    counts[bucket] +%= 1
  }

  found
}

simd fn cells_of(words: [u64], low: u64, shift: Shift, last: u64) -> List<u32> {
  claim result.size == words.size
  claim if last < 1 << 32 {
    every i, word in words { result[i] == min(cell_of(word, low, shift), last) }
  }

  simd512.enable()
  words.map(
    word => u32.wrap(if word < low { 0 } else { min(min((word - low) >> shift, last) +% 1, last) })
  )
}

// Entries in order of bucket, but not yet sorted. A bucket's are in a parcel, which has their count
// and then each plane. That has its least word and a size, and then only so many low bytes of each
// word.
pub data Bundle { bytes: List<u8>, ends: List<Size>, counts: List<Size> }

pub fn header_size(plane_count: Size) -> Size { count_size + plane_count * plane_header_size }

// Makes a bundle of the entries that belong in the buckets from `first` to `end`.
pub fn Splitters.distribute(self, given: Entries, first: Size, end: Size) -> Bundle {
  var counts: Counts = [0; 2 * max_bucket_count]
  found = @classify(given, edit counts)
  ranges = given.planes.map(plane => range_of(plane))
  var lows = List<u64>(), sizes = List<Size>(), starts = List<Size>(), ends = List<Size>(), at = 0
  for bucket in first..end {
    if counts[bucket] > 0 { at += count_size }
    for plane, (least, most) in ranges {
      low = if plane == 0 and bucket > 0 { max(least, @firsts[bucket - 1]) } else { least }
      high = if plane == 0 { min(most, @firsts[bucket]) } else { most }
      size = if counts[bucket] > 0 { (high - low).bit_width().ceil_div(8) } else { 0 }
      if counts[bucket] > 0 { at += plane_header_size }
      lows.push(low)
      sizes.push(size)
      starts.push(at)
      at += Int(counts[bucket]) * size
    }

    ends.push(at)
  }

  // Whole words are stored, so each one runs over what follows it. That's the next word, or a
  // header, which is written last, or some spare bytes at the end. Other buckets' words all land
  // there too.
  var bytes = List.filled(at + 8, u8(0))
  var cursors = [Cursor { at: u64(at), step: 0 }; 2 * max_bucket_count]
  for plane, words in given.planes {
    for bucket in first..end {
      i = (bucket - first) * ranges.size + plane
      cursors[bucket] = Cursor { at: u64(starts[i]), step: u64(sizes[i]) }
    }

    scatter(words, found, edit cursors, edit bytes)
  }

  for bucket in first..end {
    if counts[bucket] == 0 { continue }
    row = (bucket - first) * ranges.size
    bytes.store_le32(starts[row] - plane_header_size - count_size, counts[bucket])
    for i in row..row + ranges.size {
      bytes.store_le64(starts[i] - plane_header_size, lows[i])
      bytes[starts[i] - 1] = u8(sizes[i])
    }
  }

  Bundle { bytes, ends, counts: counts[first..end].map(count => Size(count)) }
}

data Cursor { at: u64, step: u64 }

fn scatter(
  words: [u64],
  found: [u32],
  edit cursors: [Cursor; 2 * max_bucket_count],
  edit bytes: [u8],
) {
  require found.size == words.size

  for i, word in words {
    edit cursor = cursors[found[i]]
    at = cursor.at
    cursor.at = at +% cursor.step
    bytes.store_le64(Int.wrap(at), word)
  }
}

// Adds the entries of the parcels in the first `size` bytes. Eight more bytes follow.
pub fn unpack(parcels: [u8], size: Size, edit to: Entries) {
  var offset: Size = 0
  while offset < size {
    count = Int(parcels.load_le32(offset))
    offset += count_size
    for edit plane in to.planes {
      step = parcels[offset + 8]
      start = offset + plane_header_size
      low = parcels.load_le64(offset)
      offset = start + count * Int(step)
      widen(parcels[start..offset + 8], step, low, count, edit plane)
    }
  }
}

// Adds, for each word's low bytes, the first value from `low` up that has them.
fn widen(bytes: [u8], step: u8, low: u64, count: Size, edit words: List<u64>) {
  match step {
    0 => words.grow_by(count, low)
    1 => widen_by(1, bytes, low, count, edit words)
    2 => widen_by(2, bytes, low, count, edit words)
    3 => widen_by(3, bytes, low, count, edit words)
    4 => widen_by(4, bytes, low, count, edit words)
    5 => widen_by(5, bytes, low, count, edit words)
    6 => widen_by(6, bytes, low, count, edit words)
    7 => widen_by(7, bytes, low, count, edit words)
    else => widen_by(8, bytes, low, count, edit words)
  }
}

inline fn widen_by(step: Size, bytes: [u8], low: u64, count: Size, edit words: List<u64>) {
  require bytes.size >= count * step + 8

  mask = low_bits(8 * step)
  for i in 0..count {
    words.push(((bytes.load_le64(i * step) -% low) & mask) +% low)
  }
}
