// The bundles of one index, which are held in memory or else spilled to a file of the scratch
// folder.
import io
import ../encoding/entries { Entries }
import ../planning/budget { Budget }
import ../storage/blocks { Extent, Loose }
import ./buckets { Bundle }

const prefetch_distance = 3

type Spill { file: Text, allowance: Size, size: Size = 0 }
  claim @size <= @allowance

// Adds blocks to the file, or returns none if that would take more than the allowance.
fn Spill.add(edit self, scratch: io.Folder, take loose: Loose) -> List<Extent>? {
  claim before io.File.add(_, data) { old @size + data.size <= old @allowance }
  claim @size >= old @size

  extents = loose.seal(@size)
  if @size + loose.bytes.size > @allowance { return none }
  @size += loose.bytes.size
  file = scratch.open_to_write(@file, durable: false)
  file.add(loose.bytes)
  file.close()
  extents
}

pub type Hoard {
  memory: Size,
  spill: Spill,
  counts: List<Size>,           // for each bucket
  spilled: List<List<Extent>>,  // for each bucket, its blocks of parcels
  held: List<Bundle> = [],      // These came after all that were spilled.
  held_size: Size = 0,
}

pub fn Hoard.new(index: Str, bucket_count: Size, budget: Budget) -> Hoard {
  claim result.spill.allowance == budget.temp and result.spill.size == 0

  Hoard {
    memory: budget.memory,
    spill: Spill { file: "{index}.runs", allowance: budget.temp },
    counts: List.filled(bucket_count, Size(0)),
    spilled: List.filled_by(bucket_count, _ => List<Extent>()),
  }
}

pub fn Hoard.counts(self) -> [Size] { @counts }

pub fn Hoard.spilled_size(self) -> Size { @spill.size }

// The buckets were chosen to fit, going by a sample. If they don't quite, memory takes the excess.
pub fn Hoard.add(edit self, scratch: io.Folder, take bundle: Bundle) {
  for bucket, count in bundle.counts.take() { @counts[bucket] += count }
  @held_size += bundle.bytes.size
  @held.push(bundle)
  needed = @held_size + @counts.size * blocks.checksum_size
  if @held_size > @memory and @spill.size + needed <= @spill.allowance { @spill_held(scratch) }
}

// Each bucket's parcels are put together, so that they take one read.
fn Hoard.spill_held(edit self, scratch: io.Folder) {
  var loose = Loose(), first = 0
  for bucket in 0..@counts.size {
    for bundle in @held {
      loose.bytes.extend(bundle.bytes[start_of(bundle, bucket)..bundle.ends[bucket]])
    }

    loose.end_block()
    if loose.bytes.size < 1 << 20 and bucket + 1 < @counts.size { continue }
    extents = @spill.add(scratch, replace(edit loose, Loose())) else panic("there was room")
    for i, extent in extents {
      if extent.size > blocks.checksum_size { @spilled[first + i].push(extent) }
    }

    first = bucket + 1
  }

  (@held, @held_size) = ([], 0)
}

// Returns a bucket's entries, in the order that they were added.
pub fn Hoard.gather(self, scratch: io.Folder, bucket: Size, plane_count: Size) -> Entries {
  var found = Entries(plane_count)
  found.reserve(@counts[bucket])
  if @spilled[bucket].size > 0 {
    file = scratch.open(@spill.file)
    for extent in @spilled[bucket] {
      var parcels = blocks.read(file, extent)
      parcels.grow_by(8, 0)
      buckets.unpack(parcels, parcels.size - 8, edit found)
    }
  }

  // Each parcel is short and far from the last, so it's fetched while earlier ones are unpacked.
  places = @held.map(bundle => (start_of(bundle, bucket), bundle.ends[bucket]))
  for i, (start, end) in places {
    if places.get(i + prefetch_distance) is some((later_start, later_end)) {
      later = @held[i + prefetch_distance].bytes[..]
      for byte in later_start..min(later_end + 63, later_start + 2048) by 64 {
        later.prefetch(byte)
      }
    }

    buckets.unpack(@held[i].bytes[start..], end - start, edit found)
  }

  if found.count() != @counts[bucket] { panic("a bucket has all that was put in it") }
  found
}

fn start_of(bundle: Bundle, bucket: Size) -> Size {
  if bucket == 0 { 0 } else { bundle.ends[bucket - 1] }
}

pub fn Hoard.discard(take self, scratch: io.Folder) {
  if @spill.size > 0 { scratch.remove(@spill.file, durable: false) }
}
