import random { Rng }
import system { FakeDisk }
import ../encoding/packing
import ../storage/blocks { Damaged }
import ./buckets { Splitters }

with Fs, Disk, FileInfo, FileControl = FakeDisk.new()

// Words are often the same, close together or extreme, which is what's hard for the cells.
fn random_entry(edit rng: Rng, spread: Int) -> List<u64> {
  first = u64(rng.below(1 << rng.below(spread)))
  [if rng.below(20) == 0 { ~first } else { first }, u64(rng.below(3))]
}

test "each bucket gets its range's entries in order, within any budget" (seed: u32) {
  var rng = random.new(seed), all = List<List<u64>>()
  spread = 1 + rng.below(62)
  var limits = List.filled_by(rng.below(12), _ => random_entry(edit rng, spread)).sorted()
  if rng.below(2) == 0 {
    limits = limits.map(words => [words[0] & ~packing.low_bits(spread / 2), 0])
  }

  limits.dedup()
  first = rng.below(limits.size + 1)
  end = first + 1 + rng.below(limits.size + 1 - first)
  budget = Budget { memory: rng.below(2000), temp: rng.below(4000) }
  scratch = io.Folder.open_or_create("scratch")
  Fs.free_bytes = budget.temp  // A write that went over the limit, however briefly, would fail.

  var hoard = Hoard("i", end - first, budget)
  for _ in 0..rng.below(6) {
    given = List.filled_by(rng.below(40), _ => random_entry(edit rng, spread))
    planes = List.filled_by(2, plane => given.map(entry => entry[plane]))
    hoard.add(scratch, Splitters(limits).distribute(Entries { planes }, first, end))
    all.append(given)
  }

  for bucket in first..end {
    found = hoard.gather(scratch, bucket - first, 2)
    expect List.filled_by(found.count(), at => found.entry(at))
      == all.filter(entry => limits.count(limit => limit <= entry) == bucket)
  }

  expect hoard.spilled_size() == Fs.files.values().sum(file => file.size)
  hoard.discard(scratch)
  expect Fs.files.is_empty()
}

test "a damaged spill is noticed" {
  scratch = io.Folder.open_or_create("scratch")
  var hoard = Hoard("i", 1, Budget { memory: 0, temp: 100 })
  hoard.add(scratch, Splitters([]).distribute(Entries { planes: [[5]] }, 0, 1))
  Fs.files["scratch/i.runs"] = List.filled(hoard.spilled_size(), u8(1))
  expect hoard.gather(scratch, 0, 1) fails Damaged { .. }
}
