import random
import system { FakeDisk }
import ../samples

with Fs, Disk, FileInfo, FileControl = FakeDisk.new()

fn bytes_on_disk() -> Int { Fs.files.values().sum(file => file.size) }

// Returns the number of scans that it took.
fn check_sorts(entries: [List<u8>], budget: Budget, group_size: Size = 0) -> Int {
  scratch = io.Folder.open_or_create("scratch")
  Fs.free_bytes = budget.temp  // A write that went over the limit, however briefly, would fail.
  var sorter = Sorter("i", budget), found = List<List<u8>>(), scan_count = 0
  loop {
    scan_count += 1
    for entry in entries {
      sorter.add(entry, group_size)
      if not sorter.is_full() { continue }
      sorter.make_room(scratch, settled => found.push(settled))
      expect not sorter.is_full() and bytes_on_disk() <= budget.temp
    }

    if sorter.drain(scratch, entry => found.push(entry)) { break }
  }

  expect found == entries.sorted()
  expect Fs.files.is_empty()
  scan_count
}

test "a sorter sorts within any budget, and leaves no files" (
  given: List<List<u8>>,
  memory: u8,
  temp: u8,
) {
  _ = check_sorts(Set.of(given).keys(), Budget { memory, temp })
}

test "a sorter sorts groups of any size within any budget" (
  sizes: List<u8>,
  memory: u8,
  temp: u8,
  seed: u32,
) {
  var entries = List<List<u8>>(), rng = random.new(seed)
  for i, size in sizes.first_items(8) {
    var group: List<List<u8>> = List.filled_by(size % 40, k => [u8(i), u8(k)])
    rng.shuffle(edit group)
    entries.append(group)
  }

  _ = check_sorts(entries, Budget { memory, temp }, group_size: 1)
}

test "a sorter sorts entries that are alike for longer than it can hold" (
  memory: u8,
  temp: u16,
  seed: u32,
) {
  var rng = random.new(seed), entries = Set<List<u8>>()
  for _ in 0..rng.below(120) {
    var entry = List.filled(rng.below(2) * rng.below(60) + rng.below(12), u8(1))
    for _ in 0..rng.below(3) { entry.insert(rng.below(entry.size + 1), u8(rng.below(3))) }
    entries.add(entry)
  }

  _ = check_sorts(entries.keys(), Budget { memory, temp })
}

test "small groups need no temporary space, however many there are" {
  entries: List<List<u8>> = List.filled_by(2000, i => [u8(i / 10), u8(9 - i % 10)])
  expect check_sorts(entries, Budget { memory: 500, temp: 0 }, group_size: 1) == 1
}

test "the space that's set aside for an index is enough for one scan" (
  count: u8,
  longest: u8,
  memory: u16,
) {
  entries = List.filled_by(count, i => List.filled(1 + i * 37 % (1 + Int(longest)), u8(255 - i)))
  index = Summary {
    definition: samples.table_t(),
    entry_count: entries.size,
    entry_bytes: entries.sum(entry => entry.size),
  }

  expect check_sorts(entries, Budget { memory, temp: temp_for(index, memory) }) == 1
}

type Arrival = ascending | descending | shuffled

test "a tight limit takes few more scans than it must, in whatever order entries come" {
  var entries = List.filled_by(6000, i => copy u32(i).be_bytes()[..])  // 30,000 bytes as records
  match each(Arrival.all) {
    :ascending => {}
    :descending => entries.reverse()
    :shuffled => {
      var rng = random.new(1)
      rng.shuffle(edit entries)
    }
  }

  expect check_sorts(entries, Budget { memory: 16_000, temp: 40_000 }) == 1
  expect 3 <= check_sorts(entries, Budget { memory: 16_000, temp: 10_000 }) <= 4
  expect 16 <= check_sorts(entries, Budget { memory: 16_000, temp: 0 }) <= 22
}

test "a damaged run is noticed" {
  scratch = io.Folder.open_or_create("scratch")
  var sorter = Sorter("i", Budget { memory: 0, temp: 100 })
  sorter.add("b", 0)
  sorter.add("a", 0)
  sorter.make_room(scratch, _ => {})
  Fs.files["scratch/i.1"] = List.filled(12, u8(1))
  expect sorter.drain(scratch, _ => {}) fails Damaged { .. }
}
