import system { FakeDisk }

with Fs, Disk, FileInfo, FileControl = FakeDisk.new()

fn distinct(entries: [List<u8>]) -> List<List<u8>> { Set.of(entries).keys() }

test "it sorts in any amount of memory, and leaves no files" (given: List<List<u8>>, memory: u8) {
  scratch = io.Folder.open_or_create("scratch")
  var sorter = Sorter("i", Budget { memory }), found = List<List<u8>>()
  for entry in distinct(given) {
    sorter.add(entry)
    sorter.make_room(scratch)
    expect not sorter.is_full()
  }

  sorter.drain(scratch, entry => found.push(entry))
  expect found == distinct(given).sorted()
  expect Fs.files.is_empty()
}

test "a damaged run is noticed" {
  scratch = io.Folder.open_or_create("scratch")
  var sorter = Sorter("i", Budget { memory: 0 })
  sorter.add("b")
  sorter.add("a")
  sorter.make_room(scratch)
  Fs.files["scratch/i.1"] = List.filled(12, u8(1))
  expect sorter.drain(scratch, _ => {}) fails Damaged { .. }
}
