import system { FakeDisk }

with Fs, Disk, FileInfo, FileControl = FakeDisk.new()

fn pack(entries: [List<u8>], block_size: Size) -> Packer {
  var packer = Packer(block_size)
  for entry in entries { packer.add(entry) }
  packer.end_block()
  packer
}

fn unpack(bytes: [u8], fences: [Fence]) -> List<List<u8>> {
  Fs.files["file"] = copy bytes
  file = io.open("file")
  var entries = List<List<u8>>()
  for fence in fences {
    records = read(file, fence.extent())
    count_before = entries.size
    var at = 0
    while at < records.size { entries.push(next_entry(records, edit at)) }
    expect entries[count_before].first_items(max_first_size) == fence.first
  }

  entries
}

test "entries read back from their blocks" (entries: List<List<u8>>, block_size: u8) {
  packer = pack(entries, block_size)
  expect unpack(packer.bytes(), packer.fences) == entries
}

test "an entry may be larger than a block" {
  entries: List<List<u8>> = [[1], List.filled(70_000, u8(2)), [3], [4]]
  packer = pack(entries, 100)
  expect packer.fences.size == 3
  expect unpack(packer.bytes(), packer.fences) == entries
}

test "a changed or missing byte is noticed" {
  packer = pack([[1, 2], [3], [4, 5, 6]], 5)
  var bytes = copy packer.bytes()
  at = each(0..bytes.size)
  if each(false, true) { bytes[at] ^= 1 } else { bytes.truncate(at) }
  expect unpack(bytes, packer.fences) fails Damaged { file: "file" }
}
