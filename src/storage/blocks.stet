// The blocks that make up tables, indexes and temporary files alike.
//
// A block is some contents and then their checksum. In a plain file or a sorted run, the contents
// are a series of records, each of which is an entry with its size before it, and a `Packer` makes
// those. The other blocks have codes, dictionaries or a file's directory, in formats of their own.
import crc
import io
import leb128

pub const checksum_size = 4
const max_first_size = 64
const max_spare_size = 4 << 20  // the most memory that a packer keeps to use again

// Where a block is in its file. Its checksum tells it from one in the same place in another file,
// but only the sixth of the `formats` records that.
pub data Extent { at: Size, size: Size, checksum: u32? = none }

// A block's extent, and the start of its first entry. Before the sixth format, it has it all.
pub data Fence { first: List<u8>, at: Size, size: Size, checksum: u32? = none }

pub fn Fence.extent(self) -> Extent { Extent { at: @at, size: @size, checksum: @checksum } }

pub data Damaged { file: Text }

pub fn put_record(edit out: List<u8>, entry: [u8]) {
  leb128.put(edit out, u64(entry.size))
  out.extend(entry)
}

// The most that some entries can take as records.
pub fn records_size(count: Size, entry_bytes: Size) -> Size {
  entry_bytes + count + entry_bytes / 128
}

// Returns the entry of the record that begins at `at`, and moves `at` to the next record.
pub inline fn next_entry(records: [u8], edit at: Int) -> [u8] {
  from records

  size = Int(leb128.read(records, edit at) else panic("a record begins with its size"))
  at += size
  records[at - size..at]
}

pub fn first_entry(records: [u8]) -> [u8] {
  var at = 0
  next_entry(records, edit at)
}

// The block's position is part of its checksum, so a block in the wrong place counts as damage.
pub fn checksum(at: Size, contents: [u8]) -> u32 { crc.crc32c(u32.wrap(at), contents) }

// Returns the checksum that a block ends with, without reading the rest.
pub fn read_checksum(file: io.File, extent: Extent) -> u32 {
  file.read_exact(extent.at + extent.size - checksum_size, checksum_size)?.le32(0)
    else fail Damaged { file: file.name }
}

// A fingerprint is a checksum of the checksums of a file's blocks, in order.
pub fn extend_fingerprint(fingerprint: u64, block_checksum: u32) -> u64 {
  crc.crc64(fingerprint, block_checksum.le_bytes())
}

// Returns what a block holds, without its checksum.
pub fn read(file: io.File, extent: Extent) -> List<u8> {
  var block = file.read_exact(extent.at, extent.size) else fail Damaged { file: file.name }
  end = Size.of(extent.size - checksum_size) else fail Damaged { file: file.name }
  found = checksum(extent.at, block[..end])
  if block.load_le32(end) != found or (extent.checksum is some(listed) and listed != found) {
    fail Damaged { file: file.name }
  }

  block.truncate(end)
  block
}

// Turns entries into the bytes of a file. A block is only larger than it should be if it has just
// one entry.
pub type Packer {
  block_size: Size,
  growth: Size,  // Each block may be this much larger than the last.
  pub readonly fences: List<Fence> = [],
  sealed_size: Size = 0,  // of all the finished blocks, including those already taken
  held: List<u8> = [],    // the rest of those, and then the block that's open
  open_size: Size = 0,
}

// `at` is where in its file the first block will go.
pub fn Packer.new(block_size: Size, at: Size = 0, growth: Size = 0) -> Packer {
  Packer { block_size, growth, sealed_size: at }
}

fn Packer.limit(self) -> Size { @block_size + @growth * @fences.size }

pub fn Packer.add(edit self, entry: [u8]) {
  if @open_size + entry.size >= @limit() { @end_block() }
  size_before = @held.size
  put_record(edit @held, entry)
  @open_size += @held.size - size_before
  if @open_size >= @limit() { @end_block() }  // A long entry needn't wait for the next.
}

pub fn Packer.end_block(edit self) {
  if @open_size == 0 { return }
  first = copy first_entry(@held.last_items(@open_size)).first_items(max_first_size)
  ended = @seal()
  @fences.push(Fence { first, at: ended.at, size: ended.size, checksum: ended.checksum })
}

// Adds a block with any contents, and no fence.
pub fn Packer.add_block(edit self, contents: [u8]) -> Extent {
  @end_block()
  @held.extend(contents)
  @open_size = contents.size
  @seal()
}

fn Packer.seal(edit self) -> Extent {
  sum = checksum(@sealed_size, @held.last_items(@open_size))
  extent = Extent { at: @sealed_size, size: @open_size + checksum_size, checksum: sum }
  @held.put_le32(sum)
  (@sealed_size, @open_size) = (extent.at + extent.size, 0)
  extent
}

// The finished blocks that haven't been discarded yet.
pub fn Packer.bytes(self) -> [u8] { @held[..@held.size - @open_size] }

pub fn Packer.discard_bytes(edit self) {
  discarded_size = @held.size - @open_size
  @held.remove_range(0, discarded_size)
  if discarded_size > max_spare_size { @held.shrink_to_fit() }
}

// Begins another file, in the same memory.
pub fn Packer.clear(edit self) {
  (@sealed_size, @open_size) = (0, 0)
  @fences.clear()
  @held.clear()
}

// Blocks that are made before their place in a file is known, so they have no checksums yet.
pub type Loose { pub bytes: List<u8> = [], ends: List<Size> = [] }

pub fn Loose.new() -> Loose { Loose {} }

// Makes a block of the bytes that were added since the last one, and returns its number.
pub fn Loose.end_block(edit self) -> ignorable Size {
  @bytes.grow_by(checksum_size, 0)
  @ends.push(@bytes.size)
  @ends.size - 1
}

// Fills in the checksums for a file in which the bytes begin at `at`.
pub fn Loose.seal(edit self, at: Size) -> List<Extent> {
  var extents = List<Extent>(), start = 0
  for end in @ends {
    sum = checksum(at + start, @bytes[start..end - checksum_size])
    @bytes.store_le32(end - checksum_size, sum)
    extents.push(Extent { at: at + start, size: end - start, checksum: sum })
    start = end
  }

  extents
}
