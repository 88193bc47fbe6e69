// The file that holds a table or an index. It's written once, from start to end, and never changed.
//
// It has the blocks of entries, a block with their directory, a block with the summary, and last a
// trailer of a fixed size, which says where those two begin. In a plain file the blocks have
// records, and the directory has their fences. `table_file` and `index_file` have the coded forms.
//
// The summary has the directory's checksum, and that has each block's. So whatever is read belongs
// with the summary, even if another file is copied over this one. `formats` says what older files
// lack of all this.
import bytes { Bytes }
import io
import system { FileTime }
import ../encoding/coding { Coding }
import ../encoding/fields
import ../schema { Definition }
import ./blocks { Damaged, Extent, Fence }

part formats

const block_size = 32 << 10
const block_growth = 4  // So the fences take only megabytes, even for a file of many gigabytes.
const write_size = 256 << 10
const magic = "reindex1"
const trailer_size = 28  // two offsets, the magic and a checksum

pub data Summary {
  definition: Definition,
  entry_count: Size = 0,
  entry_bytes: Size = 0,
  column_bytes: List<Size> = [],   // for a table, the most that each column's fields add up to
  longest_texts: List<Size> = [],  // and each one's longest text that isn't in a dictionary
  codings: List<Coding> = [],      // one for each of the table's columns, unless the file is plain
  fingerprint: u64 = 0,            // of the table's blocks
  directory_checksum: u32? = none,
  modified: FileTime? = none,  // This isn't saved, but is set by `note_opening`.
}

pub fn Summary.is_coded(self) -> Bool { @codings.size > 0 }

// An index's rows and codes mean nothing beside any other table, even one of the same name.
pub fn Summary.was_built_on(self, table: Summary) -> Bool {
  @fingerprint == table.fingerprint
    and @definition.columns == table.definition.columns
    and (not @is_coded() or @codings_for(@definition) == table.codings_for(@definition))
}

Summary is Bytes {
  is_saved = true
  skip modified
}

data Directory { fences: List<Fence> }

Directory is Bytes { is_saved = true }

// Makes the bytes of the file. It holds no open file, so it can work on any core.
pub type Writer {
  packer: blocks.Packer,
  pub readonly summary: Summary,
  pub readonly last: List<u8> = [],  // the latest entry
}

pub fn Writer.new(definition: Definition, fingerprint: u64) -> Writer {
  Writer {
    packer: blocks.Packer(block_size, growth: block_growth),
    summary: Summary { definition, fingerprint },
  }
}

pub fn Writer.add(edit self, entry: [u8]) {
  claim old @last[..] < entry and @last[..] == entry
  claim @summary.definition == old @summary.definition

  if entry <= @last[..] { panic("entries are written in order, and each only once") }
  @last.clear()
  @last.extend(entry)
  @summary.entry_count += 1
  @summary.entry_bytes += entry.size
  @packer.add(entry)
}

// Passes on the file's next bytes, if enough have gathered to be worth a write.
pub fn Writer.flush<E>(edit self, append: fn([u8]) fails E) {
  if @packer.bytes().size < write_size { return }
  append(@packer.bytes())
  @packer.discard_bytes()
}

// The last bytes of a file, which make it whole.
pub type Ending { pub readonly bytes: List<u8>, pub readonly summary: Summary }

// Returns the rest of the file.
pub fn Writer.finish(take self) -> Ending {
  @packer.end_block()
  directory = bytes.encode(Directory { fences: @packer.fences })
  ending_after(take @packer, directory, @summary)
}

// Returns the rest of a file whose blocks of entries end at `at`.
pub fn ending(at: Size, directory: [u8], summary: Summary) -> Ending {
  ending_after(blocks.Packer(block_size, at), directory, summary)
}

fn ending_after(take packer: blocks.Packer, directory: [u8], summary: Summary) -> Ending {
  claim result.summary
    == Summary { ..summary, directory_checksum: result.summary.directory_checksum }

  added = packer.add_block(directory)
  saved = Summary { ..summary, directory_checksum: added.checksum }
  summary_at = packer.add_block(bytes.encode(saved)).at
  var trailer = List<u8>()
  trailer.put_le_i64(added.at)
  trailer.put_le_i64(summary_at)
  trailer.extend(magic)
  _ = packer.add_block(trailer)
  Ending { bytes: packer.bytes(), summary: saved }
}

pub type Reader {
  file: io.File,
  pub readonly summary: Summary,
  directory_at: Size,
  summary_block: Extent,
}

pub fn Reader.new(take file: io.File) -> Reader {
  damaged = Damaged { file: file.name }
  stat = file.stat()
  trailer_at = Size.of(stat.size - trailer_size) else fail damaged
  trailer = blocks.read(file, Extent { at: trailer_at, size: trailer_size })
  (some(directory_at), some(summary_at)) = (trailer.le_i64(0), trailer.le_i64(8)) else fail damaged
  if not (trailer.ends_with(magic) and 0 <= directory_at <= summary_at <= trailer_at) {
    fail damaged
  }

  var summary_block = Extent { at: summary_at, size: trailer_at - summary_at }
  encoded = blocks.read(file, summary_block)
  summary_block.checksum = blocks.checksum(summary_at, encoded)
  var summary = bytes.try_decode<Summary>(encoded) else fail damaged
  summary.note_opening(stat)
  Reader { file, summary, directory_at, summary_block }
}

pub fn Reader.directory(self) -> List<u8> {
  size = @summary_block.at - @directory_at
  @block(Extent { at: @directory_at, size, checksum: @summary.directory_checksum })
}

pub fn Reader.damaged(self) -> Damaged { Damaged { file: @file.name } }

pub fn Reader.changed(self) -> io.Error { @file.error(:changed) }

// The directory of a plain file.
pub fn Reader.fences(self) -> List<Fence> {
  (bytes.try_decode<Directory>(@directory()) else fail @damaged()).fences
}

pub fn Reader.block(self, extent: Extent) -> List<u8> {
  contents = blocks.read(@file, extent)
  @check_unchanged()
  contents
}

// Checks the blocks that the directory lists, which have to fill the file up to there.
pub fn Reader.check_blocks(self, extents: [Extent]) {
  // No byte before the directory goes without a checksum that matches.
  claim if succeeds {
    every at in 0..@directory_at { is_checked(at) }
  }

  var end = 0
  for extent in extents.sorted_by(each => each.at) {
    invariant every at in 0..end { is_checked(at) }

    if extent.at != end { fail @damaged() }
    _ = @block(extent)
    end += extent.size
  }

  if end != @directory_at { fail @damaged() }
}

spec fn is_checked(at: Int) -> Bool {
  any blocks.read(_, extent) returned _ { extent.at <= at < extent.at + extent.size }
}

// Returns an entry's values, in the order of its definition's parts.
pub fn values_of(entry: [u8], definition: Definition) -> List<fields.Value> {
  var values = List<fields.Value>(), at = 0
  for part in definition.parts() {
    kind = definition.kind_of(part)
    end = at + fields.size_of_first(entry[at..], kind, part.order())
    values.push(fields.decode(entry[at..end], kind, part.order()))
    at = end
  }

  values
}
