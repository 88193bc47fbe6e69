// An index that's stored as codes.
//
// Each block but the last has the same number of entries, so the file is the same however the work
// was divided. A block has the steps between its entries' first words, and then their other words.
// The file has its own copy of the dictionaries, so it can be read without its table.
import bytes { Bytes }
import io
import cpu/simd512
import ../encoding/entries { Boundary, Entries, is_lower }
import ../encoding/layout { Layout }
import ../encoding/packing
import ../encoding/texts { Dictionary }
import ../uniqueness { Duplicate, Outcome }
import ./blocks { Damaged, Extent, Loose }
import ./database { Draft, Editor }
import ./relation { Reader, Summary }

pub const entries_per_block = 4096

pub data Directory {
  blocks: List<Extent> = [],
  firsts: List<u64> = [],            // the words of each block's first entry
  dictionaries: List<Extent?> = [],  // one for each field
}

Directory is Bytes { is_saved = true }

pub fn directory_of(reader: Reader) -> Directory {
  bytes.try_decode<Directory>(reader.directory()) else fail reader.damaged()
}

// Where each of the file's blocks is.
pub fn Directory.extents(self) -> List<Extent> { @blocks + @dictionaries.filter_map(each => each) }

fn put_block(edit out: Loose, edit firsts: List<u64>, entries: Entries, start: Size, end: Size) {
  packing.put_rising(edit out.bytes, entries.planes[0][start..end])
  for plane in entries.planes[1..] { packing.put(edit out.bytes, plane[start..end]) }
  for plane in entries.planes { firsts.push(plane[start]) }
  out.end_block()
}

fn read_block(block: [u8], plane_count: Size, count: Size) -> Entries {
  var at: Size = 0
  var found = Entries { planes: [packing.read_rising(block, edit at, count)] }
  for _ in 1..plane_count { found.planes.push(packing.read(block, edit at, count)) }
  found
}

// What an index's entries are checked for.
pub data Shape {
  layout: Layout,
  unique_count: Size?,  // the number of fields that can't all repeat
  is_primary: Bool,     // None of those may be null.
}

pub fn shape_of(index: Summary) -> Shape {
  claim result.unique_count
    == if index.definition.unique { some(index.definition.key.size - 1) } else { none }
  claim result.is_primary == index.definition.primary

  Shape {
    layout: layout.of_index(index.definition, index.codings),
    unique_count: if index.definition.unique { index.definition.declared_key().size } else { none },
    is_primary: index.definition.primary,
  }
}

// As in SQL, a key with a null in it is distinct from every other.
spec fn Shape.clashes(self, earlier: [u64], later: [u64]) -> Bool {
  count = @unique_count else return false
  @layout.end_of(count) is some(key)
    and key.joins(earlier, later)
    and every i in 0..count { not @layout.fields[i].is_null_in(later) }
}

spec fn Shape.clashes_at(self, entries: Entries, at: Int) -> Bool {
  @clashes(entries.words(at - 1), entries.words(at))
}

// Returns the first entry whose key is the same as the one before it.
fn Shape.check(self, entries: Entries) -> Size? {
  claim every at in 1..entries.count() { is_lower(entries.words(at - 1), entries.words(at)) }
  claim every at in 1..(result else entries.count()) { not @clashes_at(entries, at) }
  claim if result is some(at) { 0 < at < entries.count() and @clashes_at(entries, at) }

  if not is_rising(entries.planes[0]) {
    for at in 1..entries.count() {
      if not entries.is_before(at - 1, at) {
        panic("entries are written in order, and each only once")
      }
    }
  }

  key_count = try @unique_count
  key = @layout.boundary(key_count)
  key_start = if key.plane == 0 { key } else { Boundary { plane: 0, shift: 0 } }
  var from = 0, words = List<u64>()
  while entries.find_tie(from, entries.count(), key_start) is some((first, after)) {
    invariant every at in 1..min(from + 1, entries.count()) { not @clashes_at(entries, at) }

    for at in first + 1..after {
      invariant every i in 1..at { not @clashes_at(entries, i) }

      if not entries.agree(at - 1, at, key) { continue }
      entries.copy_entry(at, edit words)
      if @layout.fields[..key_count].all(field => not field.is_null(words)) { return at }
    }

    from = after
  }

  none
}

spec fn Shape.has_null(self, words: [u64]) -> Bool {
  @is_primary and any i in 0..(@unique_count else 0) {
    @layout.fields.get(i) is some(field) and field.is_null_in(words)
  }
}

// Returns the lowest of the entries' rows that has a null in a primary key.
fn Shape.null_row(self, entries: Entries) -> Int? {
  claim (result is none) == every at in 0..entries.count() { not @has_null(entries.words(at)) }

  if not @is_primary { return none }
  key_count = @unique_count else panic("a primary key is unique")
  key = @layout.fields[..key_count]
  if key.all(field => field.coding.null_code() is none) { return none }
  var lowest: Int? = none, words = List<u64>()
  for at in 0..entries.count() {
    invariant (lowest is none) == every i in 0..at { not @has_null(entries.words(i)) }

    entries.copy_entry(at, edit words)
    if not key.any(field => field.is_null(words)) { continue }

    // A row's code is the number of rows before it.
    lowest = lower_row(lowest, Int(@layout.fields[key_count].first_lane(words)) + 1)
  }

  lowest
}

fn lower_row(a: Int?, b: Int?) -> Int? { min(a else return b, b else return a) }

simd fn is_rising(words: [u64]) -> Bool {
  claim result == every i in 1..words.size { words[i - 1] < words[i] }

  simd512.enable()
  var falls: u64 = 0
  for i in 1..words.size { falls |= u64(words[i] <= words[i - 1]) }
  falls == 0
}

// Some consecutive entries of an index, made ready on any core to be written.
pub type Piece {
  count: Size,
  head: Entries,  // those before the first whole block
  blocks: Loose,
  firsts: List<u64>,
  tail: Entries,    // those after the last
  edges: Entries,   // the first entry and the last
  clash: Entries?,  // the first two that have the same key, if the index is unique
  null_row: Int?,
}
  claim @count == 0 or @edges.has_count(2)

// `position` is the number of entries before these. If that isn't known, the writer makes the
// blocks.
pub fn Piece.new(shape: Shape, take entries: Entries, position: Size?) -> Piece {
  // It notes any duplicate or null among the entries, and keeps the two that other pieces will
  // meet.
  claim result.count == entries.count()
  claim (result.clash is none)
    == every at in 1..entries.count() { not shape.clashes_at(entries, at) }
  claim (result.null_row is none)
    == every at in 0..entries.count() { not shape.has_null(entries.words(at)) }
  claim if result.count > 0 {
    result.edges.words(0) == entries.words(0)
      and result.edges.words(1) == entries.words(result.count - 1)
  }

  count = entries.count()
  clash = shape.check(entries).map(at => entries.part(at - 1, at + 1))
  null_row = shape.null_row(entries)
  var edges = entries.part(0, min(count, 1)), blocks = Loose(), firsts = List<u64>()
  edges.extend(entries, max(count - 1, 0), count)
  prove if count > 0 {
    every i, plane in edges.planes { plane[1] == entries.planes[i][count - 1] }
  }

  prove if count > 0 { edges.words(1) == entries.words(count - 1) }
  before_count = position else return Piece {
    count,
    tail: entries.part(0, 0),
    head: entries,
    blocks,
    firsts,
    edges,
    clash,
    null_row,
  }

  var at = min((-before_count).floor_mod(entries_per_block), count)
  head = entries.part(0, at)
  blocks.bytes.reserve((count - at) * shape.layout.bit_count() / 8)
  while at + entries_per_block <= count {
    put_block(edit blocks, edit firsts, entries, at, at + entries_per_block)
    at += entries_per_block
  }

  Piece { count, head, blocks, firsts, tail: entries.part(at, count), edges, clash, null_row }
}

pub type Writer {
  shape: Shape,
  draft: Draft,
  directory: Directory = Directory {},
  pub readonly count: Size = 0,
  open: Entries,  // those that aren't in a block yet
  last: Entries,  // the latest, if there's been one
  clash: Entries? = none,
  null_row: Int? = none,  // the lowest so far
}
  claim @last.planes.is_empty() or @last.has_count(min(@count, 1))

pub fn Writer.new(name: Str, take shape: Shape) -> Writer {
  empty = Entries(shape.layout.plane_count)
  Writer { shape, draft: Draft(name), open: empty, last: empty }
}

// A primary key that has failed still wants every entry, for the lowest row that has a null.
pub fn Writer.wants_more(self) -> Bool { @clash is none or @shape.is_primary }

pub fn Writer.add(edit self, editor: Editor, take piece: Piece) {
  require piece.edges.planes.size == @last.planes.size
  spec is_added = (old piece).count > 0 and old @clash is none
  spec follows = is_added and old @count > 0

  // It fails just if there's a duplicate in the piece, or where that meets the last, and for good.
  claim (@clash is not none)
    == (old @clash is not none
      or (is_added and piece.clash is not none)
      or (follows and @shape.clashes((old @last).words(0), piece.edges.words(0))))
  claim if follows { is_lower((old @last).words(0), piece.edges.words(0)) }
  claim if is_added and @clash is none {
    @count == old @count + piece.count and @last.words(0) == piece.edges.words(1)
  }

  // It never forgets a null, even once it has failed, and keeps the lowest row that has one.
  claim (@null_row is none) == (old @null_row is none and piece.null_row is none)
  claim if @null_row is some(row) {
    row <= (old @null_row else row) and row <= (piece.null_row else row)
  }

  claim @shape == old @shape

  @null_row = lower_row(@null_row, piece.null_row)
  if piece.count == 0 or @clash is not none { return }
  var seam = copy @last
  seam.extend(piece.edges, 0, 1)
  prove if follows {
    seam.words(0) == @last.words(0) and seam.words(1) == piece.edges.words(0)
  }

  @clash = if @shape.check(seam) is not none { seam } else { piece.clash }
  if @clash is not none { return }

  @last = piece.edges.part(1, 2)
  @count += piece.count
  @open.extend(piece.head, 0, piece.head.count())
  @write_open(editor, @open.count() - @open.count() % entries_per_block)
  if piece.head.count() == piece.count { return }
  if @open.count() > 0 { panic("a piece was told its position") }
  @directory.firsts.extend(piece.firsts)
  @directory.blocks.append(@draft.add(editor, take piece.blocks))
  @open = take piece.tail
}

fn Writer.write_open(edit self, editor: Editor, count: Size) {
  if count == 0 { return }
  var loose = Loose()
  for at in 0..count by entries_per_block {
    put_block(edit loose, edit @directory.firsts, @open, at, min(at + entries_per_block, count))
  }

  @directory.blocks.append(@draft.add(editor, loose))
  for edit plane in @open.planes { plane.remove_range(0, count) }
}

// Completes the draft, or removes it if it has a violation. `chosen_count` is the
// number of rows that passed its filter, and `stored_dictionary` reads a column's from the table.
pub fn Writer.finish(
  take self,
  editor: Editor,
  index: Summary,
  chosen_count: Size,
  stored_dictionary: fn(Size) -> List<u8> fails Damaged | io.Error,
) -> Outcome {
  // It has no violation, and as many entries as were chosen for it.
  claim before Editor.finish_draft(_, ending) {
    old @null_row is none
      and old @clash is none
      and old @count == chosen_count
      and ending.summary.entry_count == chosen_count
  }

  if @null_row is some(row) {
    editor.discard_draft(@draft.name)
    return :failed(:null(row))
  }

  if @clash is some(pair) {
    editor.discard_draft(@draft.name)
    dictionaries = @shape.layout.fields.map(field => {
      if field.coding is not :ranked(_) { return Dictionary() }
      Dictionary(texts.read(stored_dictionary(field.part.column), 0))
    })

    var earlier = List<u8>(), later = List<u8>()
    @shape.layout.put_entry(pair.entry(0), dictionaries, edit earlier)
    @shape.layout.put_entry(pair.entry(1), dictionaries, edit later)
    return :failed(:duplicate(Duplicate { earlier, later }))
  }

  stored_count = @directory.blocks.size * entries_per_block + @open.count()
  if @count != chosen_count or stored_count != chosen_count { panic("no chosen row is lost") }
  @write_open(editor, @open.count())
  for field in copy @shape.layout.fields {
    :ranked(ranking) = field.coding else {
      @directory.dictionaries.push(none)
      continue
    }

    var loose = Loose()
    loose.bytes = stored_dictionary(field.part.column)
    if 2 * @count < ranking.count { loose.bytes = @used_part(editor, field, loose.bytes.take()) }
    loose.end_block()
    @directory.dictionaries.push(@draft.add(editor, loose)[0])
  }

  summary = Summary {
    ..index,
    entry_count: @count,
    entry_bytes: @count * @shape.layout.bit_count() / 8,
  }

  :built(@draft.finish(editor, bytes.encode(@directory), summary))
}

// A small index doesn't get all of a large dictionary, but only the texts that it uses.
fn Writer.used_part(self, editor: Editor, field: layout.Field, take stored: List<u8>) -> List<u8> {
  dictionary = Dictionary(texts.read(stored, 0))
  var is_used = List.filled(dictionary.count(), false), words = List<u64>(), kept = List<u8>()
  for i, extent in @directory.blocks {
    count = min(entries_per_block, @count - i * entries_per_block)
    found = read_block(@draft.read(editor, extent), @shape.layout.plane_count, count)
    for at in 0..count {
      found.copy_entry(at, edit words)
      is_used[Int(field.first_lane(words))] = true
    }
  }

  dictionary.keeping(is_used).put(edit kept)
  kept
}

// An index that's open for reading.
pub type Index { reader: Reader, pub readonly layout: Layout, directory: Directory }

pub fn open(take reader: Reader) -> Index {
  directory = directory_of(reader)
  Index { layout: shape_of(reader.summary).layout, reader, directory }
}

pub fn Index.block_count(self) -> Size { @directory.blocks.size }

pub spec fn Index.begins_with(self, block: Int, words: [u64]) -> Bool {
  (start, end) = (block * @layout.plane_count, (block + 1) * @layout.plane_count)
  0 <= start <= end <= @directory.firsts.size and @directory.firsts[start..end] == words
}

pub fn Index.first(self, position: Size) -> [u64] {
  claim every words: List<u64> {
    if @begins_with(position, words) { words == result }
  }

  @directory.firsts.chunk(position, @layout.plane_count)
}

pub fn Index.block(self, position: Size) -> Entries {
  count = min(entries_per_block, @reader.summary.entry_count - position * entries_per_block)
  read_block(@reader.block(@directory.blocks[position]), @layout.plane_count, count)
}

// Returns one for each field.
pub fn Index.dictionaries(self) -> List<Dictionary> {
  @directory.dictionaries.map(place => {
    if place is some(extent) {
      Dictionary(texts.read(@reader.block(extent), 0))
    } else {
      Dictionary()
    }
  })
}
