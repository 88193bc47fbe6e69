// The stored form of one column of some of a table's rows, which is called a segment.
//
// Its first byte says which of these it holds:
//   ints    the numbers, packed, and then which are null, if any is
//   ids     each text's id in the column's dictionary, packed
//   texts   the texts themselves, for a column with too many for a dictionary
import ../encoding/coding { Coding, signed, unsigned }
import ../encoding/fields
import ../encoding/packing
import ../encoding/texts { Dictionary, Texts }
import ../loading/cells { Strip }
import ../loading/digits
import ../loading/interner { Interner, Missing }

type Content = ints | ids | texts

// What has been seen of a column, from which its coding is chosen.
pub data Survey {
  has_null: Bool = false,
  low: u64 = u64.max_value(),  // of its ints, as `unsigned` gives them
  high: u64 = 0,
  prefix: List<u8>? = none,  // of the texts that aren't in its dictionary
  longest: Size = 0,
  has_texts: Bool = false,
  cell_bytes: Size = 0,
}

pub fn Survey.add(edit self, other: Survey) {
  @has_null = @has_null or other.has_null
  (@low, @high) = (min(@low, other.low), max(@high, other.high))
  if other.prefix is some(prefix) {
    @prefix = if @prefix is some(known) { copy known.common_prefix(prefix) } else { prefix }
  }

  @longest = max(@longest, other.longest)
  @has_texts = @has_texts or other.has_texts
  @cell_bytes += other.cell_bytes
}

pub fn survey_of(texts: Texts) -> Survey {
  Survey { has_null: texts.has_null(), prefix: texts.prefix, longest: texts.longest() }
}

// Makes a segment from cells.
pub type Encoder {
  content: Content,
  numbers: List<u64> = [],       // ints or ids
  gaps: List<Size> = [],         // the rows whose int is null, or whose text has no id yet
  missing: Missing = Missing(),  // those texts
  texts: Texts = Texts(),
  cell_bytes: Size = 0,
}

pub fn Encoder.new(kind: fields.Kind, has_dictionary: Bool) -> Encoder {
  Encoder { content: if kind is :int { :ints } else if has_dictionary { :ids } else { :texts } }
}

pub fn Encoder.reserve(edit self, count: Size) {
  if @content is not :texts { @numbers.reserve(count) }
}

// Returns false if a cell isn't an int, or if it's too long for an id and isn't among the first.
pub fn Encoder.add(edit self, edit strip: Strip, text: [u8], known: Interner) -> Bool {
  start = @numbers.size
  if @content is :ints {
    @numbers.grow_by(strip.count(), 0)
    if strip.shortest == 0 {
      for row, size in strip.sizes {
        if size == 0 { @gaps.push(start + row) }
      }
    }

    return digits.parse(edit strip, text, edit @numbers[start..])
  }

  @cell_bytes += strip.total_size()
  if @content is :ids and strip.longest > interner.max_cell_size {
    if start > 0 { return false }
    @content = :texts
  }

  if @content is :texts {
    @texts.add_all(strip, text)
    return true
  }

  @numbers.grow_by(strip.count(), 0)
  for row in known.look_up(edit strip, text, edit @numbers[start..]) {
    @gaps.push(start + row)
    @missing.add(strip.cell(text, row))
  }

  true
}

pub fn Encoder.lacks_ids(self) -> Bool { @content is :ids and @gaps.size > 0 }

// Gives ids to the texts that weren't known.
pub fn Encoder.add_ids(edit self, edit fresh: Interner) {
  ids = fresh.add_all(@missing)
  for i, row in @gaps.take() { @numbers[row] = ids[i] }
}

// Stores the texts themselves instead, if the dictionary has no room for those that weren't known.
pub fn Encoder.give_up_ids(edit self, known: Interner) {
  var gap = 0
  for row, id in @numbers {
    if @gaps.get(gap) == row {
      @texts.add(@missing.cell(gap))
      gap += 1
    } else {
      @texts.add(known.cell_of(Int(id)))
    }
  }

  @content = :texts
}

pub fn Encoder.finish(take self, edit out: List<u8>) -> Survey {
  require not @lacks_ids()

  out.push(u8(Int(@content)))
  match @content {
    :ints => @put_ints(edit out)
    :ids => {
      packing.put(edit out, @numbers)
      Survey { cell_bytes: @cell_bytes }
    }
    :texts => {
      @texts.put(edit out)
      Survey { ..survey_of(@texts), has_texts: true, cell_bytes: @cell_bytes }
    }
  }
}

fn Encoder.put_ints(edit self, edit out: List<u8>) -> Survey {
  // A null stands in as one of the other numbers, so that it doesn't widen their range.
  var first_number = 0
  while @gaps.get(first_number) == first_number { first_number += 1 }
  filler = @numbers.get(first_number) else 0
  for row in @gaps { @numbers[row] = filler }
  packing.put(edit out, @numbers)
  var survey = Survey { has_null: @gaps.size > 0 }
  if @gaps.size < @numbers.size { (survey.low, survey.high) = packing.range_of(@numbers) }
  if survey.has_null {
    @numbers.fill(0)
    for row in @gaps { @numbers[row] = 1 }
    packing.put(edit out, @numbers)
  }

  survey
}

// Reads the segments of one column.
pub data Decoder {
  coding: Coding,
  dictionary: Dictionary = Dictionary(),
  ranks: List<u32> = [],  // each id's position in the dictionary
}

fn content_of(segment: [u8]) -> Content { Content.all[segment[0]] }

// Returns the first list of numbers in a segment, and the second if it has one.
fn numbers_in(segment: [u8], count: Size, lowered: u64 = 0) -> (List<u64>, List<u64>) {
  var at: Size = 1
  first = packing.read(segment, edit at, count, lowered)
  (first, if at < segment.size { packing.read(segment, edit at, count) } else { [] })
}

fn Decoder.texts_in(self, take segment: List<u8>, count: Size) -> Texts {
  if content_of(segment) is :texts { return texts.read(segment, 1) }
  var found = Texts(), cell = List<u8>()
  for id in numbers_in(segment, count).0 {
    cell.clear()
    @dictionary.put_cell(@ranks[Int(id)], edit cell)
    found.add(cell)
  }

  found
}

// Returns the codes of a segment's rows, as a list for each lane.
pub fn Decoder.lanes(self, take segment: List<u8>, count: Size) -> List<List<u64>> {
  match @coding {
    :offset(span) => {
      var (codes, nulls) = numbers_in(segment, count, lowered: unsigned(span.low))
      null_code = @coding.highest()
      for i, is_null in nulls {
        codes[i] = if is_null == 1 { null_code } else { codes[i] }
      }

      [codes]
    }
    :ranked(_) => {
      var (codes, _) = numbers_in(segment, count)
      rank_all(edit codes, @ranks)
      [codes]
    }
    :spelled(spelling) => {
      var found = @texts_in(segment, count)
      found.shorten_prefix(spelling.prefix.size)
      found.lanes(@coding.widths())
    }
    :uncoded => panic("it has no codes")
  }
}

fn rank_all(edit ids: [u64], ranks: [u32]) {
  for edit id in ids { id = ranks[Int.wrap(id)] }
}

// Fields that lie one after another.
pub data Fields { bytes: List<u8> = [], bounds: List<Size> = [0] }

pub fn Fields.field(self, row: Size) -> [u8] { @bytes[@bounds[row]..@bounds[row + 1]] }

pub fn Decoder.fields(self, take segment: List<u8>, count: Size) -> Fields {
  if content_of(segment) is :texts {
    found = Dictionary(texts.read(segment, 1))
    return fields_by(count, (row, edit out) => found.put_field(row, edit out))
  }

  (numbers, nulls) = numbers_in(segment, count)
  if content_of(segment) is :ids {
    return fields_by(count, (row, edit out) => {
      @dictionary.put_field(@ranks[Int(numbers[row])], edit out)
    })
  }

  fields_by(count, (row, edit out) => {
    if nulls.get(row) == 1 {
      fields.put_null(edit out)
    } else {
      fields.put_int(edit out, signed(numbers[row]))
    }
  })
}

inline fn fields_by(count: Size, put: fn(Size, edit List<u8>)) -> Fields {
  var found = Fields {}
  for row in 0..count {
    put(row, edit found.bytes)
    found.bounds.push(found.bytes.size)
  }

  found
}

// Chooses a column's coding, once all of its segments have been seen.
pub fn Survey.coding(self, kind: fields.Kind, dictionary: Texts, row_count: Size) -> Coding {
  if kind is :int {
    (low, high) = if @low <= @high { (signed(@low), signed(@high)) } else { (0, 0) }
    return coding.for_ints(coding.Span { low, high, has_null: @has_null })
  }

  if not @has_texts {
    return :ranked(coding.Ranking { count: dictionary.count(), has_null: dictionary.has_null() })
  }

  var all = survey_of(dictionary)
  all.add(self)
  coding.for_texts(all.prefix else [], all.longest, @cell_bytes / max(row_count, 1))
}

// The most that the column's fields add up to.
pub fn Survey.field_bytes(self, kind: fields.Kind, row_count: Size) -> Size {
  if kind is :text { return @cell_bytes + row_count }
  row_count * max(fields.encode(:int(signed(@low))).size, fields.encode(:int(signed(@high))).size)
}
