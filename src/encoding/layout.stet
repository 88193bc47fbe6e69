// Where the codes of an entry's fields are, in its words.
//
// Lanes follow one another from the highest bits down, and none is split between words. If a
// field's nulls are moved, null's code is taken from each code, which wraps around in its lane.
// Those of a descending field then have their bits flipped. So entries sort by their words.
import ../schema { Definition, Part }
import ./coding { Coding }
import ./entries { Boundary, Shift }
import ./fields
import ./packing { low_bits }
import ./texts { Dictionary }

part proofs/layout

pub data Lane { plane: Size, shift: Shift, width: Int } where 1 <= width <= 64 - shift

pub inline fn Lane.of(self, word: u64) -> u64 { (word >> @shift) & low_bits(@width) }

// Adds two numbers, and wraps around at the lane's width.
pub inline fn Lane.sum(self, a: u64, b: u64) -> u64 { (a +% b) & low_bits(@width) }

// The number that an entry stores here.
pub spec fn Lane.in_entry(self, words: [u64]) -> u64 { @of(words.get(@plane) else 0) }

pub data Field { part: Part, coding: Coding, lanes: List<Lane> }

// The code that's stored as 0, before any flip. A spelled null has every bit set in all its lanes,
// and no text has in any, so this serves for each lane.
pub fn Field.origin(self) -> u64 {
  claim result == @lowest_code()

  if @part.nulls_moved { @coding.null_code() else 0 } else { 0 }
}

// Returns the code that a word has in one of the field's lanes.
pub inline fn Field.code_at(self, lane: Lane, word: u64) -> u64 {
  claim result == @code_in_lane(lane, word)

  lane.sum(lane.of(if @part.descending { ~word } else { word }), @origin())
}

// Returns the first lane of an entry's code.
pub fn Field.first_lane(self, words: [u64]) -> u64 { @code_at(@lanes[0], words[@lanes[0].plane]) }

pub fn Field.is_null(self, words: [u64]) -> Bool {
  claim result == @is_null_in(words)

  @first_lane(words) == @coding.null_code()
}

// What `origin` says. If the column has a null, that has the highest code.
pub spec fn Field.lowest_code(self) -> u64 {
  if @part.nulls_moved and @coding.is_null_code(@coding.top()) { u64(@coding.top()) } else { 0 }
}

pub spec fn Field.code_in_lane(self, lane: Lane, word: u64) -> u64 {
  lane.sum(if @part.descending { lane.of(~word) } else { lane.of(word) }, @lowest_code())
}

// What a field of one lane holds for a code.
pub spec fn Field.stored(self, code: u64) -> Int {
  lane = @lanes.first() else return code
  number = code - @lowest_code() + if code < @lowest_code() { 1 << lane.width } else { 0 }
  if @part.descending { (1 << lane.width) - 1 - number } else { number }
}

// The code of an entry's value, whatever the field's order.
pub spec fn Field.code_in(self, words: [u64]) -> [u64] {
  @lanes.map(lane => @code_in_lane(lane, words.get(lane.plane) else 0))
}

// A null has the highest code, which its first lane shows.
pub spec fn Field.is_null_in(self, words: [u64]) -> Bool {
  @code_in(words).first() is some(code) and @coding.is_null_code(code)
}

// Adds the ascending field that an entry has here.
pub fn Field.put(self, words: [u64], dictionary: Dictionary, edit out: List<u8>) {
  claim out == old out + @coding.field_for(@code_in(words), dictionary)

  var lanes = [u64(0); coding.max_lane_count]
  for i, lane in @lanes { lanes[i] = @code_at(lane, words[lane.plane]) }
  prove lanes[..@lanes.size] == @code_in(words)
  @coding.put_field(lanes[..@lanes.size], dictionary, edit out)
}

// A null is stored at the end that its part says, and the other codes in its direction.
pub proof fn codes_sort_in_order(field: Field, lane: Lane, a: u64, b: u64) {
  spec low = field.code_in_lane(lane, a)
  spec high = field.code_in_lane(lane, b)

  require low < high <= field.coding.top() <= low_bits(lane.width)

  claim lane.of(a) != lane.of(b)
  claim (lane.of(b) < lane.of(a))
    == if field.coding.is_null_code(high) {
      field.part.order().has_nulls_first()
    } else {
      field.part.descending
    }

  lane_wraps(lane, a, field.lowest_code())
  lane_wraps(lane, b, field.lowest_code())
  lane_wraps(lane, ~a, field.lowest_code())
  lane_wraps(lane, ~b, field.lowest_code())
}

pub data Layout { fields: List<Field>, plane_count: Size }

pub spec fn Layout.lanes(self) -> [Lane] { @fields.flat_map(field => field.lanes) }

// Each lane has bits of its own, below those of the lanes before it or in a later plane.
pub spec fn are_in_order(lanes: [Lane]) -> Bool {
  every j, later in lanes {
    every i in 0..j { lanes[i].is_above(later) }
  }
}

spec fn Lane.is_above(self, later: Lane) -> Bool {
  @plane < later.plane or (@plane == later.plane and @shift >= later.shift + later.width)
}

pub spec fn Lane.has(self, plane: Int, bit: Int) -> Bool {
  @plane == plane and @shift <= bit < @shift + @width
}

// The entry has words for all the lanes, and no bit is set outside them.
pub spec fn is_made_of(lanes: [Lane], words: [u64]) -> Bool {
  (every lane in lanes { lane.plane < words.size }) and every plane, word in words {
    every bit in 0..64 {
      not has_bit(word, bit) or any lane in lanes { lane.has(plane, bit) }
    }
  }
}

// Entries sort as the numbers in their lanes do, and agree up to a lane's end just if those do.
pub proof fn words_sort_as_lanes_do(lanes: [Lane], a: [u64], b: [u64], at: Size) {
  require at < lanes.size,
    are_in_order(lanes),
    a.size == b.size,
    is_made_of(lanes, a),
    is_made_of(lanes, b)

  spec lane = lanes[at]
  spec tie_before = every i in 0..at { lanes[i].in_entry(a) == lanes[i].in_entry(b) }
  claim if tie_before and lane.in_entry(a) < lane.in_entry(b) { entries.is_lower(a, b) }
  claim Boundary { plane: lane.plane, shift: lane.shift }.joins(a, b)
    == (tie_before and lane.in_entry(a) == lane.in_entry(b))

  if tie_before {
    same_above(lanes, a, b, at)
    lane_decides(lane, a[lane.plane], b[lane.plane])
  }

  if (Boundary { plane: lane.plane, shift: lane.shift }).joins(a, b) {
    prove every i in 0..at + 1 { lanes[i].in_entry(a) == lanes[i].in_entry(b) } by {
      same_in_lane(lanes[i], a[lane.plane], b[lane.plane], lane.shift)
    }
  }
}

pub fn of_index(index: Definition, codings: [Coding]) -> Layout {
  claim are_in_order(result.lanes())
    and every lane in result.lanes() { lane.plane < result.plane_count }
  claim result.fields.map(field => field.part) == index.parts()

  parts = index.parts()
  widths = parts.map(part => codings[part.column].widths())
  (lanes, plane_count) = lanes_for(widths.flatten())
  var placed = List<Field>(), start: Size = 0
  for i, part in parts {
    invariant start <= lanes.size and placed.flat_map(field => field.lanes) == lanes[..start]

    end = start + widths[i].size
    placed.push(Field { part, coding: codings[part.column], lanes: lanes[start..end] })
    start = end
  }

  Layout { fields: placed, plane_count }
}

// Returns the number of planes that they take, too.
fn lanes_for(widths: [Int]) -> (List<Lane>, Size) {
  claim are_in_order(result.0) and every lane in result.0 { lane.plane < result.1 }
  claim result.0.size == widths.size and every i, lane in result.0 { lane.width >= widths[i] }

  var lanes = List<Lane>(), used: List<Int> = [0]
  for needed in widths {
    invariant used.size > 0 and are_in_order(lanes)
    invariant every lane in lanes {
      lane.plane < used.size and lane.shift >= 64 - used[lane.plane]
    }

    width = max(needed, 1)
    if used[used.size - 1] + width > 64 { used.push(0) }
    used[used.size - 1] += width
    lanes.push(Lane { plane: used.size - 1, shift: 64 - used[used.size - 1], width })
  }

  // The bits that are left over are the highest, so that they take no space when they're packed.
  (lanes.map(lane => Lane { ..lane, shift: lane.shift - (64 - used[lane.plane]) }), used.size)
}

// Each lane of the `wanted` columns has a plane to itself, and the other columns have no lanes.
pub fn of_table(table: Definition, codings: [Coding], wanted: [Size]) -> Layout {
  var placed = List<Field>(), plane_count = 0
  for part in table.parts() {
    coding = codings[part.column]
    widths = if wanted.has(part.column) { coding.widths() } else { [] }
    lanes = List.filled_by(widths.size, i => Lane {
      plane: plane_count + i,
      shift: 0,
      width: max(widths[i], 1),
    })

    plane_count += lanes.size
    placed.push(Field { part, coding, lanes })
  }

  Layout { fields: placed, plane_count }
}

pub fn Layout.bit_count(self) -> Size { @fields.sum(field => field.lanes.sum(lane => lane.width)) }

pub spec fn Layout.end_of(self, count: Int) -> Boundary? {
  lane = try (try @fields.get(count - 1)).lanes.last()
  Boundary { plane: lane.plane, shift: lane.shift }
}

// Where the first `count` fields end.
pub fn Layout.boundary(self, count: Size) -> Boundary {
  lane = @fields[count - 1].lanes.last() else panic("the field is being read")
  Boundary { plane: lane.plane, shift: lane.shift }
}

// Adds an entry's plain form. There's a dictionary for each field.
pub fn Layout.put_entry(self, words: [u64], dictionaries: [Dictionary], edit out: List<u8>) {
  for i, field in @fields {
    start = out.size
    field.put(words, dictionaries[i], edit out)
    fields.arrange(edit out[start..], field.part.order())
  }
}

// About the most that an entry takes, once its values are spelled out.
pub fn Layout.longest_entry(self, dictionaries: [Dictionary]) -> Size {
  dictionaries.sum(dictionary => dictionary.texts.longest())
    + @fields.sum(field => match field.coding {
      :spelled(spelling) => spelling.prefix.size + spelling.rest_size
      else => 8
    })
}
