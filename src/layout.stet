// Where the codes of an entry's fields are, in its words.
//
// Lanes follow one another from the highest bits down, and none is split between words. Those of a
// descending field have their bits flipped. So entries sort by their words.
import ./coding { Coding }
import ./entries { Boundary, Shift }
import ./fields
import ./packing { low_bits }
import ./schema { Definition, Part }
import ./texts { Dictionary }

pub data Lane { plane: Size, shift: Shift, width: Int } where 1 <= width <= 64 - shift

pub inline fn Lane.of(self, word: u64) -> u64 { (word >> @shift) & low_bits(@width) }

// The number that an entry stores here.
pub spec fn Lane.in_entry(self, words: [u64]) -> u64 { @of(words.get(@plane) else 0) }

pub data Field { part: Part, coding: Coding, lanes: List<Lane> }

// Returns the field's first lane, as it would be if the field were ascending.
pub fn Field.first_lane(self, words: [u64]) -> u64 { @ascending(@lanes[0], words) }

pub fn Field.is_null(self, words: [u64]) -> Bool {
  claim result == @is_null_in(words)

  @first_lane(words) == @coding.null_code()
}

// What a field of one lane holds for a code.
pub spec fn Field.stored(self, code: u64) -> Int {
  lane = @lanes.first() else return code
  if @part.descending { (1 << lane.width) - 1 - code } else { code }
}

// The code of an entry's value, as it would be if the field were ascending.
pub spec fn Field.code_in(self, words: [u64]) -> [u64] {
  @lanes.map(lane => if @part.descending {
    lane.of(~(words.get(lane.plane) else 0))
  } else {
    lane.in_entry(words)
  })
}

// A null has the highest code, which its first lane shows.
pub spec fn Field.is_null_in(self, words: [u64]) -> Bool {
  @code_in(words).first() is some(code) and @coding.is_null_code(code)
}

fn Field.ascending(self, lane: Lane, words: [u64]) -> u64 {
  lane.of(if @part.descending { ~words[lane.plane] } else { words[lane.plane] })
}

// Adds the ascending field that an entry has here.
pub fn Field.put(self, words: [u64], dictionary: Dictionary, edit out: List<u8>) {
  claim out == old out + @coding.field_for(@code_in(words), dictionary)

  var lanes = [u64(0); coding.max_lane_count]
  for i, lane in @lanes { lanes[i] = @ascending(lane, words) }
  prove lanes[..@lanes.size] == @code_in(words)
  @coding.put_field(lanes[..@lanes.size], dictionary, edit out)
}

pub data Layout { fields: List<Field>, plane_count: Size }

pub fn of_index(index: Definition, codings: [Coding]) -> Layout {
  var placed = List<Field>(), used: List<Int> = [0]
  for part in index.parts() {
    var lanes = List<Lane>()
    for needed in codings[part.column].widths() {
      width = max(needed, 1)
      if used[used.size - 1] + width > 64 { used.push(0) }
      used[used.size - 1] += width
      lanes.push(Lane { plane: used.size - 1, shift: 64 - used[used.size - 1], width })
    }

    placed.push(Field { part, coding: codings[part.column], lanes })
  }

  // The bits that are left over are the highest, so that they take no space when they're packed.
  for edit field in placed {
    for edit lane in field.lanes { lane.shift -= 64 - used[lane.plane] }
  }

  Layout { fields: placed, plane_count: used.size }
}

// Each lane of the `wanted` columns has a plane to itself, and the other columns have no lanes.
pub fn of_table(table: Definition, codings: [Coding], wanted: [Size]) -> Layout {
  var placed = List<Field>(), plane_count = 0
  for part in table.parts() {
    coding = codings[part.column]
    widths = if wanted.has(part.column) { coding.widths() } else { [] }
    lanes = List.filled_by(widths.size, i => Lane {
      plane: plane_count + i,
      shift: 0,
      width: max(widths[i], 1),
    })

    plane_count += lanes.size
    placed.push(Field { part, coding, lanes })
  }

  Layout { fields: placed, plane_count }
}

pub fn Layout.bit_count(self) -> Size { @fields.sum(field => field.lanes.sum(lane => lane.width)) }

pub spec fn Layout.end_of(self, count: Int) -> Boundary? {
  lane = try (try @fields.get(count - 1)).lanes.last()
  Boundary { plane: lane.plane, shift: lane.shift }
}

// Where the first `count` fields end.
pub fn Layout.boundary(self, count: Size) -> Boundary {
  lane = @fields[count - 1].lanes.last() else panic("the field is being read")
  Boundary { plane: lane.plane, shift: lane.shift }
}

// Adds an entry's plain form. There's a dictionary for each field.
pub fn Layout.put_entry(self, words: [u64], dictionaries: [Dictionary], edit out: List<u8>) {
  for i, field in @fields {
    start = out.size
    field.put(words, dictionaries[i], edit out)
    if field.part.descending { fields.flip(edit out[start..]) }
  }
}
