// Makes the coded entries of an index from those of a source, many at a time.
import cpu/simd512
import ../encoding/entries { Entries, Shift }
import ../encoding/layout { Field, Lane, Layout }
import ../encoding/packing { low_bits }
import ../encoding/texts { Dictionary }
import ../filter { Test }
import ../planning/feed { Feed, Pick }
import ../storage/columns { Decoder }
import ./marking {
  add_marks, all_marks, is_among, is_marked, is_rising, keep_marks, mark_if, mark_range,
}
import ./ranges { Range, are_exact, are_in_order, has_code, is_in, passing }

part proofs/recipe

// A lane's number is perhaps flipped, and then has `step` added, which wraps around.
data Move { from: Lane, to: Lane, flip: Bool, step: u64 } where from.width == to.width

pub type Recipe { moves: List<Move>, checks: List<CodedCheck> }

// A `feed.Check`, made ready for codes.
type CodedCheck = single(CodedCondition) | any_of(branches: List<List<CodedCheck>>)

const max_compared_range_count = 8

// A condition on a field of the source. If that has one lane, the test is turned into the ranges of
// stored numbers that pass it.
type CodedCondition {
  field: Field,
  test: Test,
  ranges: List<Range>?,
  dictionary: ProofOnly<Dictionary>,
}
  claim if @ranges is some(ranges) {
    @field.lanes.size == 1
      and @field.lowest_code() <= low_bits(@field.lanes[0].width)
      and are_in_order(ranges)
      and are_exact(ranges, @test, @field, @dictionary)
  }

// The entry's value meets the condition.
spec fn CodedCondition.is_met_by(self, words: [u64]) -> Bool {
  @test.passes(@field.coding.field_for(@field.code_in(words), @dictionary))
}

// The entry has one of its column's codes, and those sort as their values do.
spec fn CodedCondition.can_judge(self, words: [u64]) -> Bool {
  if @ranges is none { return @field.coding is :spelled(_) }
  @field.coding.keeps_order(@dictionary)
    and every code in @field.code_in(words) { @field.coding.has(code) }
}

spec fn CodedCheck.can_judge(self, words: [u64]) -> Bool {
  match self {
    :single(coded) => coded.can_judge(words)
    :any_of(branches) => every branch in branches {
      every check in branch { check.can_judge(words) }
    }
  }
}

spec fn CodedCheck.is_met_by(self, words: [u64]) -> Bool {
  match self {
    :single(coded) => coded.is_met_by(words)
    :any_of(branches) => any branch in branches {
      every check in branch { check.is_met_by(words) }
    }
  }
}

spec fn can_judge_all(checks: [CodedCheck], words: [u64]) -> Bool {
  every check in checks { check.can_judge(words) }
}

spec fn are_met_by(checks: [CodedCheck], words: [u64]) -> Bool {
  every check in checks { check.is_met_by(words) }
}

pub spec fn Recipe.can_judge(self, words: [u64]) -> Bool { can_judge_all(@checks, words) }
pub spec fn Recipe.wants(self, words: [u64]) -> Bool { are_met_by(@checks, words) }

// `decoders` are the table's.
pub fn Recipe.new(way: Feed, source: Layout, target: Layout, decoders: [Decoder?]) -> Recipe {
  // It makes each of the feed's checks, on the right field and with that column's dictionary.
  claim result.checks.size == way.checks.size
  claim every i, wanted in way.checks { result.checks[i].is_for(wanted, source, decoders) }

  Recipe {
    moves: moves_for(way.picks, source, target),
    checks: coded_checks(way.checks, source, decoders),
  }
}

fn coded_checks(checks: [feed.Check], source: Layout, decoders: [Decoder?]) -> List<CodedCheck> {
  claim result.size == checks.size
  claim every i, wanted in checks { result[i].is_for(wanted, source, decoders) }

  var made = List<CodedCheck>()
  for wanted in checks {
    made.push(match wanted {
      :single(pick, condition) =>
        :single(CodedCondition(source.fields[pick.position], condition.test, decoders))
      :any_of(branches) => :any_of(branches.map(branch => coded_checks(branch, source, decoders)))
    })
  }

  made
}

fn CodedCondition.new(field: Field, test: Test, decoders: [Decoder?]) -> CodedCondition {
  decoder = decoders[field.part.column] else panic("a tested column is being read")
  ranges = if field.lanes.size == 1 { some(passing(test, field, decoder.dictionary)) } else { none }

  CodedCondition { field, test, ranges, dictionary: proof_only(decoder.dictionary) }
}

// Each of the target's lanes is filled once, from the same lane of the field that's picked for it.
fn moves_for(picks: [Pick], source: Layout, target: Layout) -> List<Move> {
  require picks.size == target.fields.size
  require every pick in picks { not pick.lower }  // An index that lowers a column isn't coded.
  claim result.map(move => move.to) == target.lanes()
  claim every move in result { is_picked(move, picks, source, target) }

  var moves = List<Move>()
  for i, field in target.fields {
    spec earlier = target.fields[..i].flat_map(each => each.lanes)

    // The moves so far fill the lanes of the earlier fields.
    invariant moves.map(move => move.to) == earlier

    picked = source.fields[picks[i].position]
    for k, to in field.lanes {
      invariant moves.map(move => move.to) == earlier + field.lanes[..k]

      moves.push(Move(picked, picked.lanes[k], field, to))
    }
  }

  moves
}

fn Move.new(source: Field, from: Lane, target: Field, to: Lane) -> Move {
  claim result.from == from and result.to == to
  claim every word: u64, made: u64 { result.keeps_code(source, target, word, made) } by {
    flips_in_lane(from, word)
    step_changes_origin(
      from,
      from.of(if source.part.descending { ~word } else { word }),
      source.origin(),
      target.origin(),
    )
  }

  // What's added before the target's flip is taken away after it.
  step = source.origin() -% target.origin()
  Move {
    from,
    to,
    flip: source.part.descending != target.part.descending,
    step: if target.part.descending { 0 -% step } else { step },
  }
}

// What it makes has the same code in the target's order as it had in the source's.
spec fn Move.keeps_code(self, source: Field, target: Field, word: u64, made: u64) -> Bool {
  @to.of(made) != @number(word)
    or target.code_in_lane(@to, made) == source.code_in_lane(@from, word)
}

spec fn is_picked(move: Move, picks: [Pick], source: Layout, target: Layout) -> Bool {
  any i, field in target.fields {
    picks.get(i) is some(pick)
      and source.fields.get(pick.position) is some(picked)
      and (every word: u64, made: u64 { move.keeps_code(picked, field, word, made) })
      and any k, to in field.lanes { move.to == to and picked.lanes.get(k) == move.from }
  }
}

spec fn CodedCheck.is_for(self, wanted: feed.Check, source: Layout, decoders: [Decoder?]) -> Bool {
  match self {
    :single(coded) => wanted is :single(pick, condition)
      and coded.test == condition.test
      and source.fields.get(pick.position) == coded.field
      and decoders.get(coded.field.part.column) is some(some(decoder))
      and identical(coded.dictionary, decoder.dictionary)
    :any_of(branches) => wanted is :any_of(others)
      and branches.size == others.size
      and every i, branch in branches {
        branch.size == others[i].size
          and every k, check in branch { check.is_for(others[i][k], source, decoders) }
      }
  }
}

// Says whether any entry from one to another can be chosen, in a source that's sorted by `leading`.
pub fn Recipe.may_choose(self, leading: Lane, first: [u64], last: [u64]?) -> Bool {
  // It never rules out an entry that meets the conditions.
  claim every words: List<u64> {
    if @can_judge(words)
        and @wants(words)
        and leading.in_entry(first) <= leading.in_entry(words)
        and (if last is some(end) { leading.in_entry(words) <= leading.in_entry(end) }) {
      result
    }
  }

  low = leading.of(first[leading.plane])
  high = if last is some(words) { leading.of(words[leading.plane]) } else { u64.max_value() }
  @checks.all(check => check.may_pass(leading, Range { low, high }))
}

// Says whether it may be met by an entry that has one of these numbers in a lane.
fn CodedCheck.may_pass(self, lane: Lane, numbers: Range) -> Bool {
  claim every words: List<u64> {
    if @can_judge(words)
        and @is_met_by(words)
        and numbers.low <= lane.in_entry(words) <= numbers.high {
      result
    }
  } by {
    if self is :single(coded) { ranges_agree(coded, words) }
  }

  match self {
    :single(coded) => {
      ranges = coded.ranges else return true
      coded.field.lanes[0] != lane
        or ranges.any(range => range.low <= numbers.high and numbers.low <= range.high)
    }
    :any_of(branches) => branches.any(branch => branch.all(check => check.may_pass(lane, numbers)))
  }
}

pub fn Recipe.chooses_all(self) -> Bool {
  claim if result {
    every words: List<u64> { @wants(words) }
  }

  @checks.is_empty()
}

// A word of the entry that some moves make from one of the source's.
spec fn word_from(moves: [Move], words: [u64], plane: Int) -> u64 {
  move = moves.last() else return 0
  earlier = word_from(moves[..moves.size - 1], words, plane)
  if move.to.plane == plane {
    earlier | move.moved(words.get(move.from.plane) else 0)
  } else {
    earlier
  }
}

spec fn Move.number(self, word: u64) -> u64 {
  @from.sum(@from.of(if @flip { ~word } else { word }), @step)
}

spec fn Move.moved(self, word: u64) -> u64 { @number(word) <<% @to.shift }

// Each lane of a new entry has the number that its move makes from the source's, and the entry has
// nothing else.
pub proof fn codes_are_kept(recipe: Recipe, words: [u64], plane_count: Size) {
  require layout.are_in_order(recipe.moves.map(move => move.to))
  require every move in recipe.moves { move.to.plane < plane_count }

  spec made = range_list(0, plane_count).map(plane => word_from(recipe.moves, words, plane))
  claim every i, move in recipe.moves {
    spec word = words.get(move.from.plane) else 0
    move.to.in_entry(made) == move.number(word)
  } by {
    lane_is_filled(recipe.moves, words, i, recipe.moves.size)
  }

  claim layout.is_made_of(recipe.moves.map(move => move.to), made)

  prove every plane, word in made {
    every bit in 0..64 {
      not has_bit(word, bit)
        or any lane in recipe.moves.map(move => move.to) { lane.has(plane, bit) }
    }
  } by {
    bit_has_a_lane(recipe.moves, words, plane, bit)
  }
}

// Adds the entries for the source's from `start` to `end`.
pub fn Recipe.apply(self, source: Entries, start: Size, end: Size, edit out: Entries) {
  if @chooses_all() { return @add_all(source, start, end, edit out) }
  @add_chosen(source, start, end, @choose(source, start, end), edit out)
}

inline fn Recipe.add_all(self, source: Entries, start: Size, end: Size, edit out: Entries) {
  spec was = (old out).planes
  spec is_whole = (old out).has_count(was[0].size) and start < end
  claim out.planes.size == was.size
  claim every plane, words in out.planes {
    if is_whole and @moves.any(move => move.to.plane == plane) {
      words
        == was[plane]
          + range_list(start, end).map(row => word_from(@moves, source.words(row), plane))
    }
  }

  at = out.count()
  for done, move in @moves {
    invariant every plane, words in out.planes {
      if not is_whole {
        true
      } else if any k in 0..done { @moves[k].to.plane == plane } {
        words
          == was[plane]
            + range_list(start, end).map(row => word_from(@moves[..done], source.words(row), plane))
      } else {
        words == was[plane]
          and every row in start..end { word_from(@moves[..done], source.words(row), plane) == 0 }
      }
    }

    from = source.planes[move.from.plane][start..end]
    edit to = out.planes[move.to.plane]
    if to.size == at { push_all(move, from, edit to) } else { move_all(move, from, edit to[at..]) }
  }
}

inline fn Recipe.add_chosen(
  self,
  source: Entries,
  start: Size,
  end: Size,
  chosen: [u32],
  edit out: Entries,
) {
  spec was = (old out).planes
  spec is_whole = (old out).has_count(was[0].size)
  claim out.planes.size == was.size
  claim every plane, words in out.planes {
    if is_whole {
      words == was[plane] + chosen.map(row => word_from(@moves, source.words(start + row), plane))
    }
  }

  at = out.count()
  for edit plane in out.planes { plane.grow_by(chosen.size, 0) }
  for done, move in @moves {
    invariant every plane, words in out.planes {
      if is_whole {
        words
          == was[plane]
            + chosen.map(row => word_from(@moves[..done], source.words(start + row), plane))
      }
    }

    move_chosen(
      move,
      source.planes[move.from.plane][start..end],
      chosen,
      edit out.planes[move.to.plane][at..],
    )
  }
}

// The parts of a move that a loop needs.
data Mover { down: Shift, mask: u64, flipped: u64, step: u64, up: Shift }

inline fn Move.mover(self) -> Mover {
  claim every word: u64 { result.moved(word) == @moved(word) } by {
    high_bits_are_lost(@from, (if @flip { ~word } else { word }) >> @from.shift, @step)
  }

  mask = low_bits(@from.width)
  Mover {
    down: @from.shift,
    mask,
    flipped: if @flip { u64.max_value() } else { 0 },
    step: @step,
    up: @to.shift,
  }
}

inline fn Mover.moved(self, word: u64) -> u64 {
  ((((word ^ @flipped) >> @down) +% @step) & @mask) <<% @up
}

simd fn push_all(move: Move, from: [u64], edit to: List<u64>) {
  claim to == old to + from.map(word => move.moved(word))

  simd512.enable()
  mover = move.mover()
  for word in from { to.push(mover.moved(word)) }
}

simd fn move_all(move: Move, from: [u64], edit to: [u64]) {
  require to.size == from.size
  claim every i, word in from { to[i] == (old to)[i] | move.moved(word) }

  simd512.enable()
  mover = move.mover()
  for i in 0..from.size { to[i] |= mover.moved(from[i]) }
}

simd fn move_chosen(move: Move, from: [u64], chosen: [u32], edit to: [u64]) {
  require to.size == chosen.size
  claim every i, row in chosen {
    row < from.size and to[i] == (old to)[i] | move.moved(from[row])
  }

  mover = move.mover()
  for i, row in chosen { to[i] |= mover.moved(from[row]) }
}

// Returns the entries that pass every check, counted from `start`.
fn Recipe.choose(self, source: Entries, start: Size, end: Size) -> List<u32> {
  require start <= end
  claim is_rising(result) and every row in result { row < end - start }
  claim every row in 0..end - start {
    spec words = source.words(start + row)
    if @can_judge(words) { is_among(row, result) == @wants(words) }
  }

  marking.positions_of(marks_for(@checks, source, start, end))
}

// Returns a bit for each entry, which is set if it meets all the checks.
fn marks_for(checks: [CodedCheck], source: Entries, start: Size, end: Size) -> List<u64> {
  require start <= end
  claim result.size == (end - start).ceil_div(64)
  claim every row in end - start..64 * result.size { not is_marked(result, row) }
  claim every row in 0..end - start {
    spec words = source.words(start + row)
    if can_judge_all(checks, words) { is_marked(result, row) == are_met_by(checks, words) }
  }

  var marks = all_marks(end - start)
  for check in checks { keep_marks(edit marks, check.marks(source, start, end)) }

  marks
}

fn CodedCheck.marks(self, source: Entries, start: Size, end: Size) -> List<u64> {
  require start <= end
  claim every row in 0..end - start {
    spec words = source.words(start + row)
    if @can_judge(words) { is_marked(result, row) == @is_met_by(words) }
  }

  match self {
    :single(coded) => coded.marks(source, start, end)
    :any_of(branches) => {
      var marks = List.filled((end - start).ceil_div(64), u64(0))
      for done, branch in branches {
        invariant every row in 0..end - start {
          spec words = source.words(start + row)
          if @can_judge(words) {
            is_marked(marks, row) == any k in 0..done { are_met_by(branches[k], words) }
          }
        }

        add_marks(edit marks, marks_for(branch, source, start, end))
      }

      marks
    }
  }
}

// Returns a bit for each entry, which is set if it passes.
fn CodedCondition.marks(self, source: Entries, start: Size, end: Size) -> List<u64> {
  claim every row in 0..end - start {
    spec words = source.words(start + row)
    if @can_judge(words) { is_marked(result, row) == @is_met_by(words) }
  } by {
    ranges_agree(self, source.words(start + row))
  }

  var marks = List.filled((end - start).ceil_div(64), u64(0))
  lane = @field.lanes[0]
  words = source.planes[lane.plane][start..end]
  if @ranges is some(ranges) and ranges.size <= max_compared_range_count {
    for k, range in ranges {
      invariant every row, word in words {
        is_marked(marks, row) == has_code(ranges[..k], lane.of(word))
      }

      mark_range(words, lane, range, edit marks)
    }
  } else if @ranges is some(ranges) {
    for i, word in words {
      invariant every row, other in words {
        is_marked(marks, row) == (row < i and has_code(ranges, lane.of(other)))
      }

      mark_if(is_in(ranges, lane.of(word)), i, edit marks)
    }
  } else {
    // A field of several lanes is spelled, so it has no dictionary.
    var entry = List<u64>(), plain = List<u8>()
    dictionary = Dictionary()
    for i in 0..words.size {
      invariant every row in 0..words.size {
        if @field.coding is :spelled(_) {
          is_marked(marks, row) == (row < i and @is_met_by(source.words(start + row)))
        }
      }

      source.copy_entry(start + i, edit entry)
      plain.clear()
      @field.put(entry, dictionary, edit plain)
      mark_if(@test.accepts(plain), i, edit marks)
    }
  }

  marks
}
