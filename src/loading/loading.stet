// Makes a table from CSV whose first row names the columns.
//
// The input is read in rounds. In each, the cores encode chunks of it, and look texts up in
// dictionaries that don't change until the round is over. The stripes are written in order, and
// that's where a new text gets its id, so the file doesn't depend on how the cores are scheduled.
import cores
import io
import ../csv_rows { BadLine }
import ../encoding/coding { Coding, Span }
import ../encoding/fields
import ../encoding/packing
import ../encoding/texts { Dictionary }
import ../publisher
import ../refusal { Refusal }
import ../schema { Column }
import ../storage/blocks { Loose }
import ../storage/columns { Survey }
import ../storage/database { Draft, Editor, Finished }
import ../storage/relation { Summary }
import ../storage/table_file { Directory, Stripe, Vocabulary }
import ./cells { Sheet }
import ./csv_input { Chunk, Input }
import ./interner { Interner }
import ./stripes { Encoded, Known }

pub data Limits {
  chunk_size: Size = 1 << 20,
  sample_count: Size = 8192,  // the number of sampled rows that are worth a stripe

  // A column stores its texts once its dictionary outgrows this, or all of them outgrow twice this.
  dictionary_size: Size = 40 << 20,
}

const max_round_size = 64  // chunks
const max_distinct_count = 2_000_000

// A table with no more rows than this is its own sample.
pub const max_unsampled_count = 4096

type Loader {
  limits: Limits,
  draft: Draft,
  read_size: Size,  // of the input that has been loaded
  line_count: Size,
  surveys: List<Survey>,
  fresh: List<Interner>,  // each column's texts that are new in this round
  row_count: Size = 0,
  directory: Directory = Directory {},
  sample: stripes.SampledRows = stripes.SampledRows {},
}

data Round { input: Input, chunks_left: Size }

// What came of the chunk from `start` to `end`.
data Outcome { start: Size, end: Size, verdict: Verdict }

type Verdict = encoded(Encoded) | refused(BadLine)

// The columns in `int_names` hold integers, and the others hold text.
pub fn load(
  editor: Editor,
  name: Str,
  take input: Input,
  int_names: [Text],
  limits: Limits = Limits {},
) -> Summary {
  if editor.database.role_of(name) is some(role) {
    fail Refusal { message: "the {role.name} {name} already exists" }
  }

  // If a table's file was removed by hand, its old indexes mustn't pass for the new table's.
  editor.database.check_has_no_index(name)

  var unread: Input? = input
  table_editor = editor.for_table()
  finished = publisher.alongside(table_editor, [], tell => {
    write_table(
      table_editor,
      name,
      unread.take() else panic("it's read once"),
      int_names,
      limits,
      () => tell(:grown(name)),
    )
  })

  table_editor.publish(finished)
  finished.summary
}

fn write_table(
  editor: Editor,
  name: Str,
  take input: Input,
  int_names: [Text],
  limits: Limits,
  on_growth: fn() fails io.Error,
) -> Finished {
  (columns, line_count) = read_header(edit input, int_names)
  var known = columns.map(column => Known { column }), round_size = 1
  var loader = Loader {
    limits,
    draft: Draft(name),
    read_size: input.at,
    line_count,
    surveys: columns.map(_ => Survey {}),
    fresh: columns.map(_ => Interner()),
  }

  loop {
    guesses = input.guesses(limits.chunk_size, round_size)
    var is_over = false
    if guesses.size > 0 {
      expected_count = loader.directory.stripes.size + guesses.size
      loader = cores.fold(
        guesses,
        :in_order,
        loader,
        guess => encode_guess(input, guess, known),
        (edit state, take outcome) => state.add(editor, outcome, known),
      )

      input.resume(
        loader.read_size,
        were_all_right: loader.directory.stripes.size == expected_count,
      )
    } else {
      (done, round) = cores.fold_stream(
        Round { input, chunks_left: round_size },
        (edit round) => round.next(limits.chunk_size),
        :in_order,
        loader,
        (take chunk) => encode(chunk, known),
        (edit state, take outcome) => state.add(editor, outcome, known),
      )

      is_over = round.chunks_left > 0
      (loader, input) = (done, take round.input)
    }

    loader.end_round(edit known)
    if loader.row_count > max_unsampled_count
        and (is_over or loader.sample.rows.size >= limits.sample_count) {
      loader.write_sample(editor, edit known)
    }

    if round_size == max_round_size { on_growth() }
    if is_over { break }
    round_size = min(2 * round_size, max_round_size)
  }

  loader.finish(editor, known)
}

fn Round.next(edit self, size: Size) -> Chunk? {
  if @chunks_left == 0 { return none }
  chunk = try @input.next(size)
  @chunks_left -= 1
  chunk
}

// Returns the columns, and the number of lines that it read.
fn read_header(edit input: Input, int_names: [Text]) -> (List<Column>, Size) {
  var columns = List<Column>(), line_count = 0

  // A line that has only a byte-order mark isn't a row.
  while columns.is_empty() {
    chunk = input.next_row() else fail Refusal { message: "the input has no header row" }
    csv_rows.each_row_in(chunk.rows(), is_start: line_count == 0, (cells, _) => {
      columns = parse_header(cells, int_names)
    }) catch bad {
      fail bad.refusal(line_count)
    }

    line_count += chunk.line_count()
  }

  (columns, line_count)
}

fn parse_header(cells: [Text], int_names: [Text]) -> List<Column> {
  names = cells.map(cell => schema.parse_name(cell))
  for i, name in names {
    if names[..i].has(name) { fail Refusal { message: "two columns are called {name}" } }
  }

  for name in int_names {
    if not names.has(name) {
      fail Refusal { message: "there's no column {name}, for --int" }
    }
  }

  names.map(name => Column { name, kind: if int_names.has(name) { :int } else { :text } })
}

fn encode(chunk: Chunk, known: [Known]) -> Outcome? {
  verdict = Verdict.encoded(stripes.encode(chunk, known)) catch bad { :refused(bad) }
  Outcome { start: chunk.at, end: chunk.at + chunk.size, verdict }
}

fn encode_guess(input: Input, guess: csv_input.Guess, known: [Known]) -> Outcome? {
  chunk = try input.read_guess(guess)
  outcome = try encode(chunk, known)

  // What looks like a mistake may only be a cell that goes on in the next chunk.
  if outcome.verdict is :refused(_) and chunk.rows().has('"') { none } else { outcome }
}

// After a wrong guess, no other chunk of the round begins where the last good one ended.
fn Loader.add(edit self, editor: Editor, take found: Outcome?, known: [Known]) {
  outcome = take found else return
  if outcome.start != @read_size { return }
  @read_size = outcome.end
  var encoded = match take outcome.verdict {
    :encoded(stripe) => stripe
    :refused(bad) => fail bad.refusal(@line_count)
  }

  @line_count += encoded.line_count
  @sample.rows.append(encoded.sample.rows.map(row => @row_count + row))
  @sample.cells.append(encoded.sample.cells.take())
  stripe = @write(editor, encoded, known)
  @directory.stripes.push(stripe)
  @row_count += stripe.count
}

fn Loader.write(edit self, editor: Editor, take encoded: Encoded, known: [Known]) -> Stripe {
  var positions = List<Size>()
  for column, segment in take encoded.segments {
    match take segment {
      :done(block, survey) => {
        @surveys[column].add(survey)
        positions.push(block)
      }
      :lacking_ids(lacking) => {
        var encoder = lacking
        earlier = known[column].interner
        if earlier.memory() + @fresh[column].memory() > @limits.dictionary_size {
          encoder.give_up_ids(earlier)
        } else {
          encoder.add_ids(edit @fresh[column])
        }

        @surveys[column].add(encoder.finish(edit encoded.blocks.bytes))
        positions.push(encoded.blocks.end_block())
      }
    }
  }

  extents = @draft.add(editor, take encoded.blocks)
  Stripe {
    rows_before: @row_count,
    count: encoded.row_count,
    segments: positions.map(i => extents[i]),
  }
}

fn Loader.end_round(edit self, edit known: [Known]) {
  is_crowded = known.sum(each => each.interner.memory()) + @fresh.sum(fresh => fresh.memory())
    > 2 * @limits.dictionary_size
  for i, edit each in known {
    has_grown = @fresh[i].next_id > each.interner.next_id
    each.interner.absorb(@fresh[i])
    @fresh[i] = Interner(each.interner.next_id)
    is_large = is_crowded or each.interner.memory() > @limits.dictionary_size
    if (has_grown and is_large) or looks_unique(@row_count, each.interner.next_id) {
      each.has_dictionary = false
    }
  }
}

// By the time that n distinct values have been drawn from d, about n² / 2d have been repeated.
fn looks_unique(row_count: Size, distinct_count: Size) -> Bool {
  repeat_count = row_count - distinct_count
  distinct_count * distinct_count > 2 * max_distinct_count * (repeat_count + 1)
}

fn Loader.write_sample(edit self, editor: Editor, edit known: [Known]) {
  var sheet = Sheet(known.size)
  for cell in @sample.cells.take() { sheet.add(cell) }
  stripe = @write(editor, stripes.encode_sheet(sheet, known, 0), known)
  @directory.samples.push(table_file.Sample { stripe, rows_before: @sample.rows.take() })
  @end_round(edit known)
}

fn Loader.finish(take self, editor: Editor, take known: List<Known>) -> Finished {
  definition = schema.table_definition(@draft.name, known.map(each => each.column))
  var codings: List<Coding> = [:offset(Span { low: 1, high: max(@row_count, 1), has_null: false })]
  var column_bytes: List<Size> = [@row_count * fields.encode(:int(@row_count)).size]
  for i, each in take known {
    kind = each.column.kind
    (sorted, ranks) = Dictionary((take each.interner).into_texts()).sorted()
    codings.push(@surveys[i].coding(kind, sorted, @row_count))
    column_bytes.push(@surveys[i].field_bytes(kind, @row_count))
    if kind is :int {
      @directory.vocabularies.push(none)
      continue
    }

    var loose = Loose()
    sorted.put(edit loose.bytes)
    loose.end_block()
    packing.put(edit loose.bytes, ranks)
    loose.end_block()
    extents = @draft.add(editor, loose)
    @directory.vocabularies.push(Vocabulary { texts: extents[0], ranks: extents[1] })
  }

  summary = Summary {
    definition,
    entry_count: @row_count,
    entry_bytes: column_bytes.sum(),
    column_bytes,
    longest_texts: [0] + @surveys.map(survey => survey.longest),
    codings,
    fingerprint: @draft.fingerprint,
  }

  @draft.finish(editor, @directory.encode(), summary)
}
