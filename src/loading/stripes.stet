// Turns a chunk of CSV into a stripe of a table. This is the part of loading that any core can do.
import random
import ../schema { Column }
import ../storage/blocks { Loose }
import ../storage/columns { Encoder, Survey }
import ./cells { Cells, Sheet, Strip }
import ./csv_input { Chunk }
import ./interner { Interner }

const piece_size = 32 << 10  // This much CSV stays in the fastest cache while each column is read.
const min_column_share = 1 << 10  // With many columns, a piece is larger, to have enough rows.
pub const sample_spacing = 512

// What's known of a column's texts. It doesn't change while chunks are being encoded.
pub data Known { column: Column, interner: Interner = Interner(), has_dictionary: Bool = true }

pub type Segment = done(block: Size, Survey) | lacking_ids(Encoder)

pub data Encoded {
  row_count: Size,
  line_count: Size,
  blocks: Loose,
  segments: List<Segment>,
  sample: SampledRows,
}

// Some of the rows, and their cells one after another.
pub data SampledRows { rows: List<Size> = [], cells: List<List<u8>> = [] }

type Progress {
  encoders: List<Encoder>,
  rng: random.Rng,
  strip: Strip = Strip(),
  row_count: Size = 0,
  next_sampled: Size,
  sample: SampledRows = SampledRows {},
}

fn Progress.new(known: [Known], seed: Size) -> Progress {
  var rng = random.new(seed)
  next_sampled = rng.below(sample_spacing)
  encoders = known.map(each => Encoder(each.column.kind, each.has_dictionary))
  Progress { encoders, rng, next_sampled }
}

pub fn encode(chunk: Chunk, known: [Known]) -> Encoded {
  var progress = Progress(known, chunk.at), found = Cells(known.size), start = 0
  while start < chunk.size {
    middle = min(start + max(piece_size, known.size * min_column_share), chunk.size)
    end = min(middle + chunk.rows()[middle..].find_or_end('\n') + 1, chunk.size)
    if not (found.split(chunk.text, start, end, known.size)
        and progress.add(found, chunk.text, known)) {
      // The parser knows about quotes, and what to say about a mistake.
      sheet = cells.parse(chunk.rows(), known.map(each => each.column))
      return Encoded { ..encode_sheet(sheet, known, chunk.at), line_count: chunk.line_count() }
    }

    if start == 0 {
      expected_count = progress.row_count * chunk.size / end * 9 / 8
      for edit encoder in progress.encoders { encoder.reserve(expected_count) }
    }

    start = end
  }

  progress.finish()
}

pub fn encode_sheet(sheet: Sheet, known: [Known], seed: Size) -> Encoded {
  var progress = Progress(known, seed)
  if not progress.add(sheet.cells, sheet.text(), known) { panic("a sheet's ints were checked") }
  progress.finish()
}

fn Progress.add(edit self, found: Cells, text: [u8], known: [Known]) -> Bool {
  for i, edit encoder in @encoders {
    @strip.fill(found, text, i)
    if not encoder.add(edit @strip, text, known[i].interner) { return false }
  }

  while @next_sampled < @row_count + found.row_count {
    @sample.rows.push(@next_sampled)
    for i in 0..known.size {
      @sample.cells.push(found.cell(text, @next_sampled - @row_count, i))
    }

    @next_sampled += 1 + @rng.below(2 * sample_spacing - 1)
  }

  @row_count += found.row_count
  true
}

fn Progress.finish(take self) -> Encoded {
  var blocks = Loose(), segments = List<Segment>()
  for encoder in take @encoders {
    if encoder.lacks_ids() {
      segments.push(:lacking_ids(encoder))
    } else {
      survey = encoder.finish(edit blocks.bytes)
      segments.push(:done(blocks.end_block(), survey))
    }
  }

  Encoded { row_count: @row_count, line_count: @row_count, blocks, segments, sample: @sample }
}
