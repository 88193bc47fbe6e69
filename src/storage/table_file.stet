// A table that's stored by columns, so that a scan reads only the columns that it needs.
//
// The rows are in stripes, each with a block for each column's segment. A few more stripes repeat a
// random sample of the rows, and each column of text has a dictionary.
import bytes { Bytes }
import ../encoding/entries { Entries }
import ../encoding/fields
import ../encoding/packing
import ../encoding/texts { Dictionary }
import ./blocks { Extent }
import ./columns { Decoder }
import ./relation { Reader, Summary }

pub data Stripe {
  rows_before: Size,
  count: Size,
  segments: List<Extent>,  // one for each column but the row's number
}

pub data Sample { stripe: Stripe, rows_before: List<Size> }

// A column's texts in order, and then the position there of each id.
pub data Vocabulary { texts: Extent, ranks: Extent }

pub data Directory {
  stripes: List<Stripe> = [],
  samples: List<Sample> = [],
  vocabularies: List<Vocabulary?> = [],  // one for each column but the row's number
}

Directory is Bytes { is_saved = true }

fn Directory.vocabulary(self, column: Size) -> Vocabulary? { try @vocabularies.get(column - 1) }

pub fn Directory.encode(self) -> List<u8> { bytes.encode(self) }

pub fn directory_of(reader: Reader) -> Directory {
  bytes.try_decode<Directory>(reader.directory()) else fail reader.damaged()
}

// Where each of the file's blocks is.
pub fn Directory.extents(self) -> List<Extent> {
  vocabularies = @vocabularies.filter_map(each => each)
  @stripes.flat_map(stripe => stripe.segments)
    + @samples.flat_map(sample => sample.stripe.segments)
    + vocabularies.flat_map(vocabulary => [vocabulary.texts, vocabulary.ranks])
}

// A table that's open for reading some of its columns.
pub type Table {
  reader: Reader,
  pub readonly directory: Directory,
  pub readonly decoders: List<Decoder?>,  // one for each column, or none if it isn't being read
}

// Reading only the codes of a ranked column doesn't take its dictionary, which may be large. So
// that is left empty, unless the column is among those that will be `decoded`.
pub fn open(take reader: Reader, wanted: [Size], decoded: [Size]) -> Table {
  directory = directory_of(reader)
  var table = Table { reader, directory, decoders: [] }
  for column in 0..table.summary().codings.size {
    decoder = if wanted.has(column) {
      some(table.decoder(column, decoded.has(column)))
    } else {
      none
    }

    table.decoders.push(decoder)
  }

  table
}

fn Table.decoder(self, column: Size, is_decoded: Bool) -> Decoder {
  var decoder = Decoder { coding: @summary().codings[column] }, at: Size = 0
  vocabulary = @directory.vocabulary(column) else return decoder
  if is_decoded or decoder.coding is not :ranked(_) {
    decoder.dictionary = Dictionary(texts.read(@stored_dictionary(column), 0))
  }

  count = if decoder.coding is :ranked(ranking) {
    ranking.count
  } else {
    decoder.dictionary.count()
  }

  decoder.ranks =
    packing.read(@reader.block(vocabulary.ranks), edit at, count).map(rank => u32(rank))
  decoder
}

// Returns the bytes that `texts.read` makes a column's sorted texts from.
pub fn Table.stored_dictionary(self, column: Size) -> List<u8> {
  @reader.block((@directory.vocabulary(column) else panic("the column holds text")).texts)
}

pub fn Table.summary(self) -> read Summary { @reader.summary }

// The size of a stripe's segments in the columns that are being read. No row there is much longer.
pub fn Table.stored_size(self, stripe: Stripe) -> Size {
  var size = 0
  for i, segment in stripe.segments {
    if @decoders[i + 1] is not none { size += segment.size }
  }

  size
}

// Returns a plane for each lane of the columns that are being read. The first is for the rows'
// numbers, whose codes are the numbers of rows before them.
pub fn Table.lanes(self, stripe: Stripe, take rows_before: List<u64>) -> Entries {
  var found = Entries { planes: [rows_before] }
  for i, segment in stripe.segments {
    decoder = @decoders[i + 1] else continue
    found.planes.append(decoder.lanes(@reader.block(segment), stripe.count))
  }

  found
}

// Returns a stripe's rows as the records of a plain table, with nulls in the columns that aren't
// being read.
pub fn Table.records(self, stripe: Stripe) -> List<u8> {
  found = List.filled_by(stripe.segments.size, i => {
    decoder = try @decoders[i + 1]
    some(decoder.fields(@reader.block(stripe.segments[i]), stripe.count))
  })

  var records = List<u8>(), entry = List<u8>()
  for row in 0..stripe.count {
    entry.clear()
    fields.put_int(edit entry, stripe.rows_before + row + 1)
    for column in found {
      if column is some(known) {
        entry.extend(known.field(row))
      } else {
        fields.put_null(edit entry)
      }
    }

    blocks.put_record(edit records, entry)
  }

  records
}
