// Prints a table or an index as CSV.
import cores
import io
import ./csv_rows
import ./encoding/fields { Value }
import ./schema { Definition }
import ./storage/blocks { Damaged }
import ./storage/lookup { Lookup }
import ./storage/relation

type Lines = ready(Text) | damaged(Damaged)

// Prints the entries whose keys begin with a prefix, as far as any damage.
pub fn print(source: Lookup, prefix: [u8]) {
  definition = source.definition
  header = definition.parts().map(part => Value.text(definition.name_of(part)))
  positions = source.blocks_with(prefix)
  io.with_stdout(add => {
    add(csv_rows.line_of(header))
    for batch in source.batches(positions) {
      // A block that's alone may be far too large to hold as text.
      if batch is [position] {
        source.each_entry(position, prefix, entry => add(line_of(entry, definition)))
        continue
      }

      for lines in cores.map(batch, position => lines_in(source, position, prefix)) {
        match lines {
          :ready(text) => add(text)
          :damaged(damage) => fail damage
        }
      }
    }
  })
}

fn lines_in(source: Lookup, position: Size, prefix: [u8]) -> Lines {
  var text = ""
  source.each_entry(
    position,
    prefix,
    entry => text.add(line_of(entry, source.definition)),
  ) catch Damaged(damage) {
    return :damaged(damage)
  }

  :ready(text)
}

fn line_of(entry: [u8], definition: Definition) -> Text {
  csv_rows.line_of(relation.values_of(entry, definition))
}
