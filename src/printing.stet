// Prints a table or an index as CSV.
import cores
import io
import ./blocks { Damaged }
import ./csv_rows
import ./fields { Value }
import ./records { Records }
import ./relation

type Lines = ready(Text) | damaged(Damaged)

// Prints the entries whose keys begin with a prefix, as far as any damage.
pub fn print(source: Records, prefix: [u8]) {
  definition = source.definition
  header = definition.parts().map(part => Value.text(definition.name_of(part)))
  positions = source.blocks_with(prefix)
  io.with_stdout(add => {
    add(csv_rows.line_of(header))
    for batch in positions.chunks(source.batch_size()) {
      for lines in cores.map(batch, position => lines_in(source, position, prefix)) {
        match lines {
          :ready(text) => add(text)
          :damaged(damage) => fail damage
        }
      }
    }
  })
}

fn lines_in(source: Records, position: Size, prefix: [u8]) -> Lines {
  var text = ""
  source.each_entry(position, prefix, entry => {
    text.add(csv_rows.line_of(relation.values_of(entry, source.definition)))
  }) catch Damaged(damage) {
    return :damaged(damage)
  }

  :ready(text)
}
