// Databases that were written in the older formats, which storage/formats.stet lists.
import server/scenarios { write_file }

const files = embed "../test/old_databases/"

// Each is named for its format. The first four hold `commands.orders`.
pub type OldDatabase =
  | first         // with the index `wide`
  | first_backup  // only the table, with another customer in its last row
  | second        // with `listed`, whose list isn't in order
  | third         // with `partial`
  | fourth        // with `coded` and `plain`
  | fifth         // the twins that mixing.tests makes, with the same two indexes on `t`
  | fifth_backup

pub fn OldDatabase.copy_to(self, folder: Str) {
  for (path, contents) in files {
    if path.strip_prefix("{@name}/") is some(file) { write_file("{folder}/{file}", contents) }
  }
}
