// Says which of a database's files are damaged. Like any reader, it takes no lock.
import io
import printf
import ./storage/damage
import ./storage/database { Database, Role }
import ./storage/relation { Reader, Summary }

type Verdict = ok | damaged

// Prints a line for each table and each index, and returns how many are damaged.
pub fn run(database: Database) -> Size {
  claim never uses files except [files.read]

  var sound_tables = List<Summary>(), damaged_count = 0
  for role in Role.all {
    for name in database.names(role) {
      verdict = {
        reader = database.find(name, role) else continue
        check(database, name, role, reader, sound_tables)
        if role is :table { sound_tables.push(reader.summary) }
        Verdict.ok
      } catch failure {
        if failure is io.Error(error) { io.print_error("reindex: {error.unquoted()}") }
        :damaged
      }

      if verdict is :damaged { damaged_count += 1 }
      io.write_stdout("{verdict.name} {printf.replace_control_chars(name)}\n")
    }
  }

  damaged_count
}

fn check(database: Database, name: Str, role: Role, reader: Reader, sound_tables: [Summary]) {
  claim if succeeds { damage.check returned _ }

  definition = reader.summary.definition
  if definition.name != name or definition.is_table() != (role is :table) { fail reader.damaged() }
  damage.check(reader)

  // An index whose table is damaged or missing is judged by its own file.
  table = sound_tables.first_where(each => each.definition.name == definition.table) else return
  if reader.summary.was_built_on(table) { return }

  // The table that was read may since have been dropped, and another loaded for this index.
  if database.find(definition.table, :table)?.summary == table { fail reader.damaged() }
}
