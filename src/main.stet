// The command line.
import cli
import io
import settings
import system
import unicode
import ./batch
import ./csv_rows
import ./loading/csv_input
import ./loading/loading
import ./plain/builder
import ./planning/budget { Budget }
import ./printing
import ./progress
import ./publisher
import ./refusal { Refusal }
import ./schema
import ./statements/dump
import ./statements/pending
import ./storage/blocks { Damaged }
import ./storage/database
import ./storage/index_file
import ./storage/lookup
import ./storage/relation
import ./verify

// A draft is finished only by the code that builds it, and leaves the scratch folder only by being
// published. Only the publisher says that one was.
claim never uses database.Editor.finish_draft except [
  builder.Builder.finish,
  index_file.Writer.finish,
  loading.load,
]

claim never uses io.Folder.rename except [database.Editor.publish]
claim never uses database.Editor.publish except [publisher.handle_all, loading.load]
claim never uses progress.published except [publisher.handle]

// No entry of a plain index goes around its uniqueness check.
claim never uses relation.Writer.add except [builder.add_checked]

// Keeps tables in a folder, and builds many indexes on them together.
data Options {
  folder: cli.File,  // the database's folder
  command: Command,
}

type Command =
  | load(table: Text, file: cli.FileOrDash, Load)  // make a table from CSV with a header row
  | plan(file: cli.FileOrDash, Build)              // print how a build would go, and change nothing
  | build(file: cli.FileOrDash, Build)             // build the indexes in a file of SQL
  | list                                           // print the tables and the finished indexes
  | verify                                         // read every file, and say which are damaged
  | drop(name: Text)                               // remove an index, or a table that has none
  | read(name: Text, Read)                         // print a table or an index as CSV

data Load {
  int: List<Text>,  // the columns that hold integers, with commas between them
}

data Build {
  memory: Text = "256M",  // how much memory to sort in, which is at least 1M
  temp_limit: Text?,      // the most disk space for temporary files
  direct: Bool,           // build each index alone from its table, for comparison
  dump: Bool,             // FILE is a plain-text PostgreSQL dump
  first: List<Text>,      // the most useful indexes, in order, with commas between them
}

data Read {
  key: cli.AnyText?,  // print only the entries whose key begins with this row of CSV
}

Options is cli.Cli { folder as "DB", command as "COMMAND" }
Load is cli.Cli { int as "--int COLUMNS" }

Build is cli.Cli {
  memory as "--memory SIZE", temp_limit as "--temp-limit SIZE", first as "--first NAMES"
}

Read is cli.Cli { key as "--key VALUES" }

const not_all_built: u8 = 1
const refused: u8 = 2
const storage_failed: u8 = 3

// With less, the bookkeeping for so many tiny runs takes far more memory than was saved.
const min_memory = 1 << 20

fn load(folder: Path, table: Str, file: Path?, options: Load) {
  name = schema.parse_name(table)
  int_names = options.int.flat_map(list => list.split(',').map(word => schema.parse_name(word)))
  var input: csv_input.Input? = csv_input.open(file)
  io.make_folders(folder)
  summary = database.change(folder, editor => {
    loading.load(editor, name, input.take() else panic("it's loaded once"), int_names)
  })

  Console.print("loaded {name}: {summary.entry_count.with_noun("row", "rows")}")
}

fn plan(folder: Path, file: Path?, is_dump: Bool, build_settings: batch.Settings) -> u8 {
  conclude(batch.plan(database.open(folder), read_input(file, is_dump), build_settings))
}

fn build(folder: Path, file: Path?, is_dump: Bool, build_settings: batch.Settings) -> u8 {
  input = read_input(file, is_dump)
  conclude(database.change(folder, editor => batch.build(editor, input, build_settings)))
}

// Says how many of a batch's indexes were left out, if any were.
fn conclude(totals: progress.Totals) -> u8 {
  var problems = List<Text>()
  if totals.skipped_count > 0 {
    problems.push("{totals.skipped_count.with_noun("index was", "indexes were")} skipped")
  }

  if totals.duplicate_count > 0 {
    problems.push("{totals.duplicate_count.with_noun("index", "indexes")} had a duplicate key")
  }

  if totals.null_count > 0 {
    problems.push("{totals.null_count.with_noun("primary key", "primary keys")} had a null")
  }

  if problems.is_empty() { 0 } else { report(not_all_built, problems.join(", and ")) }
}

fn Build.settings(self, memory_floor: Size) -> batch.Settings {
  memory = parse_size("--memory", @memory, example: "1M")
  if memory < memory_floor { fail Refusal { message: "--memory has to be at least 1M" } }
  budget = Budget {
    memory,
    temp: if @temp_limit is some(limit) {
      parse_size("--temp-limit", limit, example: "500K")
    } else {
      system.no_limit
    },
  }

  first = @first.flat_map(list => list.split(',').map(name => name.lower_ascii()))
  batch.Settings { budget, direct: @direct, first }
}

// A unit is required, since someone who writes 256 means megabytes, and would wait for days.
fn parse_size(option: Str, text: Str, example: Str) -> Size {
  refusal = Refusal { message: "{option} takes a size with a unit, such as {example}, 64M or 2G" }
  if text != "0" and text.to_float() is not none { fail refusal }
  bytes = settings.SizeBase.binary.parse_size(text) else fail refusal
  Size.of(bytes) else fail refusal
}

fn read_input(file: Path?, is_dump: Bool) -> pending.Input {
  reader = io.reader_or_stdin(file)
  if is_dump { return :dump(dump.read(reader)) }
  text = reader.read_all().into_text() else fail Refusal { message: "the statements aren't UTF-8" }
  :statements(text.trim_prefix("\u{feff}"))
}

fn list(folder: Path) {
  var lines: List<List<Text>> = [["name", "kind", "entries"]]
  for summary in database.open(folder).catalog() {
    definition = summary.definition
    kind: Text = if definition.is_table() { "table" } else { "index on {definition.table}" }
    lines.push([definition.name, kind, summary.entry_count.with_commas()])
  }

  io.write_stdout(unicode.format_table(lines, [:left, :left, :right]))
}

fn verify_all(folder: Path) -> u8 {
  damaged_count = verify.run(database.open(folder))
  if damaged_count == 0 { return 0 }
  report(storage_failed, "{damaged_count.with_noun("file is", "files are")} damaged")
}

fn drop(folder: Path, name: Str) {
  database.change(folder, editor => editor.drop(schema.parse_name(name)))
}

fn read(folder: Path, name: Str, options: Read) {
  reader = database.open(folder).reader(schema.parse_name(name))
  definition = reader.summary.definition
  prefix = if options.key is some(key) { csv_rows.key_prefix(key.text(), definition) } else { [] }
  printing.print(lookup.open(reader), prefix)
}

fn run(options: Options, memory_floor: Size) -> u8 {
  folder = options.folder.path()
  match options.command {
    :load(table, file, load_options) => load(folder, table, file.path(), load_options)
    :plan(file, given) => return plan(folder, file.path(), given.dump, given.settings(memory_floor))
    :build(file, given) =>
      return build(folder, file.path(), given.dump, given.settings(memory_floor))
    :list => list(folder)
    :verify => return verify_all(folder)
    :drop(name) => drop(folder, name)
    :read(name, read_options) => read(folder, name, read_options)
  }

  0
}

fn report(exit_code: u8, message: Str) -> u8 {
  io.report(exit_code, "reindex: {system.unquoted_line(message)}")
}

fn main() -> u8 {
  // Nothing is built or planned with less than 1M to sort in.
  claim before batch.build(_, _, given) { given.budget.memory >= 1 << 20 }
  claim before batch.plan(_, _, given) { given.budget.memory >= 1 << 20 }

  main_with_floor(min_memory)
}

// Tests lower the floor, so that a few rows are enough to reach spills, merges and further scans.
pub fn main_with_floor(memory_floor: Size) -> u8 {
  options = cli.read<Options>("reindex") catch e { return cli.report(e) }
  run(options, memory_floor) catch failure {
    match failure {
      Refusal(refusal) => report(refused, refusal.message)
      Damaged(damaged) => report(storage_failed, "{damaged.file} is damaged")
      io.Error(error) => report(storage_failed, error.unquoted())
    }
  }
}
