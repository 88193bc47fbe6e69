// A database is a folder, with a file for each table and each index.
//
// A file is written in a scratch folder, and published by one rename when it's complete. So readers
// need no lock, and whatever a kill leaves behind is in the scratch folder. The next change removes
// it all, but for the drafts of indexes that were written to the end, which are kept for a build.
import file_details
import io
import ../refusal { Refusal }
import ../schema { Definition }
import ./blocks { Damaged, Extent, Loose }
import ./damage
import ./relation { Ending, Summary }

const scratch_name = "reindex.scratch"
const draft_extension = ".draft"

// A case's name is also the extension of its files. Tables and indexes share one set of names.
pub type Role = table | index

fn file_name(name: Str, role: Role) -> Text { "{name}.{role.name}" }

pub type Database { folder: io.Folder }

pub fn open(path: Path) -> Database { Database { folder: io.Folder.open_to_read(path) } }

pub fn Database.role_of(self, name: Str) -> Role? {
  for role in Role.all {
    if @folder.exists(file_name(name, role)) { return role }
  }

  none
}

// Opens a file to be printed. It fails for a table that's a mix of two, and for an index that
// belongs to another table than the one that's here.
pub fn Database.reader(self, name: Str) -> relation.Reader {
  reader = @open_file(name)
  damage.check_unmixed(reader)
  index = reader.summary
  if not index.definition.is_table() {
    // An index can be read without its table, which may be missing or damaged.
    table = some(@open_file(index.definition.table)) catch Refusal(_) | Damaged(_) { none }
    if table is some(found) { check_built_on(index, found.summary) }
  }

  reader
}

fn check_built_on(index: Summary, table: Summary) {
  if index.was_built_on(table) { return }
  file = file_name(index.definition.table, :table)
  fail Refusal {
    message: "{file} isn't the table that {index.definition.name} was built on, so one of them "
      + "was replaced",
  }
}

fn Database.open_file(self, name: Str) -> relation.Reader {
  role = @role_of(name) else fail no_such_name(name)
  @find(name, role) else fail no_such_name(name)
}

fn no_such_name(name: Str) -> Refusal {
  Refusal { message: "there's no table or index called {name}" }
}

// Returns the summaries of the tables and then of the indexes, each in order of name.
pub fn Database.catalog(self) -> List<Summary> {
  (tables, indexes) = (@summaries(:table), @summaries(:index))
  for index in indexes {
    table = tables.first_where(each => each.definition.name == index.definition.table) else continue
    check_built_on(index, table)
  }

  tables + indexes
}

// Returns the names that the files of a role have, in order.
pub fn Database.names(self, role: Role) -> List<Text> {
  @folder.list_names().filter_map(file => file.strip_suffix(".{role.name}").map(name => "{name}"))
}

// A reader holds no lock, so a file may be dropped after it was listed. Then this returns none.
pub fn Database.find(self, name: Str, role: Role) -> relation.Reader? {
  file = @folder.open(file_name(name, role)) catch io.Error { reason: :missing, .. } { return none }
  relation.Reader(file)
}

fn Database.summaries(self, role: Role) -> List<Summary> {
  var summaries = List<Summary>()
  for name in @names(role) {
    reader = @find(name, role) else continue
    summary = reader.summary
    if name != summary.definition.name {
      fail Refusal {
        message: "{file_name(name, role)} holds {summary.definition.name}, so it was renamed or "
          + "copied",
      }
    }

    summaries.push(summary)
  }

  summaries
}

pub fn Database.check_has_no_index(self, table: Str) {
  if @summaries(:index).first_where(index => index.definition.table == table) is some(index) {
    fail Refusal { message: "{table} still has the index {index.definition.name}" }
  }
}

// Opens a draft, which fails unless it has been written to its end.
fn Database.open_draft(self, name: Str) -> relation.Reader {
  relation.Reader(@folder.open("{scratch_name}/{draft_name(name)}"))
}

// Returns the draft that an earlier build left of this very index, going only by its ending. Here
// and below, one that can't be read is as good as damaged, since the index can be built afresh.
pub fn Database.find_kept(self, index: Definition, table: Summary) -> relation.Reader? {
  reader = @open_draft(index.name) catch _ { return none }
  if reader.summary.definition != index or not reader.summary.was_built_on(table) { return none }

  // A table that has no fingerprint might be another with the same columns.
  if not table.has_fingerprint() and (@is_older_than_table(index) catch _ { true }) { return none }
  reader
}

// This goes by the time that a file last changed in any way, which a copy or a rename can't keep.
fn Database.is_older_than_table(self, index: Definition) -> Bool {
  draft = file_details.metadata_of(@folder.open("{scratch_name}/{draft_name(index.name)}"))
  table = file_details.metadata_of(@folder.open(file_name(index.table, :table)))
  draft.changed < table.changed
}

// Returns that draft as finished, if all of it is sound.
pub fn Database.check_kept(self, index: Definition, table: Summary) -> Finished? {
  claim if result is some(kept) {
    kept.summary.definition == index
      and kept.summary.was_built_on(table)
      and any damage.check(checked) returned _ { checked.summary == kept.summary }
  }

  reader = try @find_kept(index, table)
  damage.check(reader) catch _ { return none }
  Finished { summary: reader.summary }
}

// Removes all but the finished drafts of indexes, and the folder too if there are none.
fn Database.tidy_scratch(self) {
  entries = @folder.list(scratch_name) catch io.Error {
    reason: :missing | :not_folder | :link,
    ..,
  } {
    return @folder.remove(scratch_name, durable: false)
  }

  for entry in entries {
    if entry.stat.kind is :file and @may_be_finished(entry.name) { continue }
    @folder.remove_tree("{scratch_name}/{entry.name}", durable: false)
  }

  _ = @folder.remove_folder_if_empty(scratch_name, durable: false)
}

// A draft that can't be read just now is left for a build to judge.
fn Database.may_be_finished(self, file: Str) -> Bool {
  name = file.strip_suffix(draft_extension) else return false
  reader = @open_draft(name) catch failure { return failure is io.Error(_) }
  not reader.summary.definition.is_table()
}

// What a build's scans open their files by. Getting it checks that none of the build's tables is a
// mix of two, so no scan can come before that, and none has to repeat it.
pub type Sources { database: read Database }

pub fn Database.sources_for(self, indexes: [Definition], catalog: [Summary]) -> Sources {
  sources = Sources { database: self }
  used_tables = Set.of(indexes.map(index => index.table))
  for table in catalog {
    if used_tables.has(table.definition.name) { damage.check_unmixed(sources.reader(table)) }
  }

  sources
}

// Opens the very table or finished index that a build was planned with. The lock doesn't keep
// anyone from replacing its file by hand.
pub fn Sources.reader(self, expected: Summary) -> relation.Reader {
  claim if succeeds { result.summary == expected }

  name = expected.definition.name

  // An index may still be waiting to be published. But a kept draft can share a name that's taken.
  reader = if @database.role_of(name) is none {
    @database.open_draft(name) catch io.Error { reason: :missing, .. } { @database.open_file(name) }
  } else {
    @database.open_file(name)
  }

  if reader.summary != expected { fail reader.changed() }
  reader
}

// The right to change a database, which one process has at a time.
pub type Editor { pub readonly database: read Database, pub readonly scratch: io.Folder }

// Waits for any other change to end, and then makes this one.
pub fn change<T: Owned, E>(path: Path, make: fn(Editor) -> T fails E | io.Error) -> T {
  database = Database { folder: io.Folder.open_to_edit(path) }
  _lock = database.folder.lock()
  database.tidy_scratch()
  database.folder.make_folders(scratch_name, durable: false)

  // A run that was killed just after a rename may have left a file whose name isn't durable yet.
  database.folder.sync()

  scratch = database.folder.subfolder(scratch_name)
  editor = Editor { database, scratch }
  outcome = make(editor) catch failure {
    // The first failure is the one to report, and the next change tries this again.
    database.tidy_scratch() catch _ {}
    fail failure
  }

  database.tidy_scratch()
  outcome
}

// A table's draft gets a folder of its own, since a kept index may have its name.
pub fn Editor.for_table(self) -> Editor {
  @scratch.make_folders("table", durable: false)
  Editor { database: @database, scratch: @scratch.subfolder("table") }
}

// Removes an index, or a table that has none. It doesn't read the file, which may be damaged.
pub fn Editor.drop(self, name: Str) {
  role = @database.role_of(name) else fail no_such_name(name)
  if role is :table { @database.check_has_no_index(name) }
  @database.folder.remove(file_name(name, role))
}

// Adds to the file that `publish` will give this name, and creates it if it's new.
pub fn Editor.append_to_draft(self, name: Str, bytes: [u8]) {
  file = @scratch.open_to_write(draft_name(name), durable: false)
  file.add(bytes)
  file.close()
}

// A draft that's written in blocks.
pub type Draft {
  pub readonly name: Text,
  pub readonly size: Size = 0,
  pub readonly fingerprint: u64 = 0,
}

pub fn Draft.new(name: Str) -> Draft { Draft { name } }

// Returns where each block went.
pub fn Draft.add(edit self, editor: Editor, take loose: Loose) -> List<Extent> {
  extents = loose.seal(@size)
  for extent in extents {
    @fingerprint =
      blocks.extend_fingerprint(@fingerprint, extent.checksum else panic("it was just sealed"))
  }

  if loose.bytes.size > 0 { editor.append_to_draft(@name, loose.bytes) }
  @size += loose.bytes.size
  extents
}

pub fn Draft.read(self, editor: Editor, extent: Extent) -> List<u8> {
  blocks.read(editor.scratch.open(draft_name(@name)), extent)
}

pub fn Draft.finish(self, editor: Editor, directory: [u8], summary: Summary) -> Finished {
  editor.finish_draft(relation.ending(@size, directory, summary))
}

// A draft that has been written to its end. Nothing else can be published, and only `finish_draft`
// and `check_kept` make one, so this is still known after it has been passed to another task.
pub type Finished { pub readonly summary: Summary }

pub fn Editor.finish_draft(self, ending: Ending) -> Finished {
  claim if succeeds {
    result.summary == ending.summary
      and Editor.append_to_draft(
        name: ending.summary.definition.name,
        bytes: ending.bytes,
      ) returned _
  }

  @append_to_draft(ending.summary.definition.name, ending.bytes)
  Finished { summary: ending.summary }
}

// Makes what a draft has so far durable, unless it has been discarded.
pub fn Editor.sync_draft(self, name: Str) {
  file = @scratch.open(draft_name(name)) catch io.Error { reason: :missing, .. } { return }
  file.sync() catch failure { fail @distrust_draft(name, failure) }
}

// Bytes that a sync failed to save still read back, and no later sync saves them. So a draft whose
// sync may have failed mustn't be kept, as it would pass its check.
fn Editor.distrust_draft(self, name: Str, take failure: io.Error) -> io.Error {
  @discard_draft(name) catch _ {}  // The first failure is the one to report.
  failure
}

// Makes a finished draft visible, and durable.
pub fn Editor.publish(self, finished: Finished) {
  claim before io.Folder.rename(_, from) { from == draft_name(finished.summary.definition.name) }
  claim if succeeds { io.Folder.rename(durable: true) returned _ }

  definition = finished.summary.definition
  role: Role = if definition.is_table() { :table } else { :index }
  @scratch.rename(
    draft_name(definition.name),
    file_name(definition.name, role),
    into: @database.folder,
  ) catch failure {
    fail @distrust_draft(definition.name, failure)
  }
}

pub fn Editor.discard_draft(self, name: Str) { @scratch.remove(draft_name(name), durable: false) }

pub fn Editor.discard_all_drafts(self) {
  for file in @scratch.list_names() { @scratch.remove(file, durable: false) }
}

fn draft_name(name: Str) -> Text { "{name}{draft_extension}" }
