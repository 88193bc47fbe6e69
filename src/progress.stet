// What a build tells its user as it goes.
import io
import printf
import ./encoding/fields { Value }
import ./planning/planner { Scan, Target }
import ./schema { Definition }
import ./statements/pending { Skipped }
import ./storage/relation { Summary }
import ./uniqueness { Duplicate, Violation }

pub data Totals {
  built_count: Size = 0,
  duplicate_count: Size = 0,  // the indexes that failed on a duplicate
  null_count: Size = 0,       // and on a null
  skipped_count: Size = 0,
  scan_count: Size = 0,
  temp_peak: Size = 0,  // as if the indexes of a scan all had their peaks at once
}

pub fn Totals.settled_count(self) -> Int { @built_count + @duplicate_count + @null_count }

pub fn skipped(index: Skipped) {
  line = "skipped {printf.replace_control_chars(index.name)}, at line {index.line}"
  say(line)
  io.print_error("reindex: {line}: {printf.replace_control_chars(index.reason)}")
}

pub fn scanning(scan: Scan) {
  source = scan.source.definition
  say("scan {if source.is_table() { "table" } else { "index" }} {source.name}")
  for target in scan.targets {
    say("  for {target.request.definition.name}: {method(target)}")
  }
}

fn method(target: Target) -> Text {
  if not target.needs_sorting() { return "already in order" }
  if target.presorted == 0 { return "full sort" }
  index = target.request.definition
  names = index.key[..target.presorted].map(part => index.name_of(part))
  "sort within each ({names.join(", ")})"
}

pub fn published(index: Summary) {
  say("published {index.definition.name}: {index.entry_count.with_noun("entry", "entries")}")
}

pub fn may_scan_again(index: Definition) {
  say("  {index.name} may take several scans, to stay within the temporary space")
}

// Why an index takes another scan.
pub table Reason | words: Str {
  limit          | "to stay within the temporary space"
  speed          | "which is quicker than spilling it"
}

pub fn scanning_again(index: Definition, reason: Reason) {
  say("scanning again for the rest of {index.name}, {reason.words}")
}

pub fn failed(index: Definition, violation: Violation) {
  match violation {
    :duplicate(duplicate) => not_unique(index, duplicate)
    :null(row) => say("failed {index.name}: row {row} has a null in its key")
  }
}

fn not_unique(index: Definition, duplicate: Duplicate) {
  earlier = relation.values_of(duplicate.earlier, index)
  later = relation.values_of(duplicate.later, index)
  size = index.declared_key().size
  key = printf.replace_control_chars(later[..size].map(literal).join(", "))
  say(
    "failed {index.name}: rows {literal(earlier[size])} and {literal(later[size])} both have the key ({key})"
  )
}

pub fn total(verb: Str, totals: Totals) {
  if totals.settled_count() == 0 { return say("nothing is left to build") }
  indexes = totals.built_count.with_noun("index", "indexes")
  scans = totals.scan_count.with_noun("scan", "scans")
  say("{verb} {indexes} in {scans}, with {temp_space(totals.temp_peak)}")
}

fn temp_space(bytes: Int) -> Text {
  if bytes == 0 { return "no temporary space" }
  "up to {printf.format_size(bytes, :binary)} of temporary space"
}

fn literal(value: Value) -> Text {
  match value {
    :null => "NULL"
    :int(number) => "{number}"
    :text(text) => "'{text.replace("'", "''")}'"
  }
}

// Someone may be waiting on the other end of a pipe, so nothing is left in a buffer.
fn say(line: Str) { io.write_stdout("{line}\n") }
