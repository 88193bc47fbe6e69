// What a build tells its user as it goes.
import io
import ./relation { Summary }

pub fn published(index: Summary) {
  say("published {index.definition.name}: {index.entry_count.with_noun("entry", "entries")}")
}

// Someone may be waiting on the other end of a pipe, so nothing is left in a buffer.
fn say(line: Str) { io.write_stdout("{line}\n") }
