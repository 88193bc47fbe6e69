// What a build tells its user as it goes.
import io
import printf
import ./fields { Value }
import ./relation { Summary }
import ./schema { Definition }
import ./uniqueness { Duplicate }

pub fn published(index: Summary) {
  say("published {index.definition.name}: {index.entry_count.with_noun("entry", "entries")}")
}

pub fn scanning_again(index: Definition) {
  say("scanning again for the rest of {index.name}, to stay within the temporary space")
}

pub fn not_unique(index: Definition, duplicate: Duplicate) {
  earlier = relation.values_of(duplicate.earlier, index)
  later = relation.values_of(duplicate.later, index)
  size = index.declared_key().size
  key = printf.replace_control_chars(later[..size].map(literal).join(", "))
  say(
    "failed {index.name}: rows {literal(earlier[size])} and {literal(later[size])} both have the key ({key})"
  )
}

fn literal(value: Value) -> Text {
  match value {
    :null => "NULL"
    :int(number) => "{number}"
    :text(text) => "'{text.replace("'", "''")}'"
  }
}

// Someone may be waiting on the other end of a pipe, so nothing is left in a buffer.
fn say(line: Str) { io.write_stdout("{line}\n") }
