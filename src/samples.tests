// A table, and a short way to define indexes on it, for the tests of several modules.
import ./schema { Column, Definition }
import ./statements/sql
import ./storage/relation { Summary }

// The table t has the ints a, b and c, and the text s.
pub fn table_t() -> Definition {
  ints = ["a", "b", "c"].map(name => Column { name, kind: :int })
  schema.table_definition("t", ints + [Column { name: "s", kind: :text }])
}

// Takes the part of a statement that follows the table's name.
pub fn index_on_t(clauses: Str) -> Definition {
  requests = sql.parse("CREATE INDEX i ON t {clauses}", [table_t()]) catch e {
    panic("{e.message}")
  }

  requests[0].definition
}

// The table t with a million rows. Its text is much wider than its ints.
pub fn large_t() -> Summary {
  column_bytes: List<Size> = [4_000_000, 3_000_000, 3_000_000, 3_000_000, 100_000_000]
  Summary {
    definition: table_t(),
    entry_count: 1_000_000,
    entry_bytes: column_bytes.sum(),
    column_bytes,
  }
}
