// Builds a batch of indexes, and publishes each as it's finished.
import ./builder { Builder }
import ./database { Editor }
import ./progress
import ./refusal { Refusal }
import ./relation { Summary }
import ./rows
import ./sorter { Budget }
import ./sql { Request }

// Returns the requests that aren't built yet, so that running a batch again resumes it.
pub fn pending_requests(statements: Str, catalog: [Summary]) -> List<Request> {
  existing = Map.of(catalog, summary => (summary.definition.name, summary.definition))
  tables = existing.values().filter(definition => definition.is_table())
  var pending = List<Request>()
  for request in sql.parse(statements, tables) {
    name = request.definition.name
    if existing.get(name) is some(definition) {
      if definition != request.definition {
        fail Refusal { message: "{name} already exists, with another definition" }
      }
    } else {
      pending.push(request)
    }
  }

  pending
}

// Returns the number of indexes that failed their uniqueness checks. The others are all built.
pub fn build(editor: Editor, statements: Str, budget: Budget) -> Size {
  var failed_count = 0
  pending = pending_requests(statements, editor.database.catalog())
  for request in pending.sorted_by(request => -request.priority) {
    source = editor.database.reader(request.definition.table)
    var builder = Builder(editor, source.summary.definition, request.definition, budget)
    loop {
      for fence in source.fences() {
        builder.absorb(editor, rows.split(source.block(fence), source.summary.definition))
      }

      if builder.end_scan(editor) { break }
      progress.scanning_again(request.definition)
    }

    match builder.finish(editor) {
      :built(summary) => {
        editor.publish(request.definition.name, :index)
        progress.published(summary)
      }
      :not_unique(duplicate) => {
        progress.not_unique(request.definition, duplicate)
        failed_count += 1
      }
    }
  }

  failed_count
}
