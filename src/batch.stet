// Builds a batch of indexes, and publishes each as it's finished.
import ./builder { Builder }
import ./database { Editor }
import ./planner { Scan }
import ./progress { Totals }
import ./refusal { Refusal }
import ./relation { Summary }
import ./rows
import ./sorter { Budget }
import ./sql { Request }

// Returns the requests that aren't built yet, so that running a batch again resumes it.
pub fn pending_requests(statements: Str, catalog: [Summary]) -> List<Request> {
  existing = Map.of(catalog, summary => (summary.definition.name, summary.definition))
  tables = existing.values().filter(definition => definition.is_table())
  var pending = List<Request>()
  for request in sql.parse(statements, tables) {
    name = request.definition.name
    if existing.get(name) is some(definition) {
      if definition != request.definition {
        fail Refusal { message: "{name} already exists, with another definition" }
      }
    } else {
      pending.push(request)
    }
  }

  pending
}

// Builds every index but those that fail their uniqueness checks.
pub fn build(editor: Editor, statements: Str, budget: Budget) -> Totals {
  var catalog = editor.database.catalog(), totals = Totals {}
  var waiting = planner.in_build_order(pending_requests(statements, catalog))
  while waiting.size > 0 {
    scan = planner.next_scan(catalog, waiting, budget)
    catalog.append(run_scan(editor, scan, budget, edit totals))
    waiting = scan.waiting
  }

  totals
}

// Returns the indexes that it published.
fn run_scan(editor: Editor, scan: Scan, budget: Budget, edit totals: Totals) -> List<Summary> {
  progress.scanning(scan)
  source = editor.database.reader(scan.source.definition.name)
  shares = planner.divide(budget, scan.targets)
  var builders = List.filled_by(shares.size, i => {
    Builder(editor, source.summary.definition, scan.targets[i].request.definition, shares[i])
  })

  read_into(edit builders, editor, source)
  totals.scan_count += 1

  var published = List<Summary>(), temp_peak = 0
  for i in 0..shares.size {
    index = scan.targets[i].request.definition
    while not builders[0].end_scan(editor) {
      progress.scanning_again(index)
      read_into(edit builders[..1], editor, source)
      totals.scan_count += 1
    }

    temp_peak += builders[0].temp_peak()
    match builders.remove(0).finish(editor) {
      :built(summary) => {
        editor.publish(index.name, :index)
        progress.published(summary)
        totals.built_count += 1
        published.push(summary)
      }
      :not_unique(duplicate) => {
        progress.not_unique(index, duplicate)
        totals.failed_count += 1
      }
    }
  }

  totals.temp_peak = max(totals.temp_peak, temp_peak)
  published
}

fn read_into(edit builders: [Builder], editor: Editor, source: relation.Reader) {
  for fence in source.fences() {
    block = rows.split(source.block(fence), source.summary.definition)
    for edit builder in builders { builder.absorb(editor, block) }
  }
}
