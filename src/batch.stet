// Builds a batch of indexes, and publishes each as it's finished.
import io
import ./blocks { Damaged }
import ./builder { Builder }
import ./coded_scan
import ./database { Database, Editor }
import ./estimates
import ./planner { Scan }
import ./progress { Totals }
import ./records
import ./refusal { Refusal }
import ./relation { Summary }
import ./schema { Definition }
import ./sorter { Budget }
import ./source
import ./sql { Request }
import ./uniqueness { Outcome }

pub data Settings {
  budget: Budget,
  direct: Bool,  // Build each index alone from its table.
}

// Returns the requests that aren't built yet, so that running a batch again resumes it.
fn pending_requests(statements: Str, catalog: [Summary]) -> List<Request> {
  existing = Map.of(catalog, summary => (summary.definition.name, summary.definition))
  tables = existing.values().filter(definition => definition.is_table())
  var pending = List<Request>()
  for request in sql.parse(statements, tables) {
    name = request.definition.name
    if existing.get(name) is some(definition) {
      if definition != request.definition {
        fail Refusal { message: "{name} already exists, with another definition" }
      }
    } else {
      pending.push(request)
    }
  }

  pending
}

// Passes each scan of the schedule to `run`, which adds the indexes that it makes to the catalog.
fn each_scan<E>(
  database: Database,
  statements: Str,
  settings: Settings,
  run: fn(Scan, edit List<Summary>) fails E | Refusal | Damaged | io.Error,
) {
  var catalog = database.catalog()
  var waiting = planner.in_build_order(pending_requests(statements, catalog))
  while waiting.size > 0 {
    scan = if settings.direct {
      planner.direct_scan(catalog, waiting, settings.budget)
    } else {
      planner.next_scan(catalog, waiting, settings.budget)
    }

    run(scan, edit catalog)
    waiting = scan.waiting
  }
}

// Prints the schedule that a build would follow if every guess at a size were right.
pub fn plan(database: Database, statements: Str, settings: Settings) {
  var totals = Totals {}
  each_scan(database, statements, settings, (scan, edit catalog) => {
    progress.scanning(scan)
    shares = planner.divide(settings.budget, scan.targets)
    for i, target in scan.targets {
      index = target.request.definition
      if target.temp_need(settings.budget, shares.size) > shares[i].temp {
        progress.may_scan_again(index)
      }

      catalog.push(estimates.forecast(planner.table_of(catalog, index), index))
    }

    totals.scan_count += 1
    totals.built_count += scan.targets.size
    totals.temp_peak = max(totals.temp_peak, shares.sum(share => share.temp))
  })

  progress.total("would build", totals)
}

// Builds every index but those that fail their uniqueness checks.
pub fn build(editor: Editor, statements: Str, settings: Settings) -> Totals {
  // A build removes nothing outside the scratch folder, so it can't discard a finished index.
  claim before io.Folder.remove(folder) { identical(folder, editor.scratch) }
  claim io.Folder.remove_tree never called
    and io.remove never called
    and io.remove_tree never called

  // It publishes only a draft that has just been completed, and says so only once that's durable.
  claim before Editor.publish(_, _, _) { last Builder.finish returned :built(_) }
  claim before progress.published(_) { last Editor.publish returned _ }

  var totals = Totals {}
  each_scan(editor.database, statements, settings, (scan, edit catalog) => {
    catalog.append(run_scan(editor, scan, settings.budget, edit totals))
  })

  progress.total("built", totals)
  totals
}

// Returns the indexes that it published.
fn run_scan(editor: Editor, scan: Scan, budget: Budget, edit totals: Totals) -> List<Summary> {
  claim before io.Folder.remove(folder) { identical(folder, editor.scratch) }

  progress.scanning(scan)
  shares = planner.divide(budget, scan.targets)
  columns = scan.targets.flat_map(target => target.request.definition.used_columns())
  var published = List<Summary>(), temp_peak = 0
  totals.scan_count += 1
  if scan.targets[0].bound.is_coded() {
    from = source.open(editor.database, scan.source, columns)
    for i, started in take coded_scan.start(editor, from, scan, shares) {
      index = scan.targets[i].request.definition
      (outcome, temp_size) = started.finish(editor, from, () => {
        progress.scanning_again(index)
        totals.scan_count += 1
      })

      temp_peak += temp_size
      conclude(editor, index, outcome, edit published, edit totals)
    }
  } else {
    from = records.open(editor.database.reader(scan.source.definition.name), columns)
    var builders = List.filled_by(shares.size, i => {
      Builder(from.definition, scan.targets[i].request.definition, shares[i])
    })

    builder.read_into(edit builders, editor, from)
    for target in scan.targets {
      index = target.request.definition
      while not builders[0].end_scan(editor) {
        progress.scanning_again(index)
        builder.read_into(edit builders[..1], editor, from)
        totals.scan_count += 1
      }

      temp_peak += builders[0].temp_peak()
      conclude(editor, index, builders.remove(0).finish(editor), edit published, edit totals)
    }
  }

  totals.temp_peak = max(totals.temp_peak, temp_peak)
  published
}

fn conclude(
  editor: Editor,
  index: Definition,
  take outcome: Outcome,
  edit published: List<Summary>,
  edit totals: Totals,
) {
  match take outcome {
    :built(summary) => {
      editor.publish(index.name, :index)
      progress.published(summary)
      totals.built_count += 1
      published.push(summary)
    }
    :not_unique(duplicate) => {
      progress.not_unique(index, duplicate)
      totals.failed_count += 1
    }
  }
}
