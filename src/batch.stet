// Builds a batch of indexes, and publishes each as it's finished.
import io
import ./coded/coded_scan
import ./coded/jobs
import ./coded/source
import ./plain/builder { Builder }
import ./planning/budget { Budget }
import ./planning/estimates
import ./planning/planner { Scan }
import ./progress { Totals }
import ./publisher { Event }
import ./schema { Definition }
import ./statements/pending { Input }
import ./statements/sql { Request }
import ./storage/database { Database, Editor, Sources }
import ./storage/records
import ./storage/relation { Summary }
import ./uniqueness { Outcome }

pub data Settings {
  budget: Budget,
  direct: Bool,       // Build each index alone from its table.
  first: List<Text>,  // the names of the indexes that outrank all others, in order
}

// Reports the indexes that are skipped, and returns those to build and how many were skipped.
fn begin(input: Input, settings: Settings, catalog: [Summary]) -> (List<Request>, Size) {
  found = pending.of(input, settings.first, catalog)
  for index in found.skipped { progress.skipped(index) }
  (found.requests, found.skipped.size)
}

// Goes through a batch in order of priority. An index that has a kept draft is passed to `resume`
// in its turn, which returns its summary if the draft is sound. All the others go to `scan_all`.
fn each_turn<E>(
  database: Database,
  take catalog: List<Summary>,
  requests: [Request],
  resume: fn(Definition, Summary) -> Summary? fails E,
  scan_all: fn([Request], edit List<Summary>) fails E,
) {
  // Every index has its turn, but only once each that's more useful has had one, or shares it.
  claim if succeeds {
    every request in requests { has_had_turn(request) }
  }

  claim before call_resume(request) {
    every other in requests { other.priority <= request.priority or has_had_turn(other) }
  }

  claim before call_scan_all(some_requests) {
    every request in some_requests {
      every other in requests {
        other.priority <= request.priority or has_had_turn(other) or some_requests.has(other)
      }
    }
  }

  kept = requests.filter(request => {
    index = request.definition
    database.find_kept(index, planner.table_of(catalog, index)) is not none
  })

  var waiting = copy requests
  for next in kept.sorted_by(request => -request.priority) {
    invariant every request in requests { waiting.has(request) or has_had_turn(request) }

    more_useful = waiting.filter(request => request.priority > next.priority)
    call_scan_all(more_useful, edit catalog, scan_all)
    waiting.retain(request => request.priority <= next.priority)
    if call_resume(next, edit catalog, resume) { waiting.retain(request => request != next) }
  }

  call_scan_all(waiting, edit catalog, scan_all)
}

// A claim can name the calls of a function, but not those of a closure.
fn call_scan_all<E>(
  requests: [Request],
  edit catalog: List<Summary>,
  scan_all: fn([Request], edit List<Summary>) fails E,
) {
  scan_all(requests, edit catalog)
}

fn call_resume<E>(
  request: Request,
  edit catalog: List<Summary>,
  resume: fn(Definition, Summary) -> Summary? fails E,
) -> Bool {
  index = request.definition
  catalog.push(resume(index, planner.table_of(catalog, index)) else return false)
  true
}

spec fn has_had_turn(request: Request) -> Bool {
  (any call_resume(resumed) returned true { resumed == request })
    or any call_scan_all(scanned) returned _ { scanned.has(request) }
}

// Passes each scan of the schedule to `run`, which adds the indexes that it makes to the catalog.
// `fitting_count` says how many of a scan's indexes to keep in it, and the others are planned
// again.
fn each_scan<E>(
  edit catalog: List<Summary>,
  requests: [Request],
  settings: Settings,
  fitting_count: fn(Scan) -> Size fails E,
  run: fn(Scan, edit List<Summary>) fails E,
) {
  // Every index gets a scan, but no work is done on it until each that's more useful has had one.
  claim if succeeds {
    every request in requests { is_scanned(request) }
  }

  claim before call_run(scan) {
    every target in scan.targets {
      every other in requests {
        other.priority <= target.request.priority or is_scanned(other)
      }
    }
  }

  var waiting = planner.in_build_order(requests)
  while waiting.size > 0 {
    invariant every request in requests { waiting.has(request) or is_scanned(request) }

    scan = if settings.direct {
      planner.direct_scan(catalog, waiting, settings.budget)
    } else {
      guessed = planner.next_scan(catalog, waiting, settings.budget)
      kept_count = fitting_count(guessed)
      if kept_count == guessed.targets.size {
        guessed
      } else {
        planner.next_scan(catalog, waiting, settings.budget, kept_count)
      }
    }

    call_run(scan, edit catalog, run)
    waiting = scan.waiting
  }
}

// This is here for claims to name, as `call_scan_all` is.
fn call_run<E>(scan: Scan, edit catalog: List<Summary>, run: fn(Scan, edit List<Summary>) fails E) {
  run(scan, edit catalog)
}

spec fn is_scanned(request: Request) -> Bool {
  any call_run(scan) returned _ {
    any target in scan.targets { target.request == request }
  }
}

// Prints the schedule that a build would follow if every guess at a size were right.
pub fn plan(database: Database, input: Input, settings: Settings) -> Totals {
  existing = database.catalog()
  (requests, skipped_count) = begin(input, settings, existing)
  var totals = Totals { built_count: requests.size, skipped_count }
  each_turn(
    database,
    existing,
    requests,
    (index, table) => (try database.check_kept(index, table)).summary,
    (fresh, edit catalog) => plan_scans(fresh, settings, edit catalog, edit totals),
  )

  progress.total("would build", totals)
  totals
}

fn plan_scans(
  requests: [Request],
  settings: Settings,
  edit existing: List<Summary>,
  edit totals: Totals,
) {
  each_scan(
    edit existing,
    requests,
    settings,
    scan => scan.targets.size,
    (scan, edit catalog) => {
      progress.scanning(scan)
      shares = planner.divide(settings.budget, scan.targets)
      for i, target in scan.targets {
        index = target.request.definition
        if target.temp_need(settings.budget, shares.size) > shares[i].temp {
          progress.may_scan_again(index)
        }

        catalog.push(estimates.forecast(planner.table_of(catalog, index), index))
      }

      totals.scan_count += 1
      totals.temp_peak = max(totals.temp_peak, shares.sum(share => share.temp))
    },
  )
}

// Builds every index but those that fail on a duplicate or a null.
pub fn build(editor: Editor, input: Input, settings: Settings) -> Totals {
  // A build removes nothing outside the scratch folder, so it can't discard a finished index.
  claim before io.Folder.remove(folder) { identical(folder, editor.scratch) }
  claim io.Folder.remove_tree never called
    and io.remove never called
    and io.remove_tree never called

  existing = editor.database.catalog()
  (requests, skipped_count) = begin(input, settings, existing)
  sources = editor.database.sources_for(requests.map(request => request.definition), existing)
  var totals = Totals { skipped_count }, kept_count = 0
  publisher.alongside(editor, requests, tell => {
    each_turn(
      editor.database,
      copy existing,
      requests,
      (index, table) => {
        tell(:catch_up)  // Checking a file doesn't let the publisher have a turn.
        kept = try editor.database.check_kept(index, table)
        kept_count += 1
        tell(:finished(index, :built(kept)))
        kept.summary
      },
      (fresh, edit catalog) => run_scans(
        editor,
        sources,
        fresh,
        settings,
        edit catalog,
        edit totals,
        tell,
      ),
    )
  })

  totals.built_count += kept_count
  if totals.settled_count() != requests.size {
    panic("every index is either built or found to have a violation")
  }

  progress.total("built", totals)
  editor.discard_all_drafts()  // Any that are left were kept for indexes that it wasn't asked for.
  totals
}

fn run_scans(
  editor: Editor,
  sources: Sources,
  requests: [Request],
  settings: Settings,
  edit existing: List<Summary>,
  edit totals: Totals,
  tell: fn(take Event) fails io.Error,
) {
  each_scan(
    edit existing,
    requests,
    settings,
    scan => count_fitting(sources, scan, settings.budget),
    (scan, edit catalog) => {
      temp_peak = run_scan(editor, sources, scan, settings.budget, (take event) => {
        count(edit totals, event)
        if event is :finished(_, :built(finished)) { catalog.push(finished.summary) }
        tell(event)
      })

      totals.temp_peak = max(totals.temp_peak, temp_peak)
    },
  )
}

// Plain indexes are planned by the most that they can hold, but coded ones by guesses.
fn count_fitting(sources: Sources, scan: Scan, budget: Budget) -> Size {
  if scan.targets.size == 1 or not scan.is_coded() { return scan.targets.size }
  jobs.fitting_count(source_of(sources, scan), scan, budget.memory)
}

fn source_of(sources: Sources, scan: Scan) -> source.Source {
  indexes = scan.targets.map(target => target.request.definition)
  source.open(sources, scan.table, scan.source, indexes)
}

fn count(edit totals: Totals, event: Event) {
  match event {
    :scanning(_) | :scanning_again(_, _) => totals.scan_count += 1
    :finished(_, :built(_)) => totals.built_count += 1
    :finished(_, :failed(:duplicate(_))) => totals.duplicate_count += 1
    :finished(_, :failed(:null(_))) => totals.null_count += 1
    :grown(_) | :catch_up => {}
  }
}

// This is here for claims to name, as `call_scan_all` is.
fn tell_finished(index: Definition, take outcome: Outcome, tell: fn(take Event) fails io.Error) {
  tell(:finished(index, outcome))
}

// Returns the most temporary space that it may have taken.
fn run_scan(
  editor: Editor,
  sources: Sources,
  scan: Scan,
  budget: Budget,
  tell: fn(take Event) fails io.Error,
) -> Size {
  // The engines get the planner's shares of the budget.
  claim before coded_scan.start(_, _, _, shares) { shares.sum(share => share.temp) <= budget.temp }
  claim before run_plain_scan(_, _, _, shares) { shares.sum(share => share.temp) <= budget.temp }

  // It finishes each of the scan's indexes once, in the planner's order.
  claim if succeeds { tell_finished.calls.size == scan.targets.size }
  claim before tell_finished(index) {
    scan.targets.get(tell_finished.calls.size) is some(target)
      and target.request.definition == index
  }

  // Drafts are only ever added to, so any that an earlier build left of these have to go first.
  for target in scan.targets { editor.discard_draft(target.request.definition.name) }

  tell(:scanning(scan))
  shares = planner.divide(budget, scan.targets)
  if not scan.is_coded() { return run_plain_scan(editor, sources, scan, shares, tell) }

  from = source_of(sources, scan)
  var temp_peak = 0
  for i, started in take coded_scan.start(editor, from, scan, shares) {
    index = scan.targets[i].request.definition
    is_limited = scan.targets[i].temp_need(budget, shares.size) > shares[i].temp
    reason: progress.Reason = if is_limited { :limit } else { :speed }
    (outcome, temp_size) = started.finish(editor, from, () => {
      tell(:grown(index.name))
      tell(:scanning_again(index, reason))
    })

    temp_peak += temp_size
    tell_finished(index, outcome, tell)
  }

  temp_peak
}

// This work seldom lets the publisher have a turn, so it waits for it instead.
fn run_plain_scan(
  editor: Editor,
  sources: Sources,
  scan: Scan,
  shares: [Budget],
  tell: fn(take Event) fails io.Error,
) -> Size {
  claim before Builder.new(_, _, share) { shares.get(Builder.new.calls.size) == share }

  tell(:catch_up)
  columns = scan.targets.flat_map(target => target.request.definition.used_columns())
  from = records.open(sources.reader(scan.source), columns)
  var temp_peak = 0
  var builders = List.filled_by(shares.size, i => {
    Builder(scan.source, scan.targets[i].request.definition, shares[i])
  })

  builder.read_into(edit builders, editor, from)
  for target in scan.targets {
    index = target.request.definition
    while not builders[0].end_scan(editor) {
      tell(:scanning_again(copy index, :limit))
      builder.read_into(edit builders[..1], editor, from)
    }

    temp_peak += builders[0].temp_peak()
    tell_finished(index, builders.remove(0).finish(editor), tell)
    tell(:catch_up)
  }

  temp_peak
}
