// Decides what to scan next, and which indexes share that scan.
//
// It plans one scan at a time, from what's built so far. So the plan follows the real sizes of
// partial indexes, goes around an index that failed, and picks up after a kill.
import ../coded/slices
import ../plain/sorter
import ../schema { Definition }
import ../statements/sql { Request }
import ../storage/relation { Summary }
import ./budget { Budget }
import ./engines
import ./estimates { best_route, forecast, read_work, sort_work }
import ./feed

const max_sharers = 32  // Each has buffers that are outside its share of memory.

const entry_copy_count = 8  // A plain index's buffers may hold its longest entry this many times.
const max_copies_size = 16 << 20  // A scan's copies may take this, and half of `--memory`.

// An index that joins a scan is charged this part of the reading, for the room that it takes.
const shared_read_charge = 0.5

pub data Target {
  request: Request,
  presorted: Size,
  bound: Summary,  // the most that it can hold
  expected: Summary,
}

pub data Scan {
  table: Summary,
  source: Summary,
  targets: List<Target>,   // in the order to publish them
  waiting: List<Request>,  // what's left for later scans
}

pub fn Scan.is_coded(self) -> Bool { engines.is_coded(@table, @targets[0].request.definition) }

pub spec fn is_by_priority(requests: [Request]) -> Bool {
  every i in 0..requests.size {
    every j in i..requests.size { requests[i].priority >= requests[j].priority }
  }
}

// Puts the most useful first. Among equals, an index comes before those that it can feed.
pub fn in_build_order(requests: [Request]) -> List<Request> {
  claim is_by_priority(result) and is_permutation(result, requests)

  fed_counts = Map.of(requests, request => {
    count = requests.count(other => feed.between(request.definition, other.definition) is not none)
    (request.definition.name, count)
  })

  requests
    .sorted_by(request => -(fed_counts.get(request.definition.name) else panic("it was counted")))
    .sorted_by(request => -request.priority)
}

// Plans a scan of the best source for the first request. Others of its priority join where they
// gain by it. A less useful one never does, as it would hold them up by more than can be foreseen.
pub fn next_scan(
  catalog: [Summary],
  requests: [Request],
  budget: Budget,
  max_count: Size = max_sharers,
) -> Scan {
  require requests.size > 0
  proved require is_by_priority(requests)

  // Every request is either built now or kept, and at least one is built.
  claim result.targets.size > 0 and result.targets.size + result.waiting.size == requests.size
  claim every request in requests {
    result.waiting.has(request) or any target in result.targets { target.request == request }
  }

  // No index goes ahead of a more useful one, or alongside it, in this scan or a later one.
  claim every target in result.targets {
    every request in requests { target.request.priority >= request.priority }
  }

  claim is_by_priority(result.waiting)

  var choice = Choice(catalog, requests[0].definition, budget)
  var targets: List<Target> = [choice.target_for(requests[0]) else panic("its source can feed it")]
  var waiting = List<Request>()
  for i in 1..requests.size {
    choice.count_on(requests[i - 1].definition)
    may_join = targets.size < max_count and requests[i].priority == requests[0].priority
    if may_join and choice.admit(requests[i], targets) is some(target) {
      targets.push(target)
    } else {
      waiting.push(requests[i])
    }
  }

  Scan { table: choice.table, source: choice.source, targets, waiting }
}

// Plans to build just the first request, from its table, as if there were no other indexes.
pub fn direct_scan(catalog: [Summary], requests: [Request], budget: Budget) -> Scan {
  require requests.size > 0
  proved require is_by_priority(requests)
  claim result.targets.size == 1 and result.targets[0].request == requests[0]
  claim result.waiting == requests[1..] and is_by_priority(result.waiting)

  tables = catalog.filter(summary => summary.definition.is_table())
  Scan { ..next_scan(tables, requests[..1], budget), waiting: requests[1..] }
}

// What's needed to choose the indexes that share a scan.
type Choice {
  table: Summary,
  source: Summary,
  alternatives: List<Summary>,  // the table and its indexes, whether built or ahead in the order
  budget: Budget,
}

fn Choice.new(catalog: [Summary], first: Definition, budget: Budget) -> Choice {
  table = table_of(catalog, first)
  alternatives = catalog.filter(summary => summary.definition.table == first.table)
  source = alternatives[best_route(alternatives, forecast(table, first)).source]
  Choice { table, source, alternatives, budget }
}

pub fn table_of(catalog: [Summary], index: Definition) -> Summary {
  catalog.first_where(summary => summary.definition.name == index.table)
    else panic("an index's table was found when it was parsed")
}

// Notes an index that will be built before the requests that are still to be considered.
fn Choice.count_on(edit self, index: Definition) {
  if index.table == @table.definition.name { @alternatives.push(forecast(@table, index)) }
}

fn Choice.target_for(self, request: Request) -> Target? {
  claim if result is some(target) { target.request == request }

  if request.definition.table != @table.definition.name { return none }
  expected = forecast(@table, request.definition)
  Target {
    request,
    presorted: (try engines.way_between(@source, expected)).presorted,
    bound: estimates.upper_bound(@table, @source, request.definition),
    expected,
  }
}

// Returns the request's target if it should join these.
fn Choice.admit(self, request: Request, targets: [Target]) -> Target? {
  claim if result is some(target) { target.request == request }

  target = try @target_for(request)
  expected = target.expected
  if targets.any(other => other.expected.is_coded() != expected.is_coded()) { return none }
  sorting = sort_work(@source, expected, target.presorted)
  reading = read_work(@source, request.definition)
  if best_route(@alternatives, expected).work < sorting + reading * shared_read_charge {
    return none
  }

  if not fits(@table, targets + [target], @budget) { return none }
  target
}

// Says whether the targets can share a budget, and each be sure of finishing in one scan.
fn fits(table: Summary, targets: [Target], budget: Budget) -> Bool {
  if targets[0].bound.is_coded() {
    held = targets.filter(target => target.needs_buckets())
    return slices.can_share(held.map(target => target.expected.entry_bytes), budget.memory)
  }

  memory = budget.memory / targets.size
  longest = targets.sum(target => estimates.longest_entry(table, target.request.definition))
  entry_copy_count * longest <= max_copies_size + budget.memory / 2
    and targets.sum(target => target.temp_need(budget, targets.size)) <= budget.temp
    and targets.all(target => not target.needs_sorting() or sorter.can_merge(target.bound, memory))
}

pub fn Target.needs_sorting(self) -> Bool { @presorted < @request.definition.key.size }

fn Target.needs_buckets(self) -> Bool {
  @needs_sorting() and not estimates.has_small_groups(@expected, @presorted)
}

// Nothing is known about the sizes of groups, so this allows for one that has every entry.
pub fn Target.temp_need(self, budget: Budget, sharer_count: Size) -> Size {
  if not @needs_sorting() { return 0 }
  if @bound.is_coded() { return slices.temp_for(@bound.entry_bytes, budget.memory) }
  sorter.temp_for(@bound, budget.memory / sharer_count)
}

// Gives each target an equal share of memory, and the space that it needs while any is left.
pub fn divide(budget: Budget, targets: [Target]) -> List<Budget> {
  require targets.size > 0
  claim result.size == targets.size
  claim result.sum(share => share.temp) <= budget.temp
  claim result.sum(share => share.memory) <= budget.memory

  var shares = List<Budget>(), temp_left = budget.temp
  memory = budget.memory / targets.size
  for target in targets {
    invariant shares.sum(share => share.memory) == shares.size * memory

    temp = min(target.temp_need(budget, targets.size), temp_left)
    temp_left -= temp
    shares.push(Budget { memory, temp })
  }

  shares
}
