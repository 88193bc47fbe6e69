// Builds coded indexes from one source, on all cores.
//
// If the source has an index's entries in order, or in small groups that are, each stretch of it
// makes a piece of that index at once. Other indexes' entries are put in buckets during the scan,
// and each bucket makes a piece afterward.
import cores
import io
import ./buckets { Run }
import ./database { Editor }
import ./entries { Boundary, Entries, Scratch }
import ./feed { Feed }
import ./hoard { Hoard }
import ./index_file { Piece, Shape, Writer }
import ./planner { Scan, Target }
import ./recipe { Recipe }
import ./relation { Summary }
import ./slices { Slice, Slices }
import ./sorter { Budget }
import ./source { Source, Stretch }
import ./uniqueness { Outcome }

const max_group_word_count = 256 << 10  // Groups that are any larger are put in buckets.
const min_sorted_count = 128  // Groups are sorted together until they have this many entries.

type Method = in_order | in_groups(Groups) | in_buckets(Slice)

// Where the fields that are already in order end, in the source's entries and in the index's.
data Groups { in_source: Boundary, in_index: Boundary }

// What the cores need to know of an index. It doesn't change during a scan.
data Job { recipe: Recipe, shape: Shape, key: Boundary, method: Method }

// What has been made of an index.
data Work {
  writer: Writer,
  hoard: Hoard,
  chosen_count: Size = 0,  // the entries that this scan has made, whichever slice they're in
}

type Product = nothing | piece(Piece) | run(Run)

// An index whose first scan is over.
pub type Started { index: Summary, job: Job, work: Work, slices: Slices?, budget: Budget }

// An index's entries for the rows of the table's sample, in order.
data Sample { sorted: Entries, entry_count: Size, bytes: Size }

fn sample_for(index: Summary, shape: Shape, source: Source, rows: Entries) -> Sample {
  table = source.table.summary()
  way = feed.between(table.definition, index.definition) else panic("a table feeds its indexes")
  var sorted = Entries(shape.layout.plane_count), scratch = Scratch {}
  Recipe(way, source.table_layout, shape.layout, source.table.decoders)
    .apply(rows, 0, rows.count(), edit sorted)
  sorted.sort(0, sorted.count(), shape.layout.boundary(index.definition.key.size), edit scratch)
  entry_count = Int(i128(sorted.count()) * table.entry_count / max(rows.count(), 1))
  Sample { sorted, entry_count, bytes: entry_count * shape.layout.bit_count() / 8 }
}

// Returns none if the index has to be put in buckets.
fn streaming_method(way: Feed, index: Summary, shape: Shape, source: Source) -> Method? {
  if way.presorted == index.definition.key.size { return :in_order }
  if way.presorted == 0 { return none }
  in_source = source.layout().boundary(way.picks[way.presorted - 1].position + 1)
  if source.largest_group(in_source) * shape.layout.plane_count > max_group_word_count {
    return none
  }

  :in_groups(Groups { in_source, in_index: shape.layout.boundary(way.presorted) })
}

fn way_for(index: Summary, scan: Scan) -> Feed {
  feed.between(scan.source.definition, index.definition) else panic("the source was chosen for it")
}

// Returns how many of a scan's first indexes fit in memory together, going by the source's real
// groups and the table's sample. With more, each would take many scans, or they'd overrun it.
pub fn fitting_count(source: Source, scan: Scan, memory: Size) -> Size {
  rows = source.sample()
  var held = List<Size>()  // the bytes of each index that needs buckets
  var methods = List<Method>(), plane_counts = List<Size>()
  for i, target in scan.targets {
    index = target.bound
    shape = index_file.shape_of(index)
    plane_counts.push(shape.layout.plane_count)
    if streaming_method(way_for(index, scan), index, shape, source) is some(method) {
      methods.push(method)
    } else {
      held.push(sample_for(index, shape, source, rows).bytes)
    }

    if i == 0 { continue }
    stretches = source.stretches(plane_counts.max() else 1, shared_group(methods))
    longest = stretches.map(stretch => source.size_of(stretch)).max() else 0
    if longest * plane_counts.sum() > max_words_at_hand(memory)
        or not slices.can_share(held, memory) {
      return i
    }
  }

  scan.targets.size
}

// A core makes every index's entries for a stretch at once, and about eight stretches are being
// made or waiting to be written. They may take 24 MiB and as much again as `memory`.
fn max_words_at_hand(memory: Size) -> Size { ((24 << 20) + memory) / (8 * 8) }

// The groups of the shortest boundary have all the others whole.
fn shared_group(methods: [Method]) -> Boundary? {
  methods
    .filter_map(method => if method is :in_groups(groups) { groups.in_source } else { none })
    .min_by(boundary => (boundary.plane, -boundary.shift))
}

// Reads the source once, for all the indexes of a scan. They pool their shares of memory.
pub fn start(editor: Editor, source: Source, scan: Scan, shares: [Budget]) -> List<Started> {
  claim if succeeds { result.size == scan.targets.size }

  // Each index may spill only its own share, in this scan and in any later ones.
  claim before Hoard.new(_, _, budget) { shares.get(Hoard.new.calls.size)?.temp == budget.temp }
  claim if succeeds {
    every i, started in result { shares.get(i)?.temp == started.budget.temp }
  }

  indexes = scan.targets.map(target => target.bound)
  ways = indexes.map(index => way_for(index, scan))
  shapes = indexes.map(index_file.shape_of)
  methods =
    List.filled_by(indexes.size, i => streaming_method(ways[i], indexes[i], shapes[i], source))
  rows = if methods.any(method => method is none) { source.sample() } else { Entries(1) }
  samples = List.filled_by(indexes.size, i => {
    if methods[i] is none { some(sample_for(indexes[i], shapes[i], source, rows)) } else { none }
  })

  room = slices.room_in(shares.sum(share => share.memory))
  total_weight = samples.sum(sample => (sample?.bytes else 0) + 1)
  var jobs = List<Job>(), works = List<Work>(), plans = List<(Slices?, Budget)>()
  for i, index in indexes {
    invariant plans.size == i and every k, plan in plans { shares.get(k)?.temp == plan.1.temp }

    weight = (samples[i]?.bytes else 0) + 1
    budget = Budget { memory: Int(i128(room) * weight / total_weight), temp: shares[i].temp }
    sliced = samples[i].map(sample => {
      run_count = source.stretches(shapes[i].layout.plane_count, none).size
      Slices(sample.sorted, sample.entry_count, sample.bytes, run_count, budget)
    })

    // A table's rows come in order of their numbers, which end every key.
    key_size = index.definition.key.size - Int(scan.source.definition.is_table())
    job = Job {
      recipe: Recipe(ways[i], source.layout(), shapes[i].layout, source.table.decoders),
      shape: shapes[i],
      key: shapes[i].layout.boundary(key_size),
      method: if sliced is some(known) {
        :in_buckets(known.slice(0))
      } else {
        methods[i] else panic("it streams")
      },
    }

    name = index.definition.name
    works.push(Work {
      writer: Writer(name, shapes[i]),
      hoard: Hoard(name, job.bucket_count(), budget),
    })

    jobs.push(job)
    plans.push((sliced, budget))
  }

  var started = List<Started>()
  for i, work in take read_source(editor, source, jobs, works) {
    invariant started.size == i and every k, each in started { plans.get(k)?.1 == each.budget }

    if jobs[i].recipe.chooses_all() and work.chosen_count != scan.source.entry_count {
      panic("a scan reads each row of its source once")
    }

    started.push(Started {
      index: indexes[i],
      job: jobs[i],
      work,
      slices: plans[i].0,
      budget: plans[i].1,
    })
  }

  started
}

fn Job.bucket_count(self) -> Size {
  if @method is :in_buckets(slice) { slice.end - slice.first } else { 0 }
}

fn read_source(editor: Editor, source: Source, jobs: [Job], take works: List<Work>) -> List<Work> {
  group = shared_group(jobs.map(job => job.method))
  plane_count = jobs.map(job => job.shape.layout.plane_count).max() else 1
  var stretches = source.stretches(plane_count, group)
  stretches.retain(stretch => jobs.any(job => source.may_suit(stretch, job.recipe)))
  cores.fold(
    stretches,
    :in_order,
    works,
    stretch => products_of(source, stretch, group, jobs),
    (edit all, take products) => {
      for i, (chosen_count, product) in take products {
        all[i].chosen_count += chosen_count
        match take product {
          :nothing => {}
          :piece(piece) => all[i].writer.add(editor, piece)
          :run(run) => all[i].hoard.add(editor.scratch, run)
        }
      }
    },
  )
}

// Returns each job's product, and the number of entries that went into making it.
fn products_of(
  source: Source,
  stretch: Stretch,
  group: Boundary?,
  jobs: [Job],
) -> List<(Size, Product)> {
  suited = jobs.map(job => source.may_suit(stretch, job.recipe))
  var made = jobs.map(job => Entries(job.shape.layout.plane_count))
  var products = List<(Size, Product)>()
  for i, job in jobs {
    if job.recipe.chooses_all() { made[i].reserve(source.size_of(stretch)) }
  }

  position = source.read(stretch, group, (block, start, end) => {
    for i, job in jobs {
      if suited[i] { job.recipe.apply(block, start, end, edit made[i]) }
    }
  })

  for i, found in take made {
    chosen_count = found.count()
    products.push((chosen_count, jobs[i].product(found, position)))
  }

  products
}

fn Job.product(self, take found: Entries, source_position: Size) -> Product {
  if found.count() == 0 { return :nothing }
  match @method {
    :in_buckets(slice) => return :run(slice.splitters.distribute(found, slice.first, slice.end))
    :in_groups(groups) => sort_groups(edit found, groups.in_index, @key)
    :in_order => {}
  }

  :piece(Piece(@shape, found, if @recipe.chooses_all() { source_position } else { none }))
}

fn sort_groups(edit found: Entries, group: Boundary, key: Boundary) {
  var start = 0, scratch = Scratch {}
  while start < found.count() {
    end = found.end_of_group(min(start + min_sorted_count, found.count()) - 1, group)
    found.sort(start, end, key, edit scratch)
    start = end
  }
}

// Completes the index's draft, unless it has a violation. `on_rescan` is told of each
// further scan that it takes. Returns the most temporary space that it took, too.
pub fn Started.finish(
  take self,
  editor: Editor,
  source: Source,
  on_rescan: fn() fails io.Error,
) -> (Outcome, Size) {
  // A slice gets the index's share only once the last slice has given it back.
  claim before Hoard.new(_, _, share) {
    share == old @budget and Hoard.discard.calls.size == Hoard.new.calls.size + 1
  }

  Started { index, job: first_job, work, slices: sliced, budget } = take self
  Work { writer: first_writer, hoard: first_hoard, chosen_count } = take work
  var job = first_job, writer = first_writer, temp_peak = first_hoard.spilled_size()
  writer = write_buckets(editor, job, first_hoard, writer)
  for number in 1..(sliced?.count else 1) {
    if not writer.wants_more() { break }
    on_rescan()
    job.method = :in_buckets((sliced else panic("it has several slices")).slice(number))
    empty = Work { writer, hoard: Hoard(index.definition.name, job.bucket_count(), budget) }
    Work { writer: waiting, hoard, .. } =
      take read_source(editor, source, [copy job], [empty]).remove(0)
    temp_peak = max(temp_peak, hoard.spilled_size())
    writer = write_buckets(editor, job, hoard, waiting)
  }

  outcome =
    writer.finish(editor, index, chosen_count, column => source.table.stored_dictionary(column))
  (outcome, temp_peak)
}

fn write_buckets(editor: Editor, job: Job, take hoard: Hoard, take writer: Writer) -> Writer {
  var places = List<(Size, Size)>(), position = writer.count
  for bucket, count in hoard.counts() {
    if count > 0 { places.push((bucket, position)) }
    position += count
  }

  finished = cores.fold(
    places,
    :in_order,
    writer,
    ((bucket, before_count)) => {
      var found = hoard.gather(editor.scratch, bucket, job.shape.layout.plane_count)
      var scratch = Scratch {}
      found.sort(0, found.count(), job.key, edit scratch)
      Piece(job.shape, found, before_count)
    },
    (edit written, take piece) => written.add(editor, piece),
  )

  hoard.discard(editor.scratch)
  finished
}
