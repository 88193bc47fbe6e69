// Builds coded indexes from one source, on all cores.
//
// Each stretch of the source makes a piece of each streamed index at once (see `jobs`). Other
// indexes' entries are put in buckets during the scan, and each bucket makes a piece afterward.
import cores
import io
import ../encoding/entries { Boundary, Entries, Scratch }
import ../planning/budget { Budget }
import ../planning/planner { Scan }
import ../storage/database { Editor }
import ../storage/index_file { Piece, Writer }
import ../uniqueness { Outcome }
import ./buckets { Bundle }
import ./hoard { Hoard }
import ./jobs { Job, shared_group }
import ./source { Source, Stretch }

const min_sorted_count = 128  // Groups are sorted together until they have this many entries.

// What has been made of an index.
data Work {
  writer: Writer,
  hoard: Hoard,
  chosen_count: Size = 0,  // the entries that this scan has made, whichever slice they're in
}

type Product = nothing | piece(Piece) | bundle(Bundle)

// An index whose first scan is over.
pub type Started { job: Job, work: Work }

// Reads the source once, for all the indexes of a scan.
pub fn start(editor: Editor, source: Source, scan: Scan, shares: [Budget]) -> List<Started> {
  claim if succeeds { result.size == scan.targets.size }

  // Each index may spill only its own share, in this scan and in any later ones.
  claim before Hoard.new(_, _, budget) { shares.get(Hoard.new.calls.size)?.temp == budget.temp }
  claim if succeeds {
    every i, started in result { shares.get(i)?.temp == started.job.budget.temp }
  }

  planned = jobs.for_scan(source, scan, shares)
  var works = List<Work>()
  for job in planned {
    works.push(Work(job, Writer(job.index.definition.name, job.shape)))
  }

  var started = List<Started>()
  for i, work in take read_source(editor, source, planned, works) {
    invariant started.size == i
      and every k, each in started { shares.get(k)?.temp == each.job.budget.temp }

    if planned[i].recipe.chooses_all() and work.chosen_count != scan.source.entry_count {
      panic("a scan reads each row of its source once")
    }

    started.push(Started { job: planned[i], work })
  }

  started
}

// The work for a scan that's about to begin.
fn Work.new(job: Job, take writer: Writer) -> Work {
  Work { writer, hoard: Hoard(job.index.definition.name, job.bucket_count(), job.budget) }
}

fn read_source(editor: Editor, source: Source, jobs: [Job], take works: List<Work>) -> List<Work> {
  group = shared_group(jobs.map(job => job.method))
  plane_count = jobs.map(job => job.shape.layout.plane_count).max() else 1
  var stretches = source.stretches(plane_count, group)
  stretches.retain(stretch => jobs.any(job => source.may_suit(stretch, job.recipe)))
  cores.fold(
    stretches,
    :in_order,
    works,
    stretch => products_of(source, stretch, group, jobs),
    (edit all, take products) => {
      for i, (chosen_count, product) in take products {
        all[i].chosen_count += chosen_count
        match take product {
          :nothing => {}
          :piece(piece) => all[i].writer.add(editor, piece)
          :bundle(bundle) => all[i].hoard.add(editor.scratch, bundle)
        }
      }
    },
  )
}

// Returns each job's product, and the number of entries that went into making it.
fn products_of(
  source: Source,
  stretch: Stretch,
  group: Boundary?,
  jobs: [Job],
) -> List<(Size, Product)> {
  suited = jobs.map(job => source.may_suit(stretch, job.recipe))
  var made = jobs.map(job => Entries(job.shape.layout.plane_count))
  var products = List<(Size, Product)>()
  for i, job in jobs {
    if job.recipe.chooses_all() { made[i].reserve(source.size_of(stretch)) }
  }

  position = source.read(stretch, group, (block, start, end) => {
    for i, job in jobs {
      if suited[i] { job.recipe.apply(block, start, end, edit made[i]) }
    }
  })

  for i, found in take made {
    chosen_count = found.count()
    products.push((chosen_count, product_of(jobs[i], found, position)))
  }

  products
}

fn product_of(job: Job, take found: Entries, source_position: Size) -> Product {
  if found.count() == 0 { return :nothing }
  match job.method {
    :in_buckets(slice) => return :bundle(slice.splitters.distribute(found, slice.first, slice.end))
    :in_groups(groups) => sort_groups(edit found, groups.in_index, job.key)
    :in_order => {}
  }

  :piece(Piece(job.shape, found, if job.recipe.chooses_all() { source_position } else { none }))
}

fn sort_groups(edit found: Entries, group: Boundary, key: Boundary) {
  var start = 0, scratch = Scratch {}
  while start < found.count() {
    end = found.end_of_group(min(start + min_sorted_count, found.count()) - 1, group)
    found.sort(start, end, key, edit scratch)
    start = end
  }
}

// Completes the index's draft, unless it has a violation. `on_rescan` is told of each
// further scan that it takes. Returns the most temporary space that it took, too.
pub fn Started.finish(
  take self,
  editor: Editor,
  source: Source,
  on_rescan: fn() fails io.Error,
) -> (Outcome, Size) {
  // A slice gets the index's share only once the last slice has given it back.
  claim before Hoard.new(_, _, share) {
    share == old @job.budget and Hoard.discard.calls.size == Hoard.new.calls.size + 1
  }

  chosen_count = @work.chosen_count
  var temp_peak = @work.hoard.spilled_size()
  var writer = write_buckets(editor, @job, take @work)
  for number in 1..@job.slice_count() {
    if not writer.wants_more() { break }
    on_rescan()
    @job.move_to_slice(number)
    work = read_source(editor, source, [copy @job], [Work(@job, writer)]).remove(0)
    temp_peak = max(temp_peak, work.hoard.spilled_size())
    writer = write_buckets(editor, @job, work)
  }

  outcome = writer.finish(
    editor,
    @job.index,
    chosen_count,
    column => source.table.stored_dictionary(column),
  )

  (outcome, temp_peak)
}

// Sorts and writes the buckets that a scan has filled, and gives back their space.
fn write_buckets(editor: Editor, job: Job, take work: Work) -> Writer {
  Work { writer, hoard, .. } = take work
  var places = List<(Size, Size)>(), position = writer.count
  for bucket, count in hoard.counts() {
    if count > 0 { places.push((bucket, position)) }
    position += count
  }

  finished = cores.fold(
    places,
    :in_order,
    writer,
    ((bucket, before_count)) => {
      var found = hoard.gather(editor.scratch, bucket, job.shape.layout.plane_count)
      var scratch = Scratch {}
      found.sort(0, found.count(), job.key, edit scratch)
      Piece(job.shape, found, before_count)
    },
    (edit written, take piece) => written.add(editor, piece),
  )

  hoard.discard(editor.scratch)
  finished
}
