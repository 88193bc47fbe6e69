// Decides how each index of a coded scan is to be made, and how many can share the scan.
//
// If the source has an index's entries in order, or in small groups that are, the index is
// streamed: it's written as the source is read. Any other is put in buckets, which are chosen from
// the table's sample and take the scan's memory.
import ../encoding/entries { Boundary, Entries, Scratch }
import ../encoding/layout { Layout }
import ../planning/budget { Budget }
import ../planning/engines
import ../planning/feed { Feed }
import ../planning/planner { Scan, Target }
import ../schema { Definition }
import ../storage/index_file { Shape }
import ../storage/relation { Summary }
import ./recipe { Recipe }
import ./slices { Slice, Slices }
import ./source { Source }

const max_group_word_count = 256 << 10  // Groups that are any larger are put in buckets.

pub type Method = in_order | in_groups(Groups) | in_buckets(Slice)

// Where the fields that are already in order end, in the source's entries and in the index's.
pub data Groups { in_source: Boundary, in_index: Boundary }

// How to make one index. The cores share it, so it doesn't change during a scan.
pub data Job {
  index: Summary,  // without its size
  recipe: Recipe,
  shape: Shape,
  key: Boundary,  // the end of the fields that have to be sorted
  method: Method,
  slices: Slices?,  // none if it's streamed
  budget: Budget,
}

// The number of scans that it takes.
pub fn Job.slice_count(self) -> Size { @slices?.count else 1 }

// Makes it the job of a further scan.
pub fn Job.move_to_slice(edit self, number: Size) {
  @method = :in_buckets((@slices else panic("only an index in buckets has slices")).slice(number))
}

pub fn Job.bucket_count(self) -> Size {
  if @method is :in_buckets(slice) { slice.end - slice.first } else { 0 }
}

// Returns a job for each index of a scan. They pool their shares of memory, and divide it by size.
pub fn for_scan(source: Source, scan: Scan, shares: [Budget]) -> List<Job> {
  // Each keeps its own share of the temporary space.
  claim if succeeds {
    result.size == scan.targets.size
      and every i, job in result { shares.get(i)?.temp == job.budget.temp }
  }

  var outlines = scan.targets.map(target => Outline(target, scan, source))
  if outlines.any(outline => outline.streaming is none) {
    rows = source.sample()
    for edit outline in outlines { outline.try_on(rows, source) }
  }

  room = slices.room_in(shares.sum(share => share.memory))
  total_weight = outlines.sum(outline => outline.weight())
  var jobs = List<Job>()
  for i, outline in outlines {
    memory = Int(i128(room) * outline.weight() / total_weight)
    jobs.push(outline.job(scan, source, Budget { memory, temp: shares[i].temp }))
  }

  jobs
}

// Returns how many of a scan's first indexes fit in memory together, going by the source's real
// groups and the table's sample. With more, each would take many scans, or they'd overrun it.
pub fn fitting_count(source: Source, scan: Scan, memory: Size) -> Size {
  rows = source.sample()
  var outlines = List<Outline>()
  for i, target in scan.targets {
    outlines.push(Outline(target, scan, source))
    outlines[i].try_on(rows, source)
    if i > 0 and not fit_together(outlines, source, memory) { return i }
  }

  scan.targets.size
}

fn fit_together(outlines: [Outline], source: Source, memory: Size) -> Bool {
  plane_counts = outlines.map(outline => outline.shape.layout.plane_count)
  group = shared_group(outlines.filter_map(outline => outline.streaming))
  stretches = source.stretches(plane_counts.max() else 1, group)
  longest = stretches.map(stretch => source.size_of(stretch)).max() else 0
  longest * plane_counts.sum() <= max_words_at_hand(memory)
    and slices.can_share(outlines.filter_map(outline => outline.preview?.bytes), memory)
}

// A core makes every index's entries for a stretch at once, and about eight stretches are being
// made or waiting to be written. They may take 24 MiB and as much again as `memory`.
fn max_words_at_hand(memory: Size) -> Size { ((24 << 20) + memory) / (8 * 8) }

// The groups of the shortest boundary have all the others whole.
pub fn shared_group(methods: [Method]) -> Boundary? {
  methods
    .filter_map(method => if method is :in_groups(groups) { groups.in_source } else { none })
    .min_by(boundary => (boundary.plane, -boundary.shift))
}

// What's known of an index before it has a budget.
data Outline {
  index: Summary,
  way: Feed,
  shape: Shape,
  streaming: Method?,        // none if it has to be put in buckets,
  preview: Preview? = none,  // and then `try_on` gives it this
}

// An index's entries for the rows of the table's sample, in order, and the size that they suggest
// for the whole index.
data Preview { sorted: Entries, entry_count: Size, bytes: Size }

fn Outline.new(target: Target, scan: Scan, source: Source) -> Outline {
  index = engines.blank_summary(scan.table, target.request.definition)
  way = feed.between(scan.source.definition, index.definition)
    else panic("the source was chosen for it")
  shape = index_file.shape_of(index)
  Outline { index, way, shape, streaming: streaming_method(way, index, shape, source) }
}

// Returns none if the index has to be put in buckets.
fn streaming_method(way: Feed, index: Summary, shape: Shape, source: Source) -> Method? {
  if way.presorted == index.definition.key.size { return :in_order }
  if way.presorted == 0 { return none }
  in_source = source.layout().boundary(way.picks[way.presorted - 1].position + 1)
  if source.largest_group(in_source) * shape.layout.plane_count > max_group_word_count {
    return none
  }

  :in_groups(Groups { in_source, in_index: shape.layout.boundary(way.presorted) })
}

// Makes its preview from the rows of the table's sample, unless it's streamed.
fn Outline.try_on(edit self, rows: Entries, source: Source) {
  if @streaming is none {
    @preview = Preview(@index.definition, @shape.layout, rows, source)
  }
}

fn Preview.new(index: Definition, layout: Layout, rows: Entries, source: Source) -> Preview {
  table = source.table.summary()
  way = feed.between(table.definition, index) else panic("a table feeds its indexes")
  var sorted = Entries(layout.plane_count), scratch = Scratch {}
  Recipe(way, source.table_layout, layout, source.table.decoders)
    .apply(rows, 0, rows.count(), edit sorted)
  sorted.sort(0, sorted.count(), layout.boundary(index.key.size), edit scratch)
  entry_count = Int(i128(sorted.count()) * table.entry_count / max(rows.count(), 1))
  Preview { sorted, entry_count, bytes: entry_count * layout.bit_count() / 8 }
}

// Its part of the memory goes by this, which is never 0, so that the total can be divided by.
fn Outline.weight(self) -> Int { (@preview?.bytes else 0) + 1 }

fn Outline.job(self, scan: Scan, source: Source, budget: Budget) -> Job {
  claim result.budget == budget

  sliced = @preview.map(preview => {
    bundle_count = source.stretches(@shape.layout.plane_count, none).size
    Slices(preview.sorted, preview.entry_count, preview.bytes, bundle_count, budget)
  })

  // A table's rows come in order of their numbers, which end every key.
  key_size = @index.definition.key.size - Int(scan.source.definition.is_table())
  Job {
    index: @index,
    recipe: Recipe(@way, source.layout(), @shape.layout, source.table.decoders),
    shape: @shape,
    key: @shape.layout.boundary(key_size),
    method: @streaming else :in_buckets((sliced else panic("it has a preview")).slice(0)),
    slices: sliced,
    budget,
  }
}
