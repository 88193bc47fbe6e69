// The coded table or index that a scan reads, in stretches that any core can take.
import ../encoding/entries { Boundary, Entries }
import ../encoding/layout { Layout }
import ../filter
import ../schema { Definition }
import ../storage/database { Sources }
import ../storage/index_file { Index, entries_per_block }
import ../storage/relation { Summary }
import ../storage/table_file { Table }
import ./recipe { Recipe }

const stretch_word_count = 48 << 10  // This many words of entries stay in a core's own cache.

pub type Source {
  pub readonly table: Table,
  pub readonly table_layout: Layout,
  index: Index?,  // none if the table is the source
}

// Some consecutive stripes or blocks.
pub data Stretch { first: Size, end: Size }

// Opens the columns that some indexes use.
pub fn open(sources: Sources, table: Summary, source: Summary, indexes: [Definition]) -> Source {
  wanted = indexes.flat_map(index => index.used_columns())
  tested = indexes.flat_map(index => filter.columns_of(index.filter))
  reader = sources.reader(table)
  table_layout = layout.of_table(table.definition, table.codings, wanted)
  index = if source.definition.is_table() { none } else { index_file.open(sources.reader(source)) }

  Source { table: table_file.open(reader, wanted, decoded: tested), table_layout, index }
}

pub fn Source.layout(self) -> Layout {
  if @index is some(index) { index.layout } else { @table_layout }
}

fn Source.block_count(self) -> Size {
  if @index is some(index) { index.block_count() } else { @table.directory.stripes.size }
}

fn Source.count_in(self, block: Size) -> Size {
  if @index is none { @table.directory.stripes[block].count } else { entries_per_block }
}

// The most entries that a stretch has.
pub fn Source.size_of(self, stretch: Stretch) -> Size {
  var size = @count_in(max(stretch.first - 1, 0)) * Int(@index is not none)
  for block in stretch.first..stretch.end { size += @count_in(block) }
  size
}

// Says whether a block of an index begins in another group than the block before it did.
fn starts_apart(index: Index, block: Size, group: Boundary) -> Bool {
  group.start_of(index.first(block - 1)) != group.start_of(index.first(block))
}

// The most entries that may agree up to a boundary.
pub fn Source.largest_group(self, group: Boundary) -> Size {
  index = @index else panic("only an index has groups")
  var largest = 0, size = 0
  for block in 0..index.block_count() {
    size = if block > 0 and not starts_apart(index, block, group) { size + 1 } else { 2 }
    largest = max(largest, size)
  }

  largest * entries_per_block
}

spec fn follow_on(stretches: [Stretch], block_count: Int) -> Bool {
  (stretches.last()?.end else 0) == block_count and every i, stretch in stretches {
    stretch.first < stretch.end and stretch.first == if i == 0 { 0 } else { stretches[i - 1].end }
  }
}

// Divides the source for making entries of `plane_count` words. If there's a `group`, each stretch
// begins with a block whose first group begins in that block or the one before.
pub fn Source.stretches(self, plane_count: Size, group: Boundary?) -> List<Stretch> {
  // Each block is in exactly one of them.
  claim follow_on(result, @block_count())

  var found = List<Stretch>(), first = 0, size = 0
  for block in 0..@block_count() {
    invariant follow_on(found, first) and (first < block or first == 0)

    may_cut = if (@index, group) is (some(index), some(boundary)) {
      block > 0 and starts_apart(index, block, boundary)
    } else {
      block > 0
    }

    if may_cut and (size + @count_in(block)) * plane_count > stretch_word_count {
      found.push(Stretch { first, end: block })
      (first, size) = (block, 0)
    }

    size += @count_in(block)
  }

  if first < @block_count() { found.push(Stretch { first, end: @block_count() }) }
  found
}

// These entries are in order of the index's first lane, and its blocks begin where they do.
spec fn is_sorted_as(index: Index, all: [List<u64>]) -> Bool {
  field = index.layout.fields.first() else return false
  leading = field.lanes.first() else return false
  (every j in 0..all.size {
    every i in 0..j { leading.in_entry(all[i]) <= leading.in_entry(all[j]) }
  })
    and all.size <= index.block_count() * entries_per_block
    and every block in 0..index.block_count() {
      all.get(block * entries_per_block) is some(words) and index.begins_with(block, words)
    }
}

// Says whether a recipe may choose any of a stretch's entries.
pub fn Source.may_suit(self, stretch: Stretch, recipe: Recipe) -> Bool {
  // No stretch is skipped if it, or the block before it, has an entry that the recipe wants.
  claim every all: List<List<u64>>, at: Size {
    if (if @index is some(index) { is_sorted_as(index, all) })
        and (stretch.first - 1) * entries_per_block
          <= at
          < min(stretch.end * entries_per_block, all.size)
        and recipe.can_judge(all[at])
        and recipe.wants(all[at]) {
      result
    }
  }

  index = @index else return true
  last = if stretch.end < index.block_count() { some(index.first(stretch.end)) } else { none }
  first_block = max(stretch.first - 1, 0)
  (leading, first) = (index.layout.fields[0].lanes[0], index.first(first_block))

  recipe.may_choose(leading, first, last)
}

// Passes on a stretch's entries a block at a time, with where in the block they start and end. If
// there's a `group`, the stretch's ends are moved back to where their groups begin. Returns the
// number of entries before the stretch.
pub fn Source.read(
  self,
  stretch: Stretch,
  group: Boundary?,
  visit: fn(Entries, Size, Size),
) -> Size {
  index = @index else {
    stripes = @table.directory.stripes[stretch.first..stretch.end]
    for stripe in stripes {
      rows = List.filled_by(stripe.count, i => u64(stripe.rows_before) +% u64(i))
      visit(@table.lanes(stripe, rows), 0, stripe.count)
    }

    return stripes[0].rows_before
  }

  first = if group is none { stretch.first } else { max(stretch.first - 1, 0) }
  var position = first * entries_per_block
  for block in first..stretch.end {
    found = index.block(block)
    var start = 0, end = found.count()
    if group is some(boundary) and block < stretch.first {
      start = found.count_below(boundary.start_of(index.first(block + 1)))
      position += start
    } else if group is some(boundary)
        and block + 1 == stretch.end
        and stretch.end < index.block_count() {
      end = found.count_below(boundary.start_of(index.first(block + 1)))
    }

    visit(found, start, end)
  }

  position
}

// Returns a sample of the table's rows, as its layout has them.
pub fn Source.sample(self) -> Entries {
  var found = Entries(@table_layout.plane_count)
  for sample in @table.directory.samples {
    found.extend(
      @table.lanes(sample.stripe, sample.rows_before.map(row => u64(row))),
      0,
      sample.stripe.count,
    )
  }

  if @table.directory.samples.size > 0 { return found }
  for stripe in @table.directory.stripes {
    rows = List.filled_by(stripe.count, i => u64(stripe.rows_before + i))
    found.extend(@table.lanes(stripe, rows), 0, stripe.count)
  }

  found
}
