// The sorted runs that one index has spilled, each in a file of the scratch folder.
import io
import ../storage/blocks { Extent, Packer }

// Its file is opened for each block, so any number of runs can be merged.
pub type Run { file: Text, size: Size, starts: List<Size> }

pub fn Run.block_count(self) -> Size { @starts.size }

pub fn Run.block(self, scratch: io.Folder, position: Size) -> List<u8> {
  (at, end) = (@starts[position], @starts.get(position + 1) else @size)
  blocks.read(scratch.open(@file), Extent { at, size: end - at })
}

fn Run.first_in(self, scratch: io.Folder, position: Size) -> List<u8> {
  blocks.first_entry(@block(scratch, position))
}

pub type Runs {
  index: Text,
  pub readonly allowance: Size,
  pub readonly peak: Size = 0,  // the most space that they've taken at once
  pub readonly runs: List<Run> = [],
  made_count: Size = 0,
}
  claim @runs.sum(run => run.size) <= @peak <= @allowance

pub fn Runs.new(index: Str, allowance: Size) -> Runs { Runs { index, allowance } }

pub fn Runs.is_empty(self) -> Bool { @runs.is_empty() }

// Saves a run, or returns false if that would take more than the allowance.
pub fn Runs.add(edit self, scratch: io.Folder, packed: Packer) -> Bool {
  claim if succeeds {
    result == (old @runs.sum(run => run.size) + packed.bytes().size <= @allowance)
  }

  claim before io.File.add(_, data) { old @runs.sum(run => run.size) + data.size <= old @allowance }

  size = packed.bytes().size
  total = @runs.sum(run => run.size) + size
  if total > @allowance { return false }

  @made_count += 1
  name = "{@index}.{@made_count}"
  @peak = max(@peak, total)
  @runs.push(Run { file: name, size, starts: packed.fences.map(fence => fence.at) })
  file = scratch.create_new(name, none)
  file.add(packed.bytes())
  file.close()
  true
}

pub fn Runs.block_count(self) -> Size { @runs.sum(run => run.block_count()) }

// Returns the first entry of a block, counting through all the runs.
pub fn Runs.first_in(self, scratch: io.Folder, position: Size) -> List<u8> {
  var left = position
  for run in @runs {
    if left < run.block_count() { return run.first_in(scratch, left) }
    left -= run.block_count()
  }

  panic("the block is in a run")
}

// Gives back the space of each block whose entries are all above a ceiling.
pub fn Runs.cut(edit self, scratch: io.Folder, ceiling: [u8]) {
  for edit run in @runs {
    kept_count = List
      .filled_by(run.block_count(), i => i)
      .partition_point(position => run.first_in(scratch, position)[..] <= ceiling)
    end = run.starts.get(kept_count) else continue
    if end > run.size { panic("a run's blocks are inside it") }
    scratch.open_to_write(run.file, create: false).resize(end)
    run.size = end
    run.starts.truncate(kept_count)
  }

  for run in @runs {
    if run.size == 0 { scratch.remove(run.file, durable: false) }
  }

  @runs.retain(run => run.size > 0)
}

pub fn Runs.clear(edit self, scratch: io.Folder) {
  for run in @runs { scratch.remove(run.file, durable: false) }
  @runs.clear()
}
