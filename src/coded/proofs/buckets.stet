// Why looking an entry up in cells finds its bucket.
part of buckets

spec fn firsts_of(splitters: [List<u64>]) -> [u64] { splitters.map(words => words.first() else 0) }

spec fn cell_of(word: u64, low: u64, shift: Shift) -> Int {
  if word < low { 0 } else { Int((word -% low) >> shift) + 1 }
}

spec fn are_cells(
  cells: [u16],
  splitters: [List<u64>],
  low: u64,
  shift: Shift,
  are_aligned: Bool,
) -> Bool {
  (firsts, gap) = (firsts_of(splitters), 1 - Int(are_aligned))
  cells.last() is some(last)
    and last == splitters.size
    and cells.size < 1 << 18
    and (every cell, bucket in cells {
      bucket <= firsts.size
        and every k, first in firsts { (k < bucket) == (cell_of(first, low, shift) + gap <= cell) }
    })
    and every k, words in splitters {
      words.size > 0
        and low <= firsts[k]
        and (not are_aligned
          or ((firsts[k] -% low) & low_bits(shift) == 0
            and every i in 1..words.size { words[i] == 0 }))
    }
}

proof fn firsts_rise(splitters: [List<u64>], plane_count: Int) {
  require are_sorted(splitters, plane_count)

  spec firsts = firsts_of(splitters)
  claim every k in 0..firsts.size {
    every j in 0..k { firsts[j] <= firsts[k] }
  }
}

proof fn few_cells(distance: u64, span: u64, shift: Shift) {
  require distance <= span, span.bit_width() - max_cell_bits - 1 <= shift
  claim distance >> shift < 1 << 17 by bits
}

proof fn zeros_align(distance: u64, shift: Shift) {
  require shift <= distance.trailing_zeros()
  claim distance & low_bits(shift) == 0 by bits
}

proof fn cells_rise(a: u64, b: u64, low: u64, shift: Shift) {
  claim if a <= b { cell_of(a, low, shift) <= cell_of(b, low, shift) } by bits
}

proof fn cell_begins(first: u64, word: u64, low: u64, shift: Shift) {
  claim if low <= first and (first -% low) & low_bits(shift) == 0 and word < first {
    cell_of(word, low, shift) < cell_of(first, low, shift)
  } by bits
}

proof fn cell_bounds(finder: Splitters, words: [u64], cell: Int) {
  require words.size > 0, are_sorted(finder.splitters, words.size)
  require are_cells(finder.cells, finder.splitters, finder.low, finder.shift, finder.are_aligned)
  require cell == min(cell_of(words[0], finder.low, finder.shift), finder.cells.size - 1)

  spec bucket = Int(finder.cells[cell])
  claim if finder.are_aligned {
    is_bucket(finder.splitters, words, bucket)
  } else {
    bucket <= finder.splitters.size and every k in 0..bucket { finder.splitters[k][0] < words[0] }
  }

  prove every k, splitter in finder.splitters {
    if finder.are_aligned {
      is_lower(words, splitter) == (k >= bucket)
    } else {
      k >= bucket or splitter[0] < words[0]
    }
  } by {
    cell_begins(splitter[0], words[0], finder.low, finder.shift)
  }
}

// An entry that's below one splitter is below the later ones.
spec fn stays_lower(splitters: [List<u64>], words: [u64]) -> Bool {
  every i, splitter in splitters {
    every k in 0..i {
      is_lower(words, splitter) or not is_lower(words, splitters[k])
    }
  }
}

proof fn lower_on(splitters: [List<u64>], words: [u64]) {
  require are_sorted(splitters, words.size)
  claim stays_lower(splitters, words)

  prove every i, splitter in splitters {
    every k in 0..i {
      is_lower(words, splitter) or not is_lower(words, splitters[k])
    }
  } by {
    if is_lower(words, splitters[k]) { lower_passes_on(words, splitters[k], splitter, 0) }
  }
}

proof fn lower_passes_on(a: [u64], b: [u64], c: [u64], plane: Int) {
  require a.size == b.size, b.size == c.size, is_lower(a, b), not is_lower(c, b)
  require 0 <= plane <= a.size, every i in 0..plane { a[i] == b[i] and b[i] == c[i] }
  decreases a.size - plane
  claim is_lower(a, c)

  if a[plane] == c[plane] { lower_passes_on(a, b, c, plane + 1) }
}
