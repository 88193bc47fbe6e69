import random

fn check_reads_back(numbers: [u64]) {
  var bytes: List<u8> = [7], at: Size = 1
  put(edit bytes, numbers)
  put_rising(edit bytes, numbers)
  expect read(bytes, edit at, numbers.size) == numbers
  expect read_rising(bytes, edit at, numbers.size) == numbers and at == bytes.size
}

test "numbers read back" (numbers: List<u64>) { check_reads_back(numbers) }

test "numbers of every width read back, wherever a group ends" {
  var rng = random.new(1)
  for width in 0..=64 {
    for count in [1, 7, 8, 9, 100, group_size, group_size + 1] {
      check_reads_back(List.filled_by(count, _ => {
        (u64(rng.below(1 << 62)) *% 0x9e37_79b9_7f4a_7c15) & low_bits(width)
      }))
    }
  }
}

test "packed lists are joined by joining their bytes" (first: List<u64>, second: List<u64>) {
  var bytes = List<u8>(), at: Size = 0
  put(edit bytes, first)
  put(edit bytes, second)
  expect read(bytes, edit at, first.size + second.size) == first + second
}

test "a number takes only the bits of its group's range" {
  var bytes = List<u8>()
  put(edit bytes, List.filled_by(group_size, i => u64(1_000_000 + i % 8)))
  expect bytes.size == header_size + group_size * 3 / 8
}
