import random

test "the pieces have every line once, wherever the file is cut" (seed: u32) {
  var rng = random.new(seed), file = List<u8>()
  for _ in 0..=rng.below(8) {
    file.grow_by(rng.below([1, 4, 700][rng.below(3)]), u8('a' + rng.below(26)))
    file.push('\n')
  }

  if rng.chance(0.5) { file.push('z') }
  piece_size = 1 + rng.below([4, 2000][rng.below(2)])
  buffer_size = 1 + rng.below([4, 2000][rng.below(2)])

  var lines = List<List<u8>>()
  for start in 0..file.size by piece_size {
    each_line(
      start,
      min(start + piece_size, file.size),
      file.size,
      buffer_size,
      (at, edit buffer) => buffer.copy_from(file[at..at + buffer.size]),
      line => lines.push(line),
    )
  }

  expect lines == (file.strip_suffix("\n") else file).split('\n').map(line => line.list())
}
