import random
import system { FakeDisk }
import ./clip { BadLine, Clip, Collector }

with Fs, Disk, FileInfo, FileControl = FakeDisk.new()

// Returns the clip and its number of lines, which the complaint about a further line gives away.
fn collect(batches: [Batch]) -> (Clip, Int) {
  var collector = Collector.new()
  for batch in batches { collector.add(batch) }
  collector.add(clip.grade_batch("bad", 30)) catch BadLine(bad) {
    return (collector.finish(), bad.line - 1)
  }

  panic("a bad line was accepted")
}

test "the pieces have every line once, wherever the file is cut" (seed: u32) {
  var rng = random.new(seed), text = ""
  for number in 0..=rng.below(8) {
    fleece = "{number},1,20{",40.5".repeat(rng.below([2, 140][rng.below(2)]))}"
    text.add(if rng.chance(0.5) { fleece } else { " ".repeat(rng.below([1, 4][rng.below(2)])) })
    text.push('\n')
  }

  if rng.chance(0.5) {
    text.add(if rng.chance(0.5) { "z,1,25" } else { " " })
  }

  piece_size = 1 + rng.below([4, 2000][rng.below(2)])
  buffer_size = 1 + rng.below([4, 2000][rng.below(2)])

  Fs.files["clip.csv"] = text.bytes
  file = io.open("clip.csv")
  batches = cut(text.size, piece_size).map(piece => grade(file, piece, buffer_size, 30))
  expect collect(batches) == collect([clip.grade_batch(text, 30)])
}

test "a piece is refused if the file has lost any of its last line" {
  text = "a,1,20,40\n"
  Fs.files["clip.csv"] = text.bytes[..each(0..text.size)]
  piece = Piece { start: 0, end: 1, file_size: text.size }
  expect grade(io.open("clip.csv"), piece, each(1, 100), 30) fails FileShrank { .. }
}
