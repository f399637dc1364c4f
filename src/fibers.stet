// Exact counts and sums over a fleece's measured fibers.
import cpu/simd512
import ./units { Nanometers }

// Counting in 32 bits fits twice as many fibers in a vector as counting in an Int does.
const block_size = 1 << 16

// Counts the fibers that are wider than the limit.
pub simd fn count_coarse(widths: [Nanometers], limit: Nanometers) -> Size {
  claim result == widths.count(width => width > limit)

  simd512.enable()
  var coarse: Size = 0, at: Size = 0
  while at < widths.size {
    end = min(at + block_size, widths.size)
    coarse += count_block(widths[at..end], limit)
    at = end
  }

  coarse
}

inline fn count_block(block: [Nanometers], limit: Nanometers) -> u32 {
  require block.size <= block_size
  claim result == block.count(width => width > limit)

  var coarse: u32 = 0
  for width in block {
    coarse += if width > limit { 1 } else { 0 }
  }

  coarse
}

// Like `count_coarse` for each of several limits, in one pass.
pub simd fn count_above_each(widths: [Nanometers], limits: [Nanometers; 8]) -> [Size; 8] {
  simd512.enable()
  var counts = [Size(0); 8]
  for block in widths.chunks(block_size) {
    var rows = [[u32(0); 16]; 8], at: Size = 0
    while at + 16 <= block.size {
      for which in 0..8 {
        for lane in 0..16 { rows[which][lane] +%= u32(block[at + lane] > limits[which]) }
      }

      at += 16
    }

    for which in 0..8 {
      counts[which] += rows[which].sum() + block[at..].count(width => width > limits[which])
    }
  }

  counts
}

// Adds up the widths, in nanometers.
pub simd fn total_width(widths: [Nanometers]) -> Int {
  claim result == widths.sum()

  simd512.enable()
  var total = 0
  for width in widths { total += width }
  total
}
