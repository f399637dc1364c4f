// Exact counts and sums over a fleece's measured fibers.
import masks
import ./units { Nanometers }

// Counting in 32 bits fits twice as many fibers in a vector as counting in an Int does.
const block_size = 1 << 16

// Counts the fibers that are wider than the limit.
pub simd fn count_wider(widths: [Nanometers], limit: Nanometers) -> Size {
  claim result == widths.count(width => width > limit)

  var wider: Size = 0, at: Size = 0
  while at < widths.size {
    end = min(at + block_size, widths.size)
    wider += count_block(widths[at..end], limit)
    at = end
  }

  wider
}

inline fn count_block(block: [Nanometers], limit: Nanometers) -> u32 {
  require block.size <= block_size
  claim result == block.count(width => width > limit)

  var wider: u32 = 0
  for width in block {
    wider += if width > limit { 1 } else { 0 }
  }

  wider
}

pub spec fn count_above(widths: [Nanometers], limit: Nanometers) -> Int {
  widths.count(width => width > limit)
}

// Like `count_wider` for each of several limits, in one pass.
pub simd fn count_wider_each(widths: [Nanometers], limits: [Nanometers; 4]) -> [Size; 4] {
  claim every which in 0..4 { result[which] == count_above(widths, limits[which]) }

  var counts = [Size(0); 4], at: Size = 0
  while at + 32 <= widths.size {
    invariant every which in 0..4 { counts[which] == count_above(widths[..at], limits[which]) }

    var row = [Nanometers(0); 32]
    for lane in 0..32 { row[lane] = widths[at + lane] }
    for which in 0..4 { counts[which] += count_row(row, limits[which]) }
    at += 32
  }

  for which in 0..4 {
    counts[which] += widths[at..].count(width => width > limits[which])
  }

  counts
}

inline fn count_row(row: [Nanometers; 32], limit: Nanometers) -> Int {
  claim result == count_above(row, limit)

  masks.bitmask_x32(lane => row[lane] > limit).count_ones()
}

// Adds up the widths, in nanometers.
pub simd fn total_width(widths: [Nanometers]) -> Int {
  claim result == widths.sum()

  var total = 0
  for width in widths { total += width }
  total
}
