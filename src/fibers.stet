// Exact counts and sums over a fleece's measured fibers.
import cpu/simd512
import ./units { Nanometers }

// Counting in 32 bits fits twice as many fibers in a vector as counting in an Int does.
const block_size = 1 << 16

// Counts the fibers that are wider than the limit.
pub simd fn count_coarse(widths: [Nanometers], limit: Nanometers) -> Size {
  claim result == widths.count(width => width > limit)

  simd512.enable()
  var coarse: Size = 0, at: Size = 0
  while at < widths.size {
    end = min(at + block_size, widths.size)
    coarse += count_block(widths[at..end], limit)
    at = end
  }

  coarse
}

inline fn count_block(block: [Nanometers], limit: Nanometers) -> u32 {
  require block.size <= block_size
  claim result == block.count(width => width > limit)

  var coarse: u32 = 0
  for width in block {
    coarse += if width > limit { 1 } else { 0 }
  }

  coarse
}

// Like `count_coarse` for each of several limits, in one pass.
pub simd fn count_above_each(widths: [Nanometers], limits: [Nanometers; 4]) -> [Size; 4] {
  simd512.enable()
  var counts = [Size(0); 4]
  for block in widths.chunks(block_size) {
    for which, count in count_block_each(block, limits) { counts[which] += count }
  }

  counts
}

// With the counts in separate variables, the compiler can see that none of them overflows.
inline fn count_block_each(block: [Nanometers], limits: [Nanometers; 4]) -> [u32; 4] {
  require block.size <= block_size

  var first: u32 = 0, second: u32 = 0, third: u32 = 0, fourth: u32 = 0
  for width in block {
    first += if width > limits[0] { 1 } else { 0 }
    second += if width > limits[1] { 1 } else { 0 }
    third += if width > limits[2] { 1 } else { 0 }
    fourth += if width > limits[3] { 1 } else { 0 }
  }

  [first, second, third, fourth]
}

// Adds up the widths, in nanometers.
pub simd fn total_width(widths: [Nanometers]) -> Int {
  claim result == widths.sum()

  simd512.enable()
  var total = 0
  for width in widths { total += width }
  total
}
