// A sample's bins, laid out for the quick, approximate sums that src/rehearsal.stet needs. Widths
// are measured from the sample's mean, and counts are fractions of its fibers.
import masks
import math { tau }
import ./curve { Pair }
import ./histogram { Bin }

pub const lanes = 16

pub type Row = [F32; lanes]

pub const zeros: Row = [0.0; lanes]

// Sixteen bins side by side. `moments` has their fibers, times their widths to the powers 0 to 2.
// A lane that's only padding has no fibers, so it adds nothing.
type Block { widths: Row = zeros, moments: [Row; 3] = [zeros; 3] }

pub type Sketch { pub readonly center: F64, pub readonly variance: F64, blocks: List<Block> }

pub simd fn Sketch.new(bins: [Bin]) -> Sketch {
  require not bins.is_empty()

  [fibers, total, squares] = raw_moments(bins)
  (center, per_fiber) = (total / fibers, 1.0 / fibers)
  var blocks = List.filled(bins.size.ceil_div(lanes), Block {})
  for at, edit block in blocks {
    for lane, bin in bins.chunk_up_to(at, lanes) {
      (width, part) = (bin.width - center, F64(bin.fibers) * per_fiber)
      block.widths[lane] = F32(width)
      block.moments[0][lane] = F32(part)
      block.moments[1][lane] = F32(part * width)
      block.moments[2][lane] = F32(part * width * width)
    }
  }

  Sketch { center, variance: squares / fibers - center * center, blocks }
}

// The number of fibers, the sum of their widths, and the sum of the squares of those.
inline fn raw_moments(bins: [Bin]) -> [F64; 3] {
  var fibers = 0.0, total = 0.0, squares = 0.0
  for bin in bins {
    fibers += F64(bin.fibers)
    total += F64(bin.fibers) * bin.width
    squares += F64(bin.fibers) * bin.width * bin.width
  }

  [fibers, total, squares]
}

// One curve's part of the moments, with a running sum in each lane. `log_odds` has the coefficients
// of a quadratic in the width, which is the base 2 logarithm of the odds against that curve.
pub inline fn Sketch.accumulate(self, log_odds: [F32; 3]) -> [Row; 3] {
  var sums = [zeros; 3]
  for block in @blocks {
    for lane in 0..lanes {
      part = chance_at(block.widths[lane], log_odds)
      for power in 0..3 {
        sums[power][lane] = part.mul_add(block.moments[power][lane], sums[power][lane])
      }
    }
  }

  sums
}

// Visits each bin with its lane, its width, its fibers and the curve's part of those.
pub inline fn Sketch.each_bin(self, log_odds: [F32; 3], visit: fn(masks.Lane16, F32, F32, F32)) {
  for block in @blocks {
    for lane in 0..lanes {
      width = block.widths[lane]
      visit(lane, width, block.moments[0][lane], chance_at(width, log_odds))
    }
  }
}

inline fn chance_at(width: F32, log_odds: [F32; 3]) -> F32 {
  chance(width.mul_add(log_odds[2], log_odds[1]).mul_add(width, log_odds[0]))
}

// These odds are e^30, as in src/moments.stet.
const max_log_odds = F32(43.280_85)

// Adding this rounds a float to a whole number, and leaves 127 more than that in its low bits.
const rounder = F32((3 << 22) + 127)

// 1 / (1 + 2^log_odds), to within a millionth of itself. The power of the fractional part is taken
// as a ratio of two quadratics, so that it shares the one division.
inline fn chance(log_odds: F32) -> F32 {
  // Unlike `clamp`, these leave no NaN, which makes `bits` free.
  at_least = if log_odds > -max_log_odds { log_odds } else { -max_log_odds }
  exponent = if at_least < max_log_odds { at_least } else { max_log_odds }
  rounded = exponent + rounder
  fraction = exponent - (rounded - rounder)
  even = fraction.mul_add(fraction, 25.039_062)
  (above, below) = (fraction.mul_add(8.677_823, even), fraction.mul_add(-8.677_823, even))
  below / F32.from_bits(rounded.bits() <<% 23).mul_add(above, below)
}

// The mean of `of_width` over the fibers. It's given each width's distance from the center.
inline fn Sketch.average(self, of_width: fn(F32) -> F32) -> F64 {
  var sums = zeros
  for block in @blocks {
    for lane in 0..lanes {
      sums[lane] += block.moments[0][lane] * of_width(block.widths[lane])
    }
  }

  F64(sums.sum())
}

pub simd fn Sketch.skewness(self) -> F64 {
  @average(width => width * width * width) / (@variance * @variance.sqrt())
}

// The log-likelihood of two curves, for each fiber.
pub simd fn Sketch.score(self, curves: Pair) -> F64 {
  [a, b] = curves
  (mean_a, mean_b) = (F32(a.mean - @center), F32(b.mean - @center))
  (peak_a, peak_b) = (F32(a.log_height(a.mean)), F32(b.log_height(b.mean)))
  (falloff_a, falloff_b) = (F32(0.5 / (a.spread * a.spread)), F32(0.5 / (b.spread * b.spread)))
  @average(width => {
    log_a = peak_a - falloff_a * (width - mean_a) * (width - mean_a)
    log_b = peak_b - falloff_b * (width - mean_b) * (width - mean_b)
    max(log_a, log_b) + (1.0 + max(-(log_a - log_b).abs(), -30.0).exp()).ln()
  })
}

// The log-likelihood of one normal or log-normal curve, whichever is better, for each fiber.
pub simd fn Sketch.one_population_score(self, min_spread: F64) -> F64 {
  spread = max(@variance.sqrt(), min_spread)
  as_bell = -(spread * tau.sqrt()).ln() - 0.5 * @variance / (spread * spread)

  per_center = F32(1.0 / @center)
  log_mean = @average(width => (1.0 + width * per_center).ln())
  log_variance = @average(width => square((1.0 + width * per_center).ln() - F32(log_mean)))
  max(as_bell, -(log_mean + (@center * (log_variance * tau).sqrt()).ln() + 0.5))
}

pub inline fn square(number: F32) -> F32 { number * number }

// Each row's sum.
pub inline fn sum_each(rows: [Row; lanes]) -> Row {
  var parts = [zeros; 8]
  for at in 0..8 { parts[at] = add_neighbors(rows[2 * at], rows[2 * at + 1]) }
  for at in 0..4 { parts[at] = add_neighbors(parts[2 * at], parts[2 * at + 1]) }
  add_neighbors(add_neighbors(parts[0], parts[1]), add_neighbors(parts[2], parts[3]))
}

inline fn add_neighbors(first: Row, second: Row) -> Row {
  var both = [F32(0); 2 * lanes], sums = zeros
  for lane in 0..lanes { both[lane] = first[lane] }
  for lane in 0..lanes { both[lanes + lane] = second[lane] }
  for lane in 0..lanes { sums[lane] = both[2 * lane] + both[2 * lane + 1] }
  sums
}
