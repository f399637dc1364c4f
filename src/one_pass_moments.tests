// The one-pass version of src/moments.stet. Their sums have to agree to the last bit, since that
// can decide a printed digit.
import ./curve { Pair }
import ./histogram { Bin }

const lanes = 8

type Row = [F32; lanes]

// Eight bins side by side. A lane that's only padding has no fibers, so it adds nothing.
pub type Block { widths: Row, fibers: Row }

// A curve's part of the fibers, and the sums of their distances from its mean and of the squares of
// those. Measuring from the mean, and not from 0, is what makes 32-bit floats precise enough.
pub data Moments { fibers: F64, distance: F64, squared_distance: F64 }

// Longer odds than e^30 change no sum that matters, and would lead to slow subnormal floats.
const max_log_odds = F32(30)

pub fn to_blocks(bins: [Bin]) -> List<Block> {
  padding = Block { widths: [0.0; lanes], fibers: [0.0; lanes] }
  var blocks = List.filled(bins.size.ceil_div(lanes), padding)
  for at, bin in bins {
    blocks[at / lanes].widths[at % lanes] = F32(bin.width)
    blocks[at / lanes].fibers[at % lanes] = F32(bin.fibers)
  }

  blocks
}

// Moments, with a running sum in each lane.
type LaneSums {
  fibers: Row = [0.0; lanes],
  distance: Row = [0.0; lanes],
  squared_distance: Row = [0.0; lanes],
}

inline fn LaneSums.add(edit self, lane: Int, fibers: F32, distance: F32) {
  require 0 <= lane < lanes

  @fibers[lane] += fibers
  @distance[lane] += fibers * distance
  @squared_distance[lane] += fibers * (distance * distance)
}

inline fn LaneSums.total(self) -> Moments {
  Moments {
    fibers: sum_lanes(@fibers),
    distance: sum_lanes(@distance),
    squared_distance: sum_lanes(@squared_distance),
  }
}

inline fn sum_lanes(row: Row) -> F64 {
  F64(((row[0] + row[4]) + (row[2] + row[6])) + ((row[1] + row[5]) + (row[3] + row[7])))
}

// Shares each bin's fibers between the curves, in proportion to their heights there.
pub simd fn accumulate(blocks: [Block], curves: Pair) -> [Moments; 2] {
  [a, b] = curves
  (mean_a, mean_b) = (F32(a.mean), F32(b.mean))
  (falloff_a, falloff_b) = (F32(0.5 / (a.spread * a.spread)), F32(0.5 / (b.spread * b.spread)))
  log_peak_ratio = F32((b.share * a.spread) / (a.share * b.spread)).ln()

  var sums_a = LaneSums {}, sums_b = LaneSums {}
  for block in blocks {
    for lane in 0..lanes {
      (from_a, from_b) = (block.widths[lane] - mean_a, block.widths[lane] - mean_b)
      log_odds = log_peak_ratio + falloff_a * (from_a * from_a) - falloff_b * (from_b * from_b)
      odds_of_b = log_odds.clamp(-max_log_odds, max_log_odds).exp()
      fibers_of_a = block.fibers[lane] / (1.0 + odds_of_b)
      sums_a.add(lane, fibers_of_a, from_a)
      sums_b.add(lane, fibers_of_a * odds_of_b, from_b)
    }
  }

  [sums_a.total(), sums_b.total()]
}
