// The fit's hot loop: shares each bin between two curves, and adds up their weighted moments.
import ./curve { Pair }
import ./histogram { Bin }

// The number of running sums sets the order of the additions, and so the fit's last digits.
const lanes = 8
const block_bins = 2 * lanes

type Row = [F32; lanes]

// Sixteen bins side by side. One that's only padding has no fibers, so it adds nothing. `odds` and
// `fibers_of_a` carry results from one pass of a round to the next.
pub type Block {
  widths: [F32; block_bins] = [0.0; block_bins],
  fibers: [F32; block_bins] = [0.0; block_bins],
  odds: [F32; block_bins] = [0.0; block_bins],
  fibers_of_a: [F32; block_bins] = [0.0; block_bins],
}

// A curve's part of the fibers, and the sums of their distances from its mean and of the squares of
// those. Measuring from the mean, and not from 0, is what makes 32-bit floats precise enough.
pub data Moments { fibers: F64, distance: F64, squared_distance: F64 }

// Longer odds than e^30 change no sum that matters, and would lead to slow subnormal floats.
const max_log_odds = F32(30)

pub fn to_blocks(bins: [Bin]) -> List<Block> {
  var blocks = List.filled(bins.size.ceil_div(block_bins), Block {})
  for at, bin in bins {
    blocks[at / block_bins].widths[at % block_bins] = F32(bin.width)
    blocks[at / block_bins].fibers[at % block_bins] = F32(bin.fibers)
  }

  blocks
}

// Moments, with a running sum in each lane.
type LaneSums {
  fibers: Row = [0.0; lanes],
  distance: Row = [0.0; lanes],
  squared_distance: Row = [0.0; lanes],
}

inline fn LaneSums.add(edit self, lane: Int, fibers: F32, distance: F32) {
  require 0 <= lane < lanes

  @fibers[lane] += fibers
  @distance[lane] += fibers * distance
  @squared_distance[lane] += fibers * (distance * distance)
}

inline fn LaneSums.total(self) -> Moments {
  Moments {
    fibers: sum_lanes(@fibers),
    distance: sum_lanes(@distance),
    squared_distance: sum_lanes(@squared_distance),
  }
}

inline fn sum_lanes(row: Row) -> F64 {
  F64(((row[0] + row[4]) + (row[2] + row[6])) + ((row[1] + row[5]) + (row[3] + row[7])))
}

// Shares each bin's fibers between the curves, in proportion to their heights there. Several short
// passes are quicker than one long one, in which each step would wait for the last.
pub simd fn accumulate(edit blocks: [Block], curves: Pair) -> [Moments; 2] {
  [a, b] = curves
  (mean_a, mean_b) = (F32(a.mean), F32(b.mean))
  (falloff_a, falloff_b) = (F32(0.5 / (a.spread * a.spread)), F32(0.5 / (b.spread * b.spread)))
  log_peak_ratio = F32((b.share * a.spread) / (a.share * b.spread)).ln()

  for edit block in blocks {
    for at in 0..block_bins {
      (from_a, from_b) = (block.widths[at] - mean_a, block.widths[at] - mean_b)
      log_odds = log_peak_ratio + falloff_a * (from_a * from_a) - falloff_b * (from_b * from_b)
      block.odds[at] = log_odds.clamp(-max_log_odds, max_log_odds)
    }
  }

  for edit block in blocks {
    for at in 0..block_bins { block.odds[at] = block.odds[at].exp() }
  }

  for edit block in blocks {
    for at in 0..block_bins {
      block.fibers_of_a[at] = block.fibers[at] / (1.0 + block.odds[at])
    }
  }

  var sums_a = LaneSums {}, sums_b = LaneSums {}
  for block in blocks {
    for half in 0..2 {
      for lane in 0..lanes {
        at = half * lanes + lane
        sums_a.add(lane, block.fibers_of_a[at], block.widths[at] - mean_a)
        sums_b.add(lane, block.fibers_of_a[at] * block.odds[at], block.widths[at] - mean_b)
      }
    }
  }

  [sums_a.total(), sums_b.total()]
}
