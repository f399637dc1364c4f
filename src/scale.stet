// Estimates the step that an instrument rounded its readings to, in microns.
import ./histogram { Bin }

const max_step = 10.0

pub fn rounding_step(bins: [Bin], fibers: Int) -> F64 {
  if is_crowded(bins, fibers) { least_gap(bins) } else { usual_gap(bins) }
}

// A curve much narrower than a step could sit on one reading, and take the rounding for a coat.
pub fn min_spread_for(step: F64) -> F64 { max(0.6 * step, 0.5) }

// Whether a quarter of the fibers can be paired with one in the very next bin. Most samples are
// measured that finely, and have no wide step to look for.
fn is_crowded(bins: [Bin], fibers: Int) -> Bool {
  var pairs = 0
  for at in 1..bins.size {
    (finer, coarser) = (bins[at - 1], bins[at])
    pairs += if coarser.number - finer.number == 1 { min(finer.fibers, coarser.fibers) } else { 0 }
  }

  4 * pairs >= fibers
}

fn least_gap(bins: [Bin]) -> F64 {
  var least = max_step
  for at in 1..bins.size {
    gap = bins[at].width - bins[at - 1].width
    least = if gap < least { gap } else { least }
  }

  least
}

// The lower quartile, over the fibers, of the gap from their bin to one that's at least as full. So
// a few readings between the marks of a scale don't hide its step.
fn usual_gap(bins: [Bin]) -> F64 {
  var gaps = List<(F64, Size)>()
  for at, bin in bins {
    if gap_to_fuller(bins, at) is some(gap) { gaps.push((gap, bin.fibers)) }
  }

  gaps.sort_by(((gap, _)) => gap)
  var to_pass = gaps.sum(((_, fibers)) => fibers) / 4
  for (gap, fibers) in gaps {
    if fibers > to_pass { return min(gap, max_step) }
    to_pass -= fibers
  }

  max_step
}

fn gap_to_fuller(bins: [Bin], at: Size) -> F64? {
  Bin { width, fibers, .. } = bins[at]
  down = bins[..at].last_where(bin => bin.fibers >= fibers).map(bin => width - bin.width)
  up = bins[at + 1..].first_where(bin => bin.fibers >= fibers).map(bin => bin.width - width)
  if down is some(below) and up is some(above) { min(below, above) } else { down else up }
}
