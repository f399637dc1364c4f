// One fleece's widths, made ready to have curves fitted to them.
import ./histogram { Bin, count_fibers }
import ./units { Nanometers, nanometers_per_micron }

pub const min_fibers = 100

pub type Sample {
  pub readonly widths: List<Nanometers>,
  pub readonly bins: List<Bin>,  // These leave out strays, and a sample that's too small has none.
  pub readonly binned_fibers: Int,
  pub readonly step: F64,
}

pub fn Sample.new(take widths: List<Nanometers>) -> Sample {
  claim result.widths == old widths

  var bins = if widths.size < min_fibers { List<Bin>() } else { histogram.gather(widths) }
  if not bins.is_empty() { bins.truncate(without_strays(bins).size) }
  (binned_fibers, step) = (count_fibers(bins), rounding_step(bins))
  Sample { widths, bins, binned_fibers, step }
}

// A curve much narrower than a step could sit on one reading, and take the rounding for a coat.
pub fn Sample.min_spread(self) -> F64 { max(0.6 * @step, 0.5) }

// These two bound the number of widths above each limit. Only the bin on either side of a limit can
// have fibers on both sides of it.
pub fn Sample.fewest_above_each(self, limits: [Nanometers; 4]) -> [Size; 4] {
  var counts = @count_below_each(limits, extra_bins: 1)
  for edit count in counts { count = @binned_fibers - count }
  counts
}

pub fn Sample.most_above_each(self, limits: [Nanometers; 4]) -> [Size; 4] {
  var counts = @count_below_each(limits, extra_bins: -1)
  for edit count in counts { count = @widths.size - count }
  counts
}

// Counts the fibers in the bins that stand at or below each limit, and in `extra_bins` more.
fn Sample.count_below_each(self, limits: [Nanometers; 4], extra_bins: Int) -> [Size; 4] {
  require limits.is_sorted()

  var counts = [Size(0); 4], counted: Size = 0, below = 0
  for at, limit in limits {
    microns = F64(limit) / F64(nanometers_per_micron)
    end = (@bins.partition_point(bin => bin.width <= microns) + extra_bins).clamp(0, @bins.size)
    below += count_fibers(@bins[counted..end])
    (counts[at], counted) = (below, end)
  }

  counts
}

// Leaves out widths that are more than twice the 99th percentile. One bit of straw in a scan would
// otherwise take a curve for itself, and hide a real second coat.
fn without_strays(bins: [Bin]) -> [Bin] {
  require not bins.is_empty()

  var at = bins.size - 1, to_pass = count_fibers(bins) / 100
  while bins[at].fibers <= to_pass {
    to_pass -= bins[at].fibers
    at -= 1
  }

  widest = 2.0 * bins[at].width
  bins[..bins.partition_point(bin => bin.width <= widest)]
}

// Estimates the step that the instrument rounded to, which may be as much as 5 microns.
fn rounding_step(bins: [Bin]) -> F64 {
  var step = 5.0
  for at in 1..bins.size {
    gap = bins[at].width - bins[at - 1].width
    step = if gap < step { gap } else { step }
  }

  step
}
