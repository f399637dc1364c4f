// One fleece's widths, made ready to have curves fitted to them.
import ./fibers { count_above }
import ./histogram { Bin, bin_number, count_fibers, fibers_below, fibers_in, widths_below }
import ./units { Nanometers, nanometers_per_micron }

pub const min_fibers = 100

pub type Sample {
  pub readonly widths: List<Nanometers>,
  pub readonly bins: List<Bin>,  // These leave out strays, and a sample that's too small has none.
  pub readonly binned_fibers: Int,
  pub readonly step: F64,
}
  claim @binned_fibers == fibers_in(@bins) and histogram.are_in_order(@bins)
  // On either side of any bin, the others have no more fibers than there are widths.
  claim every number: Int {
    0
      <= widths_below(@widths, number) - fibers_below(@bins, number)
      <= @widths.size - @binned_fibers
  }

pub fn Sample.new(take widths: List<Nanometers>) -> Sample {
  claim result.widths == old widths

  var bins = if widths.size < min_fibers { List<Bin>() } else { histogram.gather(widths) }
  spec all = bins
  if not bins.is_empty() { bins.truncate(without_strays(bins).size) }
  spec strays = all[bins.size..]
  prove every number: Int { 0 <= fibers_below(strays, number) <= fibers_in(strays) }
  (binned_fibers, step) = (count_fibers(bins), rounding_step(bins))
  Sample { widths, bins, binned_fibers, step }
}

// A curve much narrower than a step could sit on one reading, and take the rounding for a coat.
pub fn Sample.min_spread(self) -> F64 { max(0.6 * @step, 0.5) }

// These two bound the number of widths above each limit. Only the bin that a limit falls in can
// have fibers on both sides of it.
pub fn Sample.fewest_above_each(self, limits: [Nanometers; 4]) -> [Size; 4] {
  claim every at in 0..4 { result[at] <= count_above(@widths, limits[at]) } by {
    bins_bound_count(@widths, limits[at])
  }

  var counts = @count_below_each(limits, extra_bins: 1)
  for edit count in counts { count = @binned_fibers - count }
  counts
}

pub fn Sample.most_above_each(self, limits: [Nanometers; 4]) -> [Size; 4] {
  claim every at in 0..4 { result[at] >= count_above(@widths, limits[at]) } by {
    bins_bound_count(@widths, limits[at])
  }

  var counts = @count_below_each(limits, extra_bins: 0)
  for edit count in counts { count = @widths.size - count }
  counts
}

proof fn bins_bound_count(widths: [Nanometers], limit: Nanometers) {
  claim widths_below(widths, bin_number(limit))
    <= widths.size - count_above(widths, limit)
    <= widths_below(widths, bin_number(limit) + 1)

  if widths.first() is some(width) {
    histogram.numbers_rise(min(width, limit), max(width, limit))
    bins_bound_count(widths[1..], limit)
  }
}

// Counts the fibers in the bins before each limit's own, and in `extra_bins` more.
fn Sample.count_below_each(self, limits: [Nanometers; 4], extra_bins: Int) -> [Size; 4] {
  require limits.is_sorted()
  claim every at in 0..4 {
    result[at] == fibers_below(@bins, bin_number(limits[at]) + extra_bins)
  }

  var counts = [Size(0); 4], counted: Size = 0, below = 0
  for at, limit in limits {
    invariant counted <= @bins.size and below == fibers_in(@bins[..counted])

    number = extra_bins + bin_number(limit)
    end = @bins.partition_point(bin => bin.number < number)
    proof cut_at_number(@bins, end, number)
    below += count_fibers(@bins[counted..end])
    (counts[at], counted) = (below, end)
  }

  counts
}

proof fn cut_at_number(bins: [Bin], end: Int, number: Int) {
  require 0 <= end <= bins.size, every at, bin in bins { (at < end) == (bin.number < number) }
  claim fibers_below(bins, number) == fibers_in(bins[..end])

  if bins.size > 0 {
    cut_at_number(bins[..bins.size - 1], min(end, bins.size - 1), number)
  }
}

// Leaves out widths that are more than twice the 99th percentile. One bit of straw in a scan would
// otherwise take a curve for itself, and hide a real second coat.
fn without_strays(bins: [Bin]) -> [Bin] {
  require not bins.is_empty()

  var at = bins.size - 1, to_pass = count_fibers(bins) / 100
  while bins[at].fibers <= to_pass {
    to_pass -= bins[at].fibers
    at -= 1
  }

  widest = 2.0 * bins[at].width
  bins[..bins.partition_point(bin => bin.width <= widest)]
}

// Estimates the step that the instrument rounded to, which may be as much as 5 microns.
fn rounding_step(bins: [Bin]) -> F64 {
  var step = 5.0
  for at in 1..bins.size {
    gap = bins[at].width - bins[at - 1].width
    step = if gap < step { gap } else { step }
  }

  step
}
