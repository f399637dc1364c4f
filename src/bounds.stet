// Bounds the number of a sample's wool fibers above a limit, from its bins alone. Only the bin that
// the limit falls in can have fibers on both sides of it.
import ./fibers { count_above }
import ./histogram { Bin, bin_number, count_fibers, fibers_below, fibers_in, widths_below }
import ./sample { Sample }
import ./units { Nanometers }

pub fn fewest_above_each(sample: Sample, limits: [Nanometers; 4]) -> [Size; 4] {
  claim every at in 0..4 { result[at] <= count_above(sample.wool, limits[at]) } by {
    bins_bound_count(sample.wool, limits[at])
  }

  var counts = count_below_each(sample, limits, extra_bins: 1)
  for edit count in counts { count = sample.binned_fibers - count }
  counts
}

pub fn most_above_each(sample: Sample, limits: [Nanometers; 4]) -> [Size; 4] {
  claim every at in 0..4 { result[at] >= count_above(sample.wool, limits[at]) } by {
    bins_bound_count(sample.wool, limits[at])
  }

  var counts = count_below_each(sample, limits, extra_bins: 0)
  for edit count in counts { count = sample.wool.size - count }
  counts
}

proof fn bins_bound_count(widths: [Nanometers], limit: Nanometers) {
  claim widths_below(widths, bin_number(limit))
    <= widths.size - count_above(widths, limit)
    <= widths_below(widths, bin_number(limit) + 1)

  if widths.first() is some(width) {
    histogram.numbers_rise(min(width, limit), max(width, limit))
    bins_bound_count(widths[1..], limit)
  }
}

// Counts the fibers in the bins before each limit's own, and in `extra_bins` more.
fn count_below_each(sample: Sample, limits: [Nanometers; 4], extra_bins: Int) -> [Size; 4] {
  require limits.is_sorted()
  claim every at in 0..4 {
    result[at] == fibers_below(sample.bins, bin_number(limits[at]) + extra_bins)
  }

  var counts = [Size(0); 4], counted: Size = 0, below = 0
  for at, limit in limits {
    invariant counted <= sample.bins.size and below == fibers_in(sample.bins[..counted])

    number = extra_bins + bin_number(limit)
    end = sample.bins.partition_point(bin => bin.number < number)
    proof cut_at_number(sample.bins, end, number)
    below += count_fibers(sample.bins[counted..end])
    (counts[at], counted) = (below, end)
  }

  counts
}

proof fn cut_at_number(bins: [Bin], end: Int, number: Int) {
  require 0 <= end <= bins.size, every at, bin in bins { (at < end) == (bin.number < number) }
  claim fibers_below(bins, number) == fibers_in(bins[..end])

  if bins.size > 0 {
    cut_at_number(bins[..bins.size - 1], min(end, bins.size - 1), number)
  }
}
