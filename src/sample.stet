// One fleece's wool, made ready to have curves fitted to it. The coats are judged from this alone,
// so they can't depend on the fleece's dust, or on anything about its kemp but the number of
// fibers.
import masks
import ./fibers { count_above, count_wider }
import ./histogram { Bin, bin_number, count_fibers, fibers_below, fibers_in, widths_below }
import ./mixture
import ./units { Nanometers, nanometers_per_micron }

pub const min_fibers = 100

// Anything finer than wool is dust, and anything coarser is kemp.
const finest_wool: Nanometers = 5000
const coarsest_wool: Nanometers = 90_000

pub type Sample {
  pub readonly wool: List<Nanometers>,
  pub readonly kemp_fibers: Size,
  // These leave out strays and specks, and a sample that's too small has none.
  pub readonly bins: List<Bin>,
  pub readonly binned_fibers: Int,
  pub readonly step: F64,
}
  claim @binned_fibers == fibers_in(@bins) and histogram.are_in_order(@bins)
  // On either side of any bin, the others have no more fibers than there are widths.
  claim every number: Int {
    0 <= widths_below(@wool, number) - fibers_below(@bins, number) <= @wool.size - @binned_fibers
  }

pub spec fn Sample.is_from(self, widths: [Nanometers]) -> Bool {
  @wool == widths.filter(width => 5000 <= width <= 90_000)
    and @kemp_fibers == widths.count(width => width > 90_000)
}

pub fn Sample.new(widths: [Nanometers]) -> Sample {
  claim result.is_from(widths)

  Sample.of_wool(pick_wool(widths), kemp_fibers: count_wider(widths, coarsest_wool))
}

// Wherever dust is added, the sample stays the same.
pub proof fn dust_changes_nothing(clean: [Nanometers], dusty: [Nanometers]) {
  require dusty.filter(width => width >= 5000) == clean.filter(width => width >= 5000)
  claim if Sample.new(clean) returns before and Sample.new(dusty) returns after {
    identical(after, before)
  }

  dust_is_left_out(clean)
  dust_is_left_out(dusty)
}

proof fn dust_is_left_out(widths: [Nanometers]) {
  claim widths.filter(width => width >= 5000).filter(is_wool) == widths.filter(is_wool)
  claim count_above(widths.filter(width => width >= 5000), 90_000) == count_above(widths, 90_000)

  if widths.size > 0 { dust_is_left_out(widths[..widths.size - 1]) }
}

pub inline fn is_wool(width: Nanometers) -> Bool { finest_wool <= width <= coarsest_wool }

// Most blocks are all wool, and those are tested and copied with vectors.
simd fn pick_wool(widths: [Nanometers]) -> List<Nanometers> {
  claim result == widths.filter(is_wool)

  var wool = List<Nanometers>(), at: Size = 0
  wool.reserve_exact(widths.size)
  while at + 32 <= widths.size {
    invariant wool == widths[..at].filter(is_wool)

    block = widths[at..at + 32]
    if masks.bitmask_x32(lane => not is_wool(block[lane])) == 0 {
      wool.extend(block)
    } else {
      push_wool(edit wool, block)
    }

    at += 32
  }

  push_wool(edit wool, widths[at..])
  wool
}

inline fn push_wool(edit wool: List<Nanometers>, widths: [Nanometers]) {
  claim wool == old wool + widths.filter(is_wool)

  for width in widths {
    if is_wool(width) { wool.push(width) }
  }
}

fn Sample.of_wool(take wool: List<Nanometers>, kemp_fibers: Size) -> Sample {
  var bins = if wool.size < min_fibers { List<Bin>() } else { histogram.gather(wool) }
  spec all = bins
  if not bins.is_empty() { bins.truncate(without_strays(bins).size) }
  spec strays = all[bins.size..]
  prove every number: Int { 0 <= fibers_below(strays, number) <= fibers_in(strays) }
  step = rounding_step(bins, count_fibers(bins))
  spec kept = bins
  bins.remove_range(0, count_speck_bins(bins, step))
  spec specks = kept[..kept.size - bins.size]
  prove identical(kept, specks + bins)
  prove every number: Int { 0 <= fibers_below(specks, number) <= fibers_in(specks) }
  Sample { wool, kemp_fibers, bins, binned_fibers: count_fibers(bins), step }
}

pub fn Sample.min_spread(self) -> F64 { min_spread_for(@step) }

// A curve much narrower than a step could sit on one reading, and take the rounding for a coat.
fn min_spread_for(step: F64) -> F64 { max(0.6 * step, 0.5) }

// These two bound the number of wool fibers above each limit. Only the bin that a limit falls in
// can have fibers on both sides of it.
pub fn Sample.fewest_above_each(self, limits: [Nanometers; 4]) -> [Size; 4] {
  claim every at in 0..4 { result[at] <= count_above(@wool, limits[at]) } by {
    bins_bound_count(@wool, limits[at])
  }

  var counts = @count_below_each(limits, extra_bins: 1)
  for edit count in counts { count = @binned_fibers - count }
  counts
}

pub fn Sample.most_above_each(self, limits: [Nanometers; 4]) -> [Size; 4] {
  claim every at in 0..4 { result[at] >= count_above(@wool, limits[at]) } by {
    bins_bound_count(@wool, limits[at])
  }

  var counts = @count_below_each(limits, extra_bins: 0)
  for edit count in counts { count = @wool.size - count }
  counts
}

proof fn bins_bound_count(widths: [Nanometers], limit: Nanometers) {
  claim widths_below(widths, bin_number(limit))
    <= widths.size - count_above(widths, limit)
    <= widths_below(widths, bin_number(limit) + 1)

  if widths.first() is some(width) {
    histogram.numbers_rise(min(width, limit), max(width, limit))
    bins_bound_count(widths[1..], limit)
  }
}

// Counts the fibers in the bins before each limit's own, and in `extra_bins` more.
fn Sample.count_below_each(self, limits: [Nanometers; 4], extra_bins: Int) -> [Size; 4] {
  require limits.is_sorted()
  claim every at in 0..4 {
    result[at] == fibers_below(@bins, bin_number(limits[at]) + extra_bins)
  }

  var counts = [Size(0); 4], counted: Size = 0, below = 0
  for at, limit in limits {
    invariant counted <= @bins.size and below == fibers_in(@bins[..counted])

    number = extra_bins + bin_number(limit)
    end = @bins.partition_point(bin => bin.number < number)
    proof cut_at_number(@bins, end, number)
    below += count_fibers(@bins[counted..end])
    (counts[at], counted) = (below, end)
  }

  counts
}

proof fn cut_at_number(bins: [Bin], end: Int, number: Int) {
  require 0 <= end <= bins.size, every at, bin in bins { (at < end) == (bin.number < number) }
  claim fibers_below(bins, number) == fibers_in(bins[..end])

  if bins.size > 0 {
    cut_at_number(bins[..bins.size - 1], min(end, bins.size - 1), number)
  }
}

// Leaves out widths that are more than twice the 99th percentile. One bit of straw in a scan would
// otherwise take a curve for itself, and hide a real second coat.
fn without_strays(bins: [Bin]) -> [Bin] {
  require not bins.is_empty()

  var at = bins.size - 1, to_pass = count_fibers(bins) / 100
  while bins[at].fibers <= to_pass {
    to_pass -= bins[at].fibers
    at -= 1
  }

  widest = 2.0 * bins[at].width
  bins[..bins.partition_point(bin => bin.width <= widest)]
}

// Specks are under this many microns, and under this share of the wool. More may be a coat.
const speck_limit = 10
const max_speck_share = 0.05

// There are more of them than a coat's tail would have, by this many standard errors.
const min_speck_errors = 2.5

// If the outer curve's spread is over this part of its mean, they also have to be this many times
// as dense as the widths just above them would be with one more fiber.
const broad_spread = 0.25
const min_speck_drop = 3.0

// How many of the first bins hold specks. The outer coat's curve would stretch to reach them, and
// hide a split.
fn count_speck_bins(bins: [Bin], step: F64) -> Size {
  for limit in reverse 6..=speck_limit {
    below = bins.partition_point(bin => bin.width < F64(limit))
    if below == 0 { break }
    if are_specks(bins[..below], bins[below..], F64(limit), step) { return below }
  }

  0
}

// Counts three equal bands, as src/coats.stet does for a hollow. The first ends at `limit`.
fn are_specks(below: [Bin], above: [Bin], limit: F64, step: F64) -> Bool {
  specks = F64(count_fibers(below))
  if specks >= max_speck_share * (specks + F64(count_fibers(above))) { return false }

  unit = if step > 0.5 { step } else { 1.0 }
  size = ((limit - F64(finest_wool / nanometers_per_micron)) / unit).ceil()
  next = fibers_under(above, limit + size * unit)

  // Specks that lie far below the wool have an empty third band, and stand out all the same.
  beyond = max(fibers_under(above, limit + 2.0 * size * unit) - next, specks)
  shortfall = (specks * beyond).sqrt() - next
  if shortfall <= min_speck_errors * (next + (specks + beyond) / 4.0).sqrt() { return false }

  // A very broad population's own end stands out too. Without it, that would look more distinct.
  specks > min_speck_drop * size * (fibers_under(above, limit + unit) + 1.0)
    or not (mixture.fit_two(above, min_spread_for(step)) is some(fit)
      and fit.coarse.spread > broad_spread * fit.coarse.mean)
}

fn fibers_under(bins: [Bin], microns: F64) -> F64 {
  F64(count_fibers(bins[..bins.partition_point(bin => bin.width < microns)]))
}

const max_step = 10.0

// Estimates the step that the instrument rounded to.
fn rounding_step(bins: [Bin], fibers: Int) -> F64 {
  if is_crowded(bins, fibers) { least_gap(bins) } else { usual_gap(bins) }
}

// Whether a quarter of the fibers can be paired with one in the very next bin. Most samples are
// measured that finely, and have no wide step to look for.
fn is_crowded(bins: [Bin], fibers: Int) -> Bool {
  var pairs = 0
  for at in 1..bins.size {
    (finer, coarser) = (bins[at - 1], bins[at])
    pairs += if coarser.number - finer.number == 1 { min(finer.fibers, coarser.fibers) } else { 0 }
  }

  4 * pairs >= fibers
}

fn least_gap(bins: [Bin]) -> F64 {
  var least = max_step
  for at in 1..bins.size {
    gap = bins[at].width - bins[at - 1].width
    least = if gap < least { gap } else { least }
  }

  least
}

// The lower quartile, over the fibers, of the gap from their bin to one that's at least as full. So
// a few readings between the marks of a scale don't hide its step.
fn usual_gap(bins: [Bin]) -> F64 {
  var gaps = List<(F64, Size)>()
  for at, bin in bins {
    if gap_to_fuller(bins, at) is some(gap) { gaps.push((gap, bin.fibers)) }
  }

  gaps.sort_by(((gap, _)) => gap)
  var to_pass = gaps.sum(((_, fibers)) => fibers) / 4
  for (gap, fibers) in gaps {
    if fibers > to_pass { return min(gap, max_step) }
    to_pass -= fibers
  }

  max_step
}

fn gap_to_fuller(bins: [Bin], at: Size) -> F64? {
  Bin { width, fibers, .. } = bins[at]
  down = bins[..at].last_where(bin => bin.fibers >= fibers).map(bin => width - bin.width)
  up = bins[at + 1..].first_where(bin => bin.fibers >= fibers).map(bin => bin.width - width)
  if down is some(below) and up is some(above) { min(below, above) } else { down else up }
}
