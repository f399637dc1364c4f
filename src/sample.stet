// One fleece's wool, made ready to have curves fitted to it. The coats are judged from this alone,
// so they can't depend on the fleece's dust, or on anything about its kemp but the number of
// fibers.
import ./fibers { count_above }
import ./histogram { Bin, count_fibers, fibers_below, fibers_in, widths_below }
import ./scale { min_spread_for, rounding_step }
import ./specks { count_speck_bins }
import ./strays { without_strays }
import ./units { Nanometers }
import ./wool { count_kemp, is_wool, pick_wool }

pub const min_fibers = 100

pub type Sample {
  pub readonly wool: List<Nanometers>,
  pub readonly kemp_fibers: Size,
  // These leave out strays and specks, and a sample that's too small has none.
  pub readonly bins: List<Bin>,
  pub readonly binned_fibers: Int,
  pub readonly step: F64,
}
  claim @binned_fibers == fibers_in(@bins) and histogram.are_in_order(@bins)
  // On either side of any bin, the others have no more fibers than there are widths.
  claim every number: Int {
    0 <= widths_below(@wool, number) - fibers_below(@bins, number) <= @wool.size - @binned_fibers
  }

pub spec fn Sample.is_from(self, widths: [Nanometers]) -> Bool {
  @wool == widths.filter(width => 5000 <= width <= 90_000)
    and @kemp_fibers == widths.count(width => width > 90_000)
}

pub fn Sample.new(widths: [Nanometers]) -> Sample {
  claim result.is_from(widths)

  Sample.of_wool(pick_wool(widths), kemp_fibers: count_kemp(widths))
}

// Wherever dust is added, the sample stays the same.
pub proof fn dust_changes_nothing(clean: [Nanometers], dusty: [Nanometers]) {
  require dusty.filter(width => width >= 5000) == clean.filter(width => width >= 5000)
  claim if Sample.new(clean) returns before and Sample.new(dusty) returns after {
    identical(after, before)
  }

  dust_is_left_out(clean)
  dust_is_left_out(dusty)
}

proof fn dust_is_left_out(widths: [Nanometers]) {
  claim widths.filter(width => width >= 5000).filter(is_wool) == widths.filter(is_wool)
  claim count_above(widths.filter(width => width >= 5000), 90_000) == count_above(widths, 90_000)

  if widths.size > 0 { dust_is_left_out(widths[..widths.size - 1]) }
}

fn Sample.of_wool(take wool: List<Nanometers>, kemp_fibers: Size) -> Sample {
  var bins = if wool.size < min_fibers { List<Bin>() } else { histogram.gather(wool) }
  spec all = bins
  if not bins.is_empty() { bins.truncate(without_strays(bins).size) }
  spec strays = all[bins.size..]
  prove every number: Int { 0 <= fibers_below(strays, number) <= fibers_in(strays) }
  step = rounding_step(bins, count_fibers(bins))
  spec kept = bins
  bins.remove_range(0, count_speck_bins(bins, step))
  spec specks = kept[..kept.size - bins.size]
  prove identical(kept, specks + bins)
  prove every number: Int { 0 <= fibers_below(specks, number) <= fibers_in(specks) }
  Sample { wool, kemp_fibers, bins, binned_fibers: count_fibers(bins), step }
}

pub fn Sample.min_spread(self) -> F64 { min_spread_for(@step) }
