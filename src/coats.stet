// Decides whether a sample supports two distinct coats. Two curves can be fitted to nearly
// anything, so a fit alone is no reason to report a split.
import math { tau }
import ./curve { Curve, Pair, Range }
import ./fibers { count_above_each }
import ./forecast { Forecast }
import ./histogram { Bin, count_fibers }
import ./mixture { sum_over_fibers }
import ./sample { Sample, min_fibers }
import ./units { Nanometers, Percent, RoughMicrons, nanometers_per_micron }

pub type Coats = split(Split) | no_split(Doubt)

// Only this module can make one. It's packed, since most fleeces have one. The share is the
// undercoat's, in hundredths of a percent, and the rest are in tenths of a micron.
pub type Split { share: u16 where it <= 10_000, means: [u32; 2], spreads: [u32; 2] }

pub data Coat { share: Percent, mean: RoughMicrons, spread: RoughMicrons }

pub table Doubt  | message: Str {
  small_sample   | "too few fibers"
  one_population | "one population"
  tiny_coat      | "second coat too small"
  indistinct     | "coats not distinct"
}

const min_coat_fibers = 20.0
const min_coat_share = 0.02

// How much the Bayesian information criterion has to favor two curves. 10 is "very strong
// evidence".
pub const min_evidence = 10.0

// Ashman's D, which is the gap between the means in typical spreads. 2 is the usual threshold.
const min_separation = 2.0

// The hollow between two coats has to be this deep, with this many standard errors to spare.
const min_hollow_depth = 0.05
const min_hollow_errors = 2.5

// The sample's forecast only saves work. The verdict is the same with `:unknown`.
pub fn separate(sample: Sample, forecast: Forecast) -> Coats {
  claim if sample.widths.size < 100 { result is :no_split(_) }

  if sample.widths.size < min_fibers { return :no_split(:small_sample) }

  match forecast {
    :one_population => :no_split(:one_population)
    :first_start(range) => judge(sample, range)
      else judge_exact(sample, mixture.fit_from_first_start(sample.bins, sample.min_spread()))
    :unknown => fit_and_judge(sample)
  }
}

fn fit_and_judge(sample: Sample) -> Coats {
  fit = mixture.fit_two(sample.bins, sample.min_spread()) else return :no_split(:one_population)
  gain = fit.log_likelihood - one_population_log_likelihood(sample.bins, sample.min_spread())
  if not evidence(gain, sample.binned_fibers) >= min_evidence { return :no_split(:one_population) }

  judge_exact(sample, [fit.fine, fit.coarse])
}

// `gain` is how much the log-likelihood of two curves exceeds that of one population.
pub fn evidence(gain: F64, fibers: Int) -> F64 {
  extra_parameters = 3.0
  2.0 * gain - extra_parameters * F64(fibers).ln()
}

fn judge_exact(sample: Sample, curves: Pair) -> Coats {
  judge(sample, Range { low: curves, high: curves }) else panic("one fit has one verdict")
}

// The verdict on two curves that have enough evidence, with the fine one first. It's none if it
// might depend on where in the range they are.
fn judge(sample: Sample, range: Range) -> Coats? {
  (closest, farthest) = (range.closest(), range.farthest())
  reason = doubt(closest, sample.binned_fibers)
  if reason != doubt(farthest, sample.binned_fibers) { return none }
  if reason is some(sure) { return :no_split(sure) }
  if not (try has_hollow(sample, range)) { return :no_split(:indistinct) }

  split = Split.new(range.low)
  if split == Split.new(range.high) { :split(split) } else { none }
}

// The reason not to trust a fit, if there's any. Each test is worded so that a NaN fails it.
fn doubt(curves: Pair, fibers: Int) -> Doubt? {
  [fine, coarse] = curves
  share = min(fine.share, coarse.share)
  if not (share >= min_coat_share and share * F64(fibers) >= min_coat_fibers) { return :tiny_coat }
  if not separation(fine, coarse) >= min_separation { return :indistinct }

  none
}

fn separation(fine: Curve, coarse: Curve) -> F64 {
  (coarse.mean - fine.mean) / ((fine.spread.powi(2) + coarse.spread.powi(2)) / 2.0).sqrt()
}

// Checks that the fibers themselves thin out between the curves, since two well-separated curves
// also fit a single hump that's flat or triangular. It counts three equal bands side by side, with
// a mean in each outer one. Under any log-concave hump, the middle band holds at least the
// geometric mean of the other two.
fn has_hollow(sample: Sample, range: Range) -> Bool? {
  band = band_width(range.closest(), sample.step)
  if band < band_width(range.farthest(), sample.step) { return none }

  // The bins usually settle it, without a pass over the widths.
  (low, high) = (band_edges(range.low, band), band_edges(range.high, band))
  judge_bands(sample.fewest_above_each(high), sample.most_above_each(low))
    else judge_bands(count_above_each(sample.widths, high), count_above_each(sample.widths, low))
}

// Takes bounds on the number of fibers above each edge.
fn judge_bands(fewest_above: [Size; 4], most_above: [Size; 4]) -> Bool? {
  var fewest = [0.0; 3], most = [0.0; 3]
  for at in 0..3 {
    fewest[at] = F64(max(fewest_above[at] - most_above[at + 1], 0))
    most[at] = F64(most_above[at] - fewest_above[at + 1])
  }

  surely = is_hollow(in_favor: fewest, against: most)
  if surely == is_hollow(in_favor: most, against: fewest) { surely } else { none }
}

fn band_width(curves: Pair, step: F64) -> F64 {
  // Each band has to span the same number of steps. The usual small steps divide a micron.
  unit = if step > 0.5 { step } else { 1.0 }
  max(((curves[1].mean - curves[0].mean) / 2.0 / unit).round(), 1.0) * unit
}

// A band's edge may lie beyond the widths that there can be.
fn band_edges(curves: Pair, band: F64) -> [Nanometers; 4] {
  center = (curves[0].mean + curves[1].mean) / 2.0
  var edges = [Nanometers(0); 4]
  for at, edge in [-1.5, -0.5, 0.5, 1.5] {
    nanometers = (center + edge * band) * F64(nanometers_per_micron)
    edges[at] = u32(nanometers.to_int_clamped(0, u32.max_value()))
  }

  edges
}

// Takes the three bands' counts twice: for where more fibers favor a hollow, and where they don't.
fn is_hollow(in_favor: [F64; 3], against: [F64; 3]) -> Bool {
  shortfall = (1.0 - min_hollow_depth) * (in_favor[0] * in_favor[2]).sqrt() - against[1]
  standard_error = (against[1] + (against[0] + against[2]) / 4.0).sqrt()
  shortfall > min_hollow_errors * standard_error
}

// How well one population can explain the sample. A single coat is often lopsided, and two curves
// fit that far better than one bell curve does, so they have to beat a log-normal curve too.
fn one_population_log_likelihood(bins: [Bin], min_spread: F64) -> F64 {
  bell = mixture.fit_one(bins, min_spread)
  as_bell = sum_over_fibers(bins, width => bell.log_height(width))
  max(as_bell, log_normal_log_likelihood(bins))
}

fn log_normal_log_likelihood(bins: [Bin]) -> F64 {
  logs = mixture.fit_one(bins.map(bin => Bin { ..bin, width: bin.width.ln() }), min_spread: 0.0)
  -F64(count_fibers(bins)) * (logs.mean + (logs.spread * tau.sqrt()).ln() + 0.5)
}

fn Split.new(curves: Pair) -> Split {
  [fine, coarse] = curves
  hundredths = (fine.share * 10_000.0).round().to_int(0, 10_000) else panic("a share is a fraction")
  Split {
    share: u16(hundredths),
    means: [to_tenths(fine.mean), to_tenths(coarse.mean)],
    spreads: [to_tenths(fine.spread), to_tenths(coarse.spread)],
  }
}

// A width's nanometers fit in a u32, so its tenths of a micron do.
fn to_tenths(microns: F64) -> u32 { u32(units.round_microns(microns).units) }

pub fn Split.undercoat(self) -> Coat { Coat.new(@share, @means[0], @spreads[0]) }

pub fn Split.outer_coat(self) -> Coat {
  claim result.share + @undercoat().share == 100

  Coat.new(10_000 - @share, @means[1], @spreads[1])
}

inline fn Coat.new(share: u16, mean: u32, spread: u32) -> Coat {
  require share <= 10_000

  Coat {
    share: Percent.units(share),
    mean: RoughMicrons.units(mean),
    spread: RoughMicrons.units(spread),
  }
}
