// Decides whether a sample supports two distinct coats. Two curves can be fitted to nearly
// anything, so a fit alone is no reason to report a split.
import math { tau }
import ./curve { Curve }
import ./fibers { count_coarse }
import ./histogram { Bin, count_fibers }
import ./mixture { Fit, sum_over_fibers }
import ./units { Nanometers, Percent, RoughMicrons, nanometers_per_micron }

pub type Coats = split(Split) | no_split(Doubt)

// Only this module can make one.
pub type Split { pub readonly undercoat: Coat, pub readonly outer_coat: Coat }
  claim @undercoat.share + @outer_coat.share == 100

pub data Coat { share: Percent, mean: RoughMicrons, spread: RoughMicrons }

pub table Doubt  | message: Str {
  small_sample   | "too few fibers"
  one_population | "one population"
  tiny_coat      | "second coat too small"
  indistinct     | "coats not distinct"
}

const min_sample_fibers = 100
const min_coat_fibers = 20.0
const min_coat_share = 0.02

// How much the Bayesian information criterion has to favor two curves. 10 is "very strong
// evidence".
const min_evidence = 10.0

// Ashman's D, which is the gap between the means in typical spreads. 2 is the usual threshold.
const min_separation = 2.0

// The hollow between two coats has to be this deep, with this many standard errors to spare.
const min_hollow_depth = 0.05
const min_hollow_errors = 2.5

pub fn separate(widths: [Nanometers]) -> Coats {
  claim if widths.size < 100 { result is :no_split(_) }

  if widths.size < min_sample_fibers { return :no_split(:small_sample) }

  all_bins = histogram.gather(widths)
  bins = without_strays(all_bins)
  step = rounding_step(bins)

  // A curve much narrower than a step could sit on one reading, and take the rounding for a coat.
  min_spread = max(0.6 * step, 0.5)
  fit = mixture.fit_two(bins, min_spread) else return :no_split(:one_population)
  gain = fit.log_likelihood - one_population_log_likelihood(bins, min_spread)
  if doubt(fit, count_fibers(bins), gain) is some(reason) { return :no_split(reason) }
  if not has_hollow(widths, fit, step) { return :no_split(:indistinct) }

  :split(Split.new(fit))
}

// The reason not to trust a fit, if there's any. `gain` is how much its log-likelihood exceeds that
// of one population. Each test is worded so that a NaN fails it.
fn doubt(fit: Fit, fibers: Int, gain: F64) -> Doubt? {
  extra_parameters = 3.0
  evidence = 2.0 * gain - extra_parameters * F64(fibers).ln()
  if not evidence >= min_evidence { return :one_population }

  share = min(fit.fine.share, fit.coarse.share)
  if not (share >= min_coat_share and share * F64(fibers) >= min_coat_fibers) { return :tiny_coat }
  if not separation(fit.fine, fit.coarse) >= min_separation { return :indistinct }

  none
}

fn separation(fine: Curve, coarse: Curve) -> F64 {
  (coarse.mean - fine.mean) / ((fine.spread.powi(2) + coarse.spread.powi(2)) / 2.0).sqrt()
}

// Checks that the fibers themselves thin out between the curves, since two well-separated curves
// also fit a single hump that's flat or triangular. It counts three equal bands side by side, with
// a mean in each outer one. Under any log-concave hump, the middle band holds at least the
// geometric mean of the other two.
fn has_hollow(widths: [Nanometers], fit: Fit, step: F64) -> Bool {
  // Each band has to span the same number of steps. The usual small steps divide a micron.
  unit = if step > 0.5 { step } else { 1.0 }
  band = max(((fit.coarse.mean - fit.fine.mean) / 2.0 / unit).round(), 1.0) * unit
  center = (fit.fine.mean + fit.coarse.mean) / 2.0
  above = [-1.5, -0.5, 0.5, 1.5].map(edge => F64(count_above(widths, center + edge * band)))
  (fine, middle, coarse) = (above[0] - above[1], above[1] - above[2], above[2] - above[3])

  shortfall = (1.0 - min_hollow_depth) * (fine * coarse).sqrt() - middle
  standard_error = (middle + (fine + coarse) / 4.0).sqrt()
  shortfall > min_hollow_errors * standard_error
}

// A band's edge may lie beyond the widths that there can be.
fn count_above(widths: [Nanometers], microns: F64) -> Size {
  count_coarse(
    widths,
    u32((microns * F64(nanometers_per_micron)).to_int_clamped(0, u32.max_value())),
  )
}

// Leaves out widths that are more than twice the 99th percentile. One bit of straw in a scan would
// otherwise take a curve for itself, and hide a real second coat.
fn without_strays(bins: [Bin]) -> [Bin] {
  require not bins.is_empty()

  var at = bins.size - 1, to_pass = count_fibers(bins) / 100
  while bins[at].fibers <= to_pass {
    to_pass -= bins[at].fibers
    at -= 1
  }

  widest = 2.0 * bins[at].width
  bins[..bins.partition_point(bin => bin.width <= widest)]
}

// Estimates the step that the instrument rounded to, which may be as much as 5 microns.
fn rounding_step(bins: [Bin]) -> F64 {
  var step = 5.0
  for at in 1..bins.size { step = min(step, bins[at].width - bins[at - 1].width) }
  step
}

// How well one population can explain the sample. A single coat is often lopsided, and two curves
// fit that far better than one bell curve does, so they have to beat a log-normal curve too.
fn one_population_log_likelihood(bins: [Bin], min_spread: F64) -> F64 {
  bell = mixture.fit_one(bins, min_spread)
  as_bell = sum_over_fibers(bins, width => bell.log_height(width))
  max(as_bell, log_normal_log_likelihood(bins))
}

fn log_normal_log_likelihood(bins: [Bin]) -> F64 {
  logs = mixture.fit_one(bins.map(bin => Bin { ..bin, width: bin.width.ln() }), min_spread: 0.0)
  -F64(count_fibers(bins)) * (logs.mean + (logs.spread * tau.sqrt()).ln() + 0.5)
}

fn Split.new(fit: Fit) -> Split {
  hundredths =
    (fit.fine.share * 10_000.0).round().to_int(0, 10_000) else panic("a share is a fraction")
  share = Percent.units(hundredths)
  Split { undercoat: Coat.new(share, fit.fine), outer_coat: Coat.new(100 - share, fit.coarse) }
}

fn Coat.new(share: Percent, curve: Curve) -> Coat {
  Coat { share, mean: units.round_microns(curve.mean), spread: units.round_microns(curve.spread) }
}
