// Decides whether a sample supports two distinct coats. Two curves can be fitted to nearly
// anything, so a fit alone is no reason to report a split.
part proofs/coats

import ./curve { Curve, Pair, Range }
import ./evidence { evidence_for, min_evidence }
import ./forecast { Forecast }
import ./hollow { has_hollow }
import ./mixture
import ./sample { Sample, min_fibers }
import ./units { Nanometers, Percent, RoughMicrons }
import ./valley { Valley }

pub type Coats = split(Split) | no_split(Doubt)

// Only this module can make one. It's packed, since most fleeces have one. The share is the
// undercoat's, in hundredths of a percent, and the rest are in tenths of a micron.
pub type Split { share: u16 where it <= 10_000, means: [u32; 2], spreads: [u32; 2] }
  // As they're printed, each coat has at least 2%, and the undercoat is at least 12.0 µm finer.
  claim 200 <= @share <= 9800 and @means[0] + 120 <= @means[1]

pub data Coat { share: Percent, mean: RoughMicrons, spread: RoughMicrons }

pub table Doubt  | message: Str {
  small_sample   | "too few fibers"
  one_population | "one population"
  tiny_coat      | "second coat too small"
  indistinct     | "coats not distinct"
}

const min_coat_fibers = 20.0
const min_coat_share = 0.02

// Ashman's D, which is the gap between the means in typical spreads. 2 is the usual threshold.
const min_separation = 2.0

// Closer curves may just be two marks of a scale, however narrow they are. This is in tenths of a
// micron, between the means as they're printed.
const min_gap_tenths = 120

// The tests in NOTES.md, apart from the evidence and those that Split claims. They have their own
// figures, so that a slip in a constant above can't change both.
pub spec fn passes_tests(curves: Pair, sample: Sample) -> Bool {
  sample.wool.size >= 100
    and are_distinct_coats(curves, sample.binned_fibers)
    and (hollow.lies_between(curves, sample)
      or any found: Valley { found.lies_between(printed_means(curves), sample.wool) })
}

spec fn are_distinct_coats(curves: Pair, fibers: Int) -> Bool {
  [fine, coarse] = curves
  typical_spread = ((fine.spread * fine.spread + coarse.spread * coarse.spread) / 2.0).sqrt()
  (every coat in curves { coat.share >= 0.02 and coat.share * F64(fibers) >= 20.0 })
    and (coarse.mean - fine.mean) / typical_spread >= 2.0
}

// The sample's forecast is only meant to save work. With `:unknown`, the real fit gives the
// verdict.
pub fn separate(sample: Sample, forecast: Forecast) -> Coats {
  claim if sample.wool.size < 100 { result is :no_split(_) }
  claim if result is :split(_) {
    any curves: Pair {
      result == round_to_coats(curves, sample) and passes_tests(curves, sample)
    }
  }

  // The evidence is the real fit's, unless a rehearsal has vouched for it.
  claim if result is :split(_) and forecast is not :first_start(_) {
    mixture.fit_two(sample.bins, sample.min_spread()) is some(fit)
      and evidence_for(fit, sample) >= 10.0
      and result == round_to_coats([fit.fine, fit.coarse], sample)
  }

  if sample.wool.size < min_fibers { return :no_split(:small_sample) }

  match forecast {
    :one_population => :no_split(:one_population)
    :first_start(range) => judge(sample, range)
      else judge_exact(sample, mixture.fit_from_first_start(sample.bins, sample.min_spread()))
    :unknown => fit_and_judge(sample)
  }
}

fn fit_and_judge(sample: Sample) -> Coats {
  proved require sample.wool.size >= 100

  fit = mixture.fit_two(sample.bins, sample.min_spread()) else return :no_split(:one_population)
  if not evidence_for(fit, sample) >= min_evidence { return :no_split(:one_population) }

  judge_exact(sample, [fit.fine, fit.coarse])
}

fn judge_exact(sample: Sample, curves: Pair) -> Coats {
  proved require sample.wool.size >= 100
  claim if result is :split(_) {
    result == round_to_coats(curves, sample) and passes_tests(curves, sample)
  }

  judge(sample, Range { low: curves, high: curves }) else panic("one fit has one verdict")
}

// The verdict on two curves that have enough evidence, with the fine one first. It's none if it
// might depend on where in the range they are.
fn judge(sample: Sample, range: Range) -> Coats? {
  proved require sample.wool.size >= 100
  claim if result is some(:split(_)) {
    result == round_to_coats(range.closest(), sample) and passes_tests(range.closest(), sample)
  }

  (closest, farthest) = (range.closest(), range.farthest())
  reason = doubt(closest, sample.binned_fibers)
  if reason != doubt(farthest, sample.binned_fibers) { return none }
  if reason is some(sure) { return :no_split(sure) }
  if not (try has_hollow(sample, range) or try has_valley(sample, range)) {
    return :no_split(:indistinct)
  }

  coats = round_to_coats(closest, sample)
  if coats == round_to_coats(farthest, sample) { coats } else { none }
}

// The reason not to trust a fit, if there's any. Each test is worded so that a NaN fails it.
fn doubt(curves: Pair, fibers: Int) -> Doubt? {
  claim (result is none) == are_distinct_coats(curves, fibers)

  [fine, coarse] = curves
  share = min(fine.share, coarse.share)
  if not (share >= min_coat_share and share * F64(fibers) >= min_coat_fibers) { return :tiny_coat }
  if not separation(fine, coarse) >= min_separation { return :indistinct }

  none
}

fn separation(fine: Curve, coarse: Curve) -> F64 {
  (coarse.mean - fine.mean) / ((fine.spread.powi(2) + coarse.spread.powi(2)) / 2.0).sqrt()
}

// It goes by the printed means, so that every fit in a narrow range gets the same answer.
fn has_valley(sample: Sample, range: Range) -> Bool? {
  claim if result == true {
    any found: Valley {
      found.lies_between(printed_means(range.closest()), sample.wool)
    }
  }

  means = printed_means(range.closest())
  if means != printed_means(range.farthest()) { return none }

  valley.find(sample, means) is not none
}

fn printed_means(curves: Pair) -> [Nanometers; 2] {
  [100 * to_tenths(curves[0].mean), 100 * to_tenths(curves[1].mean)]
}

// The coats as they're printed. Their shares are tested last, since kemp can only take away a split
// that the wool has earned.
fn round_to_coats(curves: Pair, sample: Sample) -> Coats {
  [fine, coarse] = curves
  means = [to_tenths(fine.mean), to_tenths(coarse.mean)]
  if means[1] < means[0] + min_gap_tenths { return :no_split(:indistinct) }

  share = undercoat_share(fine.share, sample.binned_fibers, sample.kemp_fibers)
  if not 200 <= share <= 9800 { return :no_split(:tiny_coat) }

  spreads = [to_tenths(fine.spread), to_tenths(coarse.spread)]
  :split(Split { share, means, spreads })
}

// In hundredths of a percent. Kemp isn't fitted, but it counts as outer coat.
fn undercoat_share(share_of_fitted: F64, fitted_fibers: Int, kemp_fibers: Size) -> u16 {
  share = share_of_fitted * (F64(fitted_fibers) / F64(fitted_fibers + kemp_fibers))
  u16((share * 10_000.0).round().to_int(0, 10_000) else panic("a share is a fraction"))
}

// A width's nanometers fit in a u32, so its tenths of a micron do.
fn to_tenths(microns: F64) -> u32 { u32(units.round_microns(microns).units) }

pub fn Split.undercoat(self) -> Coat { Coat.new(@share, @means[0], @spreads[0]) }

pub fn Split.outer_coat(self) -> Coat {
  claim result.share + @undercoat().share == 100
  claim result.share >= 2 and @undercoat().share >= 2 and @undercoat().mean + 12 <= result.mean

  Coat.new(10_000 - @share, @means[1], @spreads[1])
}

inline fn Coat.new(share: u16, mean: u32, spread: u32) -> Coat {
  require share <= 10_000

  Coat {
    share: Percent.units(share),
    mean: RoughMicrons.units(mean),
    spread: RoughMicrons.units(spread),
  }
}
