// The plain version of src/coats.stet, which fits from every start and judges one exact fit.
import math { tau }
import ./coats { Coat, Doubt }
import ./curve { Curve }
import ./fibers { count_wider }
import ./histogram { Bin, count_fibers }
import ./mixture { Fit, sum_over_fibers }
import ./units { Nanometers, Percent, nanometers_per_micron }

pub type Verdict = split([Coat; 2]) | no_split(Doubt)

const min_sample_fibers = 100
const min_coat_fibers = 20.0
const min_coat_share = 0.02

const min_evidence = 10.0

const min_separation = 2.0

const min_hollow_depth = 0.05
const min_hollow_errors = 2.5

pub fn separate(measured: [Nanometers]) -> Verdict {
  widths = measured.filter(width => not (width < 5000 or width > 90_000))
  if widths.size < min_sample_fibers { return :no_split(:small_sample) }

  all_bins = histogram.gather(widths)
  step = rounding_step(without_strays(all_bins))
  bins = without_specks(without_strays(all_bins), step)

  min_spread = max(0.6 * step, 0.5)
  fit = mixture.fit_two(bins, min_spread) else return :no_split(:one_population)
  gain = fit.log_likelihood - one_population_log_likelihood(bins, min_spread)
  if doubt(fit, count_fibers(bins), gain) is some(reason) { return :no_split(reason) }
  gap = units.round_microns(fit.coarse.mean) - units.round_microns(fit.fine.mean)
  if gap < 12 or not (has_hollow(widths, fit, step) or has_valley(widths, bins, fit, step)) {
    return :no_split(:indistinct)
  }

  (fitted, kemp) = (F64(count_fibers(bins)), F64(measured.count(width => width > 90_000)))
  hundredths = (fit.fine.share * (fitted / (fitted + kemp)) * 10_000.0).round()
  share = Percent.units(hundredths.to_int() else panic("a share is finite"))
  if share < 2 { return :no_split(:tiny_coat) }

  :split([to_coat(share, fit.fine), to_coat(100 - share, fit.coarse)])
}

fn to_coat(share: Percent, curve: Curve) -> Coat {
  Coat { share, mean: units.round_microns(curve.mean), spread: units.round_microns(curve.spread) }
}

fn doubt(fit: Fit, fibers: Int, gain: F64) -> Doubt? {
  extra_parameters = 3.0
  evidence = 2.0 * gain - extra_parameters * F64(fibers).ln()
  if not evidence >= min_evidence { return :one_population }

  share = min(fit.fine.share, fit.coarse.share)
  if not (share >= min_coat_share and share * F64(fibers) >= min_coat_fibers) { return :tiny_coat }
  if not separation(fit.fine, fit.coarse) >= min_separation { return :indistinct }

  none
}

fn separation(fine: Curve, coarse: Curve) -> F64 {
  (coarse.mean - fine.mean) / ((fine.spread.powi(2) + coarse.spread.powi(2)) / 2.0).sqrt()
}

fn has_hollow(widths: [Nanometers], fit: Fit, step: F64) -> Bool {
  unit = if step > 0.5 { step } else { 1.0 }
  band = max(((fit.coarse.mean - fit.fine.mean) / 2.0 / unit).round(), 1.0) * unit
  center = (fit.fine.mean + fit.coarse.mean) / 2.0
  above = [-1.5, -0.5, 0.5, 1.5].map(edge => F64(count_above(widths, center + edge * band)))
  (fine, middle, coarse) = (above[0] - above[1], above[1] - above[2], above[2] - above[3])

  shortfall = (1.0 - min_hollow_depth) * (fine * coarse).sqrt() - middle
  standard_error = (middle + (fine + coarse) / 4.0).sqrt()
  shortfall > min_hollow_errors * standard_error
}

// Counts each band afresh. A cell is known by how many it is above the fullest bin's mark.
fn has_valley(widths: [Nanometers], bins: [Bin], fit: Fit, step_microns: F64) -> Bool {
  step = max(nearest_nanometer(step_microns), 1)
  cell = 1000.round_up(step)
  fullest = bins.max_by(bin => bin.fibers) else panic("a fitted sample has bins")
  origin = nearest_nanometer(fullest.width) + step / 2
  means = [fit.fine, fit.coarse].map(curve => 100 * units.round_microns(curve.mean).units)
  [fine, coarse] = means.map(mean => (mean - origin).ceil_div(cell) - 1) else panic("there are two")

  var spike = 0.0
  for at in (means[0] - 10_000 - origin).floor_div(cell)..(means[1] + 10_000 - origin).ceil_div(
    cell
  ) {
    counts = [-1, 0, 1].map(side => count_band(widths, origin + (at + side) * cell, cell))
    is_below_fit = origin + (at + 1) * cell < nearest_nanometer(bins[0].width)
    if at != fine and at != coarse and not is_below_fit {
      spike = max(spike, errors_below(max(counts[0], counts[2]), counts[1]))
    }
  }

  var deepest = 0.0
  for size in 2000.ceil_div(cell)..=10_000.ceil_div(cell) {
    peaks = means.map(mean => (mean - (size - 1) * cell / 2 - origin).ceil_div(cell) - 1)
    for first in fine + 1..=coarse - size {
      counts =
        [peaks[0], first, peaks[1]].map(at => count_band(widths, origin + at * cell, size * cell))
      deepest = max(deepest, errors_below(counts[1], min(counts[0], counts[2])))
    }
  }

  (deepest > 4.0 and spike <= 2.5) or (deepest > 7.0 and spike <= 3.5)
}

fn nearest_nanometer(microns: F64) -> Int {
  (1000.0 * microns).round().to_int() else panic("a width is finite")
}

fn count_band(widths: [Nanometers], start: Int, band: Int) -> F64 {
  F64(widths.count(width => start < width <= start + band))
}

fn errors_below(fewer: F64, more: F64) -> F64 {
  if more == 0.0 { 0.0 } else { (0.95 * more - fewer) / (more + fewer).sqrt() }
}

fn count_above(widths: [Nanometers], microns: F64) -> Size {
  count_wider(
    widths,
    u32((microns * F64(nanometers_per_micron)).to_int_clamped(0, u32.max_value())),
  )
}

fn without_strays(bins: [Bin]) -> [Bin] {
  require not bins.is_empty()

  var at = bins.size - 1, to_pass = count_fibers(bins) / 100
  while bins[at].fibers <= to_pass {
    to_pass -= bins[at].fibers
    at -= 1
  }

  widest = 2.0 * bins[at].width
  bins[..bins.partition_point(bin => bin.width <= widest)]
}

fn without_specks(bins: [Bin], step: F64) -> List<Bin> {
  unit = if step > 0.5 { step } else { 1.0 }
  limits = [10.0, 9.0, 8.0, 7.0, 6.0].filter(limit => {
    size = ((limit - 5.0) / unit).ceil()
    below = [0.0, 1.0, size, 2.0 * size].map(steps => {
      F64(count_fibers(bins.filter(bin => bin.width < limit + steps * unit)))
    })

    (specks, next, beyond) = (below[0], below[2] - below[0], max(below[3] - below[2], below[0]))
    specks < 0.05 * F64(count_fibers(bins))
      and (specks * beyond).sqrt() - next > 2.5 * (next + (specks + beyond) / 4.0).sqrt()
      and (specks / size > 3.0 * (below[1] - below[0] + 1.0)
        or not is_broad(bins.filter(bin => bin.width >= limit), step))
  })

  bins.filter(bin => bin.width >= (limits.first() else 0.0))
}

fn is_broad(bins: [Bin], step: F64) -> Bool {
  mixture.fit_two(bins, max(0.6 * step, 0.5)) is some(fit)
    and fit.coarse.spread > fit.coarse.mean / 4.0
}

fn rounding_step(bins: [Bin]) -> F64 {
  var least = 10.0, pairs = 0, gaps = List<F64>()
  for at, bin in bins {
    if at > 0 { least = min(least, bin.width - bins[at - 1].width) }
    if bins.get(at + 1) is some(next) and next.number == bin.number + 1 {
      pairs += min(bin.fibers, next.fibers)
    }

    fuller = bins.filter(other => other.number != bin.number and other.fibers >= bin.fibers)
    if fuller.map(other => (other.width - bin.width).abs()).min() is some(gap) {
      gaps.grow_by(bin.fibers, gap)
    }
  }

  if 4 * pairs >= count_fibers(bins) { return least }

  gaps.sort_by(gap => gap)
  min(gaps.get(gaps.size / 4) else 10.0, 10.0)
}

fn one_population_log_likelihood(bins: [Bin], min_spread: F64) -> F64 {
  bell = mixture.fit_one(bins, min_spread)
  as_bell = sum_over_fibers(bins, width => bell.log_height(width))
  max(as_bell, log_normal_log_likelihood(bins))
}

fn log_normal_log_likelihood(bins: [Bin]) -> F64 {
  logs = mixture.fit_one(bins.map(bin => Bin { ..bin, width: bin.width.ln() }), min_spread: 0.0)
  -F64(count_fibers(bins)) * (logs.mean + (logs.spread * tau.sqrt()).ln() + 0.5)
}
