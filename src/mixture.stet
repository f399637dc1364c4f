// Fits two overlapping bell curves to a sample, by expectation-maximization: share the fibers
// between the curves, move each curve to the fibers that it got, and repeat until they settle.
import math
import ./curve { Curve, Pair }
import ./histogram { Bin, count_fibers }
import ./moments { Moments }

// Of two fits to one sample, the one with the higher `log_likelihood` explains it better.
pub data Fit { fine: Curve, coarse: Curve, log_likelihood: F64 }

// The rounds only find the best fit near their start. So they're started with each of these shares
// of the fibers in the fine curve.
pub const starting_shares = [0.1, 0.5, 0.95]

// Distinct coats settle in tens of rounds. Two curves on one population can drift for thousands.
pub const max_rounds = 500

// Curves have settled when a round moves them by less than this many microns.
pub const settled_movement = 1e-4

// Returns none if the bins are too few to start two curves on.
pub fn fit_two(bins: [Bin], min_spread: F64) -> Fit? {
  if bins.size < 2 { return none }

  fibers = count_fibers(bins)
  var found = List<Pair>()
  for share in starting_shares {
    curves = settle(bins, starting_curves(bins, fibers, share, min_spread), min_spread)
    if not found.any(earlier => is_same_fit(earlier, curves)) { found.push(curves) }
  }

  fits = found.map(curves => score(bins, curves))
  fits.max_by(fit => fit.log_likelihood)
}

// Where the first start leads, with the curves in the order that they started in.
pub fn fit_from_first_start(bins: [Bin], min_spread: F64) -> Pair {
  require bins.size >= 2

  start = starting_curves(bins, count_fibers(bins), starting_shares[0], min_spread)
  settle(bins, start, min_spread)
}

// The one curve that best fits all of the bins.
pub fn fit_one(bins: [Bin], min_spread: F64) -> Curve {
  require not bins.is_empty()

  fibers = F64(count_fibers(bins))
  mean = sum_over_fibers(bins, width => width) / fibers
  variance = sum_over_fibers(bins, width => (width - mean) * (width - mean)) / fibers
  Curve { share: 1.0, mean, spread: max(variance.sqrt(), min_spread) }
}

pub fn sum_over_fibers(bins: [Bin], of_width: fn(F64) -> F64) -> F64 {
  math.sum_of(bins, bin => F64(bin.fibers) * of_width(bin.width))
}

// Cuts the bins in two, with about `fine_share` of the fibers below the cut, and fits each side.
pub fn starting_curves(bins: [Bin], fibers: Int, fine_share: F64, min_spread: F64) -> Pair {
  require bins.size >= 2

  var cut = 1, below: Int = bins[0].fibers
  while cut < bins.size - 1 and F64(below) < fine_share * F64(fibers) {
    below += bins[cut].fibers
    cut += 1
  }

  share = F64(below) / F64(fibers)
  [
    Curve { ..fit_one(bins[..cut], min_spread), share },
    Curve { ..fit_one(bins[cut..], min_spread), share: 1.0 - share },
  ]
}

pub fn settle(bins: [Bin], start: Pair, min_spread: F64) -> Pair {
  var blocks = moments.to_blocks(bins), curves = start
  for _ in 0..max_rounds {
    [a, b] = curves
    [sums_a, sums_b] = moments.accumulate(edit blocks, curves)
    fibers = sums_a.fibers + sums_b.fibers
    curves = [refit(a, sums_a, fibers, min_spread), refit(b, sums_b, fibers, min_spread)]
    if movement([a, b], curves) < settled_movement { break }
  }

  curves
}

fn refit(curve: Curve, sums: Moments, all_fibers: F64, min_spread: F64) -> Curve {
  shift = sums.distance / sums.fibers
  variance = sums.squared_distance / sums.fibers - shift * shift
  Curve {
    share: sums.fibers / all_fibers,
    mean: curve.mean + shift,
    spread: max(variance, min_spread * min_spread).sqrt(),
  }
}

// The most that a mean or a spread differs between two pairs, in microns.
pub fn movement(from: Pair, to: Pair) -> F64 {
  var most = 0.0
  for at in 0..2 {
    most = max(most, (to[at].mean - from[at].mean).abs())
    most = max(most, (to[at].spread - from[at].spread).abs())
  }

  most
}

// The starts usually end at one fit, and scoring it costs as much as tens of rounds.
pub fn is_same_fit(a: Pair, b: Pair) -> Bool { movement(a, b) < 0.005 }

fn score(bins: [Bin], curves: Pair) -> Fit {
  [a, b] = curves
  log_likelihood = sum_over_fibers(bins, width => log_sum(a.log_height(width), b.log_height(width)))
  (fine, coarse) = if a.mean <= b.mean { (a, b) } else { (b, a) }
  Fit { fine, coarse, log_likelihood }
}

// ln(e^a + e^b), even where those powers are too small for a float.
fn log_sum(a: F64, b: F64) -> F64 { max(a, b) + (1.0 + (-(a - b).abs()).exp()).ln() }
