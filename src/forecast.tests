import ./coats { Coats, Doubt, separate }
import ./evidence { evidence_for }
import ./made_up { any_sample, draw, icelandic, sample, two_coats }
import ./units { Nanometers }
import ./verdicts { verdict }

fn forecast_one(widths: [Nanometers]) -> Forecast { forecast_all([Sample.new(widths)])[0] }

fn one_coat(seed: Int) -> List<Nanometers> {
  draw(seed, 2000, (edit rng) => 22.0 * (0.22 * rng.normal()).exp())
}

test "ordinary fleeces don't need the real fit" {
  seed = each(1, 3, 5)
  expect forecast_one(sample(seed, 2000, icelandic)) is :first_start(_)
  expect forecast_one(one_coat(seed)) is :one_population
}

test "a sample's neighbors don't change its forecast" {
  samples = List.filled_by(16, seed => Sample.new(any_sample(seed, 400.0))) + [Sample.new([20_000])]
  expect forecast_all(samples) == samples.map(each => forecast_one(each.wool))
}

test "the real fit is in the range that's forecast" (seed: u32) {
  prepared = Sample.new(any_sample(seed, 2000.0))
  :first_start(range) = forecast_one(prepared.wool) else return
  fit = mixture.fit_two(prepared.bins, prepared.min_spread()) else panic("it has several bins")
  for at, curve in [fit.fine, fit.coarse] {
    expect range.low[at].share < curve.share < range.high[at].share
    expect range.low[at].mean < curve.mean < range.high[at].mean
    expect range.low[at].spread < curve.spread < range.high[at].spread
  }
}

test "a rehearsal starts where the real fit does" (seed: u32) {
  prepared = Sample.new(any_sample(seed, 400.0))
  if prepared.bins.size < 2 { return }

  (bins, fibers) = (prepared.bins, prepared.binned_fibers)
  for at, found in starting_curves(prepared, Sketch.new(bins)) {
    real = mixture.starting_curves(bins, fibers, starting_shares[at], prepared.min_spread())
    expect found[0].share == real[0].share and mixture.movement(found, real) < 1e-6
  }
}

// Moves one fiber after another toward its width in `to`, by this many nanometers in all.
fn partway(from: [Nanometers], to: [Nanometers], nanometers: Int) -> List<Nanometers> {
  var widths = copy from, left = nanometers
  for at, edit width in widths {
    shift = (Int(to[at]) - width).clamp(-left, left)
    width = u32(shift + width)
    left -= shift.abs()
  }

  widths
}

// Closes in on two samples whose verdicts differ, though one fiber has moved by just a nanometer.
// Each sample on the way goes to `decide`. Returns the verdicts at the far ends.
fn close_in(
  first: [Nanometers],
  last: [Nanometers],
  decide: fn([Nanometers]) -> Coats,
) -> (Coats, Coats) {
  ends = (decide(first), decide(last))
  var same = 0, changed = 0
  for at, width in first { changed += (Int(last[at]) - width).abs() }
  while changed - same > 1 {
    middle = (same + changed) / 2
    if decide(partway(first, last, middle)) == ends.0 { same = middle } else { changed = middle }
  }

  ends
}

// Samples of `size` fibers from these curves lie on the two sides of one of the tests.
data Threshold { size: Size, failing: Pair, passing: Pair, reason: Doubt }

const thresholds = [
  // The evidence, in a small sample and a larger one.
  Threshold {
    size: 120,
    failing: two_coats(0.5, 22.0, 3.0),
    passing: two_coats(0.5, 45.0, 3.0),
    reason: :one_population,
  },
  Threshold {
    size: 1000,
    failing: two_coats(0.2, 22.0, 3.0),
    passing: two_coats(0.2, 55.0, 9.0),
    reason: :one_population,
  },
  // 20 fibers, and 2% in each of the coats.
  Threshold {
    size: 200,
    failing: two_coats(0.05, 60.0, 6.0),
    passing: two_coats(0.2, 60.0, 6.0),
    reason: :tiny_coat,
  },
  Threshold {
    size: 1500,
    failing: two_coats(0.01, 60.0, 6.0),
    passing: two_coats(0.04, 60.0, 6.0),
    reason: :tiny_coat,
  },
  Threshold {
    size: 1500,
    failing: two_coats(0.99, 70.0, 5.0),
    passing: two_coats(0.96, 70.0, 5.0),
    reason: :tiny_coat,
  },
  // The gap, the separation, and the hollow.
  Threshold {
    size: 1000,
    failing: two_coats(0.5, 33.0, 1.5),
    passing: two_coats(0.5, 35.0, 1.5),
    reason: :indistinct,
  },
  Threshold {
    size: 1000,
    failing: two_coats(0.5, 45.0, 45.0),
    passing: two_coats(0.5, 60.0, 12.0),
    reason: :indistinct,
  },
  Threshold {
    size: 2000,
    failing: two_coats(0.8, 36.0, 8.0),
    passing: two_coats(0.8, 55.0, 8.0),
    reason: :indistinct,
  },
]

test "a rehearsal changes no verdict right at a threshold" {
  Threshold { size, failing, passing, reason } = thresholds[each(0..thresholds.size)]
  (before, after) = close_in(sample(1, size, failing), sample(1, size, passing), verdict)
  expect before == :no_split(reason) and after is :split(_)
}

test "a rehearsal changes no verdict at a threshold, from either side" (
  seed: u32,
  is_backward: Bool,
) {
  Threshold { size, failing, passing, .. } = thresholds[Int(seed) % thresholds.size]
  (from, to) = if is_backward { (passing, failing) } else { (failing, passing) }
  _ = close_in(sample(seed, size, from), sample(seed, size, to), verdict)
}

test "a rehearsal changes no figure that's about to round the other way" (seed: u32) {
  (from, to) = (two_coats(0.3, 50.0, 9.0), two_coats(0.3, 51.0, 9.0))
  (before, after) = close_in(sample(seed, 500, from), sample(seed, 500, to), verdict)
  expect before != after
}

// Two samples of any shapes, with the same number of fibers.
fn any_two_samples(seed: Int) -> (List<Nanometers>, List<Nanometers>) {
  (first, last) = (any_sample(2 * seed, 400.0), any_sample(2 * seed + 1, 400.0))
  (first, List.filled_by(first.size, at => last[at * last.size / first.size]))
}

// Unlike `verdict`, this doesn't compare the reasons for no split. README.md says when they differ.
fn expect_same_split(widths: [Nanometers]) -> Coats {
  prepared = Sample.new(widths)
  real = separate(prepared, :unknown)
  found = separate(prepared, forecast_all([prepared])[0])
  expect found == real or (found is :no_split(_) and real is :no_split(_))
  real
}

test "a rehearsal changes no split between samples of any two shapes" (seed: u32) {
  (first, last) = any_two_samples(seed)
  _ = close_in(first, last, expect_same_split)
}

// A longer search of that kind found these, as a seed and a distance. The rehearsal split the first
// three though the real fit doesn't, lost or changed the next three's splits, and gave the last two
// another reason.
const tipped_samples = [
  (43_494, 2_181_744),
  (237_008, 7_060_769),
  (317_703, 18_640_447),
  (68_242, 511_985),
  (108_428, 2_508_031),
  (236_002, 6_624_239),
  (23_481, 1_968_055),
  (1484, 793_628),
]

test "a fit that passes a point of balance gets the plain version's verdict" {
  (seed, nanometers) = tipped_samples[each(0..tipped_samples.size)]
  (first, last) = any_two_samples(seed)
  _ = verdict(partway(first, last, nanometers))
}

test "a rehearsal changes no split between two samples on a coarse scale" {
  (first, last) = any_two_samples(1_357_039)
  _ = close_in(first, last, verdict)
}

test "a rehearsal leaves evidence that's near the threshold to the real fit" {
  Threshold { size, failing, passing, .. } = thresholds[each(0, 1)]
  (first, last) = (sample(1, size, failing), sample(1, size, passing))
  var near = 0
  for microns in 0..40 {
    prepared = Sample.new(partway(first, last, 1000 * microns))
    fit = mixture.fit_two(prepared.bins, prepared.min_spread()) else panic("it has several bins")
    if not evidence_for(fit, prepared).is_near(10.0, 3.9) { continue }

    expect forecast_all([prepared])[0] is :unknown
    near += 1
  }

  expect near > 0
}
