import ./made_up { bell, icelandic, sample }
import ./units { Nanometers }

fn fit(widths: [Nanometers]) -> Fit {
  fit_two(histogram.gather(widths), 0.5) else panic("the sample has several widths")
}

fn Curve.is_near(self, other: Curve, share: F64, microns: F64) -> Bool {
  (@share - other.share).abs() <= share
    and (@mean - other.mean).abs() <= microns
    and (@spread - other.spread).abs() <= microns
}

fn height(curve: Curve, width: F64) -> F64 {
  curve.share / curve.spread * (-0.5 * ((width - curve.mean) / curve.spread).powi(2)).exp()
}

// One curve's next round as a textbook has it: a fiber at a time, in 64 bits, with no bins.
fn plain_round(widths: [F64], curve: Curve, other: Curve) -> Curve {
  var weight = 0.0, sum = 0.0, squares = 0.0
  for width in widths {
    part = height(curve, width) / (height(curve, width) + height(other, width))
    weight += part
    sum += part * width
    squares += part * width * width
  }

  mean = sum / weight
  bell(weight / F64(widths.size), mean, (squares / weight - mean * mean).sqrt())
}

const fleeces = [
  icelandic,
  [bell(0.96, 20.0, 4.0), bell(0.04, 70.0, 8.0)],
  [bell(0.05, 19.0, 3.0), bell(0.95, 60.0, 11.0)],
  [bell(0.6, 24.0, 5.0), bell(0.4, 42.0, 8.0)],
]

test "the fit finds the curves that a sample was drawn from" {
  truth = fleeces[each(0..fleeces.size)]
  found = fit(sample(1, 20_000, truth))
  expect found.fine.is_near(truth[0], share: 0.01, microns: 0.6)
  expect found.coarse.is_near(truth[1], share: 0.01, microns: 0.6)
}

test "the fit agrees with a plain one that starts from the true curves" {
  truth = fleeces[each(0..fleeces.size)]
  widths = sample(each(10, 20), 2000, truth)
  microns = widths.map(width => F64(width) / 1000.0)
  var fine = truth[0], coarse = truth[1]
  for _ in 0..300 {
    (fine, coarse) = (plain_round(microns, fine, coarse), plain_round(microns, coarse, fine))
  }

  found = fit(widths)
  expect found.fine.is_near(fine, share: 0.0005, microns: 0.02)
  expect found.coarse.is_near(coarse, share: 0.0005, microns: 0.02)
}

test "any widths at all give finite curves, whose shares add up" (widths: List<Nanometers>) {
  bins = histogram.gather(widths)
  found = fit_two(bins, 0.5) else {
    expect bins.size < 2
    return
  }

  expect found.log_likelihood.is_finite() and found.fine.mean <= found.coarse.mean
  expect (found.fine.share + found.coarse.share - 1.0).abs() < 1e-9
  expect found.fine.spread >= 0.5 and found.coarse.spread >= 0.5
}
