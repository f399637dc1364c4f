import ./made_up { bell, height_of, icelandic, sample }
import ./mixture { fit_one, sum_over_fibers }

test "a chance is right to a millionth of itself" {
  for hundredths in -4300..=4300 {
    log_odds = F32(hundredths) / 100.0
    expect (F64(chance(log_odds)) * (1.0 + F64(log_odds).exp2())).is_near(1.0, 1e-6)
  }
}

test "even odds give a curve half of the moments, with any amount of padding" (size: u8) {
  bins = histogram.gather(sample(1, 1 + Int(size), icelandic))
  whole = fit_one(bins, 0.0)
  sketch = Sketch.new(bins)
  [fibers, distance, squares] = sketch.accumulate([0.0; 3])
  expect sketch.center.is_near(whole.mean, 1e-9)
  expect fibers.sum().is_near(0.5, 1e-6) and distance.sum().is_near(0.0, 1e-5)
  expect F64(squares.sum()).is_near(0.5 * whole.spread.powi(2), 1e-3)
}

test "a score is near the plain one" {
  bins = histogram.gather(sample(1, 1000, icelandic))
  curves = each(icelandic, [bell(0.01, 70.0, 0.5), bell(0.99, 30.0, 15.0)])
  plain = sum_over_fibers(bins, width => height_of(curves, width).ln())
  expect Sketch.new(bins).score(curves).is_near(plain / 1000.0, 1e-5)
}
