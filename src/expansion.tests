import ./histogram
import ./made_up { icelandic, sample }

test "an expansion gives the bins' moments, to within the error that it reports" {
  outline = Sketch.new(histogram.gather(sample(1, 1000, icelandic)))
  var expansions = Expansions.new()
  expansions.restart(5, outline, [3.0, -0.7, -0.03])

  step = F32(each(0.0, 0.03, -0.03, 0.5))
  moved = [3.0 + step, -0.7 + 0.1 * step, -0.03 - 0.01 * step]
  rows = [[moved[0]; lanes], [moved[1]; lanes], [moved[2]; lanes]]
  (found, errors) = (expansions.moments_at(rows), expansions.errors_at(rows))
  summed = outline.accumulate(moved)
  expect found[0][5].is_near(summed[0].sum(), errors[0][5] + 1e-7)
  expect found[1][5].is_near(summed[1].sum(), (errors[0][5] * errors[1][5]).sqrt() + 2e-6)
  expect found[2][5].is_near(summed[2].sum(), errors[1][5] + 5e-5)
  expect (errors[0][5] < 1e-8) == (step.abs() < 0.1)
}
