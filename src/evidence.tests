import ./made_up { bell, icelandic, sample }
import ./sketch { Sketch }

test "a sketch scores one population nearly as the plain version does" {
  bins = histogram.gather(sample(1, 1000, each(icelandic, [bell(0.5, 22.0, 4.0); 2])))
  min_spread = each(0.5, 4.1)
  plain = one_population_log_likelihood(bins, min_spread) / 1000.0
  expect Sketch.new(bins).one_population_score(min_spread).is_near(plain, 1e-5)
}
