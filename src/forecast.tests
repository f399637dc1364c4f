import ./made_up { any_sample, draw, icelandic }
import ./units { Nanometers }

fn forecast_one(widths: [Nanometers]) -> Forecast { forecast_all([Sample.new(widths)])[0] }

fn one_coat(seed: Int) -> List<Nanometers> {
  draw(seed, 2000, (edit rng) => 22.0 * (0.22 * rng.normal()).exp())
}

test "ordinary fleeces don't need the real fit" {
  seed = each(1, 3, 5)
  expect forecast_one(made_up.sample(seed, 2000, icelandic)) is :first_start(_)
  expect forecast_one(one_coat(seed)) is :one_population
}

test "a sample's neighbors don't change its forecast" {
  samples = List.filled_by(16, seed => Sample.new(any_sample(seed, 400.0))) + [Sample.new([20_000])]
  expect forecast_all(samples) == samples.map(each => forecast_one(each.wool))
}

test "the real fit is in the range that's forecast" (seed: u32) {
  prepared = Sample.new(any_sample(seed, 2000.0))
  :first_start(range) = forecast_one(prepared.wool) else return
  fit = mixture.fit_two(prepared.bins, prepared.min_spread()) else panic("it has several bins")
  for at, curve in [fit.fine, fit.coarse] {
    expect range.low[at].share < curve.share < range.high[at].share
    expect range.low[at].mean < curve.mean < range.high[at].mean
    expect range.low[at].spread < curve.spread < range.high[at].spread
  }
}

test "a rehearsal starts where the real fit does" (seed: u32) {
  prepared = Sample.new(any_sample(seed, 400.0))
  if prepared.bins.size < 2 { return }

  (bins, fibers) = (prepared.bins, prepared.binned_fibers)
  for at, found in starting_curves(prepared, Sketch.new(bins)) {
    real = mixture.starting_curves(bins, fibers, starting_shares[at], prepared.min_spread())
    expect found[0].share == real[0].share and mixture.movement(found, real) < 1e-6
  }
}
