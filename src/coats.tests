import ./made_up { bell, draw, icelandic, sample }
import ./plain_coats
import ./sketch { Sketch }

// Every verdict in these tests is compared with the plain version's too.
fn verdict(widths: [Nanometers]) -> Coats {
  prepared = Sample.new(widths)
  found = separate(prepared, forecast.forecast_all([prepared])[0])
  match plain_coats.separate(widths) {
    :split(fit) => expect found is :split(_) and found == round_to_coats([fit.fine, fit.coarse])
    :no_split(reason) => expect found == :no_split(reason)
  }

  found
}

fn expect_undercoat_near(widths: [Nanometers], share: Percent, within: Percent) {
  expect verdict(widths) is :split(split)
    and share - within <= split.undercoat().share <= share + within
}

fn rounded(widths: [Nanometers], step: Nanometers) -> List<Nanometers> {
  widths.map(width => (width + step / 2) / step * step)
}

test "a two-coated fleece is split, however its widths were rounded" {
  widths = rounded(sample(each(1, 3, 5), 3000, icelandic), each(1, 100, 1000, 2000, 5000))
  expect_undercoat_near(widths, 80, within: 1)
}

test "coats that overlap are split" {
  widths = sample(each(1, 3, 5), 5000, [bell(0.7, 24.0, 5.0), bell(0.3, 45.0, 10.0)])
  expect_undercoat_near(widths, 70, within: 2)
}

test "two lopsided coats are split" {
  widths = draw(each(1, 2, 3), 4000, (edit rng) => 22.0 * (0.2 * rng.normal()).exp())
    + draw(9, 1000, (edit rng) => 55.0 * (0.2 * rng.normal()).exp())
  expect_undercoat_near(widths, 80, within: 4)
}

test "one bell curve isn't split, however its widths were rounded" {
  curve = bell(1.0, each(21.0, 32.5), each(0.4, 2.0, 3.0, 4.0))
  widths = rounded(sample(7, each(100, 4000), [curve]), each(1, 1000, 2000, 5000))
  expect verdict(widths) is :no_split(_)
}

test "one lopsided population isn't split" {
  skew = each(0.15, 0.25, 0.4, 0.6)
  widths = draw(each(1, 2), each(150, 5000), (edit rng) => 24.0 * (skew * rng.normal()).exp())
  expect verdict(widths) == :no_split(:one_population)
}

test "evenly spread widths aren't split, however they were rounded" {
  widths = draw(1, 5000, (edit rng) => 15.0 + 50.0 * rng.float())
  expect verdict(rounded(widths, each(1, 370, 1000, 1370, 5000))) == :no_split(:indistinct)
}

test "a triangular hump isn't split" {
  even = draw(1, 5000, (edit rng) => 10.0 + 30.0 * (rng.float() + rng.float()))
  sloping = draw(1, 5000, (edit rng) => 70.0 - 55.0 * rng.float().sqrt())
  expect verdict(even) == :no_split(:indistinct)
  expect verdict(sloping) == :no_split(:indistinct)
}

test "identical widths aren't split" {
  expect verdict(List.filled(500, u32(21_000))) == :no_split(:one_population)
}

test "a narrow and a broad curve on one mean aren't two coats" {
  expect verdict(sample(1, 5000, [bell(0.6, 30.0, 2.0), bell(0.4, 30.0, 8.0)]))
    == :no_split(:indistinct)
}

test "a few coarse hairs aren't a coat" {
  expect verdict(sample(1, 5000, [bell(0.981, 22.0, 4.0), bell(0.019, 70.0, 8.0)]))
    == :no_split(:tiny_coat)
  expect verdict(sample(1, 5000, [bell(0.979, 22.0, 4.0), bell(0.021, 70.0, 8.0)])) is :split(_)
  expect verdict(sample(1, 100, [bell(0.81, 22.0, 4.0), bell(0.19, 70.0, 8.0)]))
    == :no_split(:tiny_coat)
}

test "a split takes 100 fibers" {
  widths = sample(1, 100, [bell(0.79, 22.0, 4.0), bell(0.21, 70.0, 8.0)])
  expect verdict(widths) is :split(_)
  expect verdict(widths[1..]) == :no_split(:small_sample)
}

test "a stray reading neither hides a coat nor makes one" {
  stray: List<Nanometers> = [each(1, 400_000, 2_150_000, u32.max_value())]
  expect_undercoat_near(sample(1, 3000, icelandic) + stray, 80, within: 1)
  expect verdict(sample(1, 3000, [bell(1.0, 22.0, 4.0)]) + stray) is :no_split(_)
}

test "the order of the fibers doesn't matter" {
  widths = sample(1, 2000, icelandic)
  expect verdict(widths) == verdict(widths.sorted())
}

test "odd samples never give coats that can't be told apart" (heaps: List<(Nanometers, u8)>) {
  widths = heaps.flat_map(((width, count)) => List.filled(count, width))
  :split(split) = verdict(widths) else return

  (fine, coarse) = (split.undercoat(), split.outer_coat())
  expect fine.mean + fine.spread <= coarse.mean - coarse.spread
  expect fine.share >= 2 and coarse.share >= 2
}

test "a sketch scores one population nearly as the plain version does" {
  bins = histogram.gather(sample(1, 1000, each(icelandic, [bell(0.5, 22.0, 4.0); 2])))
  min_spread = each(0.5, 4.1)
  plain = one_population_log_likelihood(bins, min_spread) / 1000.0
  expect Sketch.new(bins).one_population_score(min_spread).is_near(plain, 1e-5)
}

test "samples of many shapes get the plain version's verdict" (seed: u32) {
  _ = verdict(made_up.any_sample(seed, 2000.0))
}

test "a symmetrical sample, whose fit is tipped by rounding, gets the plain version's verdict" {
  expect verdict(made_up.any_sample(12_749_830, 400.0)) == :no_split(:indistinct)
}

test "a range that leaves the verdict open is settled by the real fit" {
  prepared = Sample.new(sample(1, 3000, icelandic))
  range = Range {
    low: [bell(0.7, 21.0, 4.0), bell(0.1, 50.0, 10.0)],
    high: [bell(0.9, 23.0, 5.0), bell(0.3, 60.0, 14.0)],
  }

  expect judge(prepared, range) is none
  expect separate(prepared, :first_start(range)) == verdict(prepared.widths)
}
