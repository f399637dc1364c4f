import random
import ./made_up { bell, draw, following, height_of, icelandic, rounded, sample, two_coats }
import ./verdicts { verdict }

fn expect_undercoat_near(widths: [Nanometers], share: Percent, within: Percent) {
  expect verdict(widths) is :split(split)
    and share - within <= split.undercoat().share <= share + within
}

test "a two-coated fleece is split, however its widths were rounded" {
  widths = rounded(sample(each(1, 3, 5), 3000, icelandic), each(1, 100, 1000, 2000, 5000))
  expect_undercoat_near(widths, 80, within: 1)
}

test "coats that overlap are split" {
  widths = sample(each(1, 3, 5), 5000, [bell(0.7, 24.0, 5.0), bell(0.3, 45.0, 10.0)])
  expect_undercoat_near(widths, 70, within: 2)
}

test "two lopsided coats are split" {
  widths = draw(each(1, 2, 3), 4000, (edit rng) => 22.0 * (0.2 * rng.normal()).exp())
    + draw(9, 1000, (edit rng) => 55.0 * (0.2 * rng.normal()).exp())
  expect_undercoat_near(widths, 80, within: 4)
}

test "a small coat beyond a clear valley is split, however its widths were rounded" {
  widths = sample(each(1, 3, 5), 5000, [bell(0.03, 20.0, 3.0), bell(0.97, 65.0, 10.0)])
  expect_undercoat_near(rounded(widths, each(1, 100, 1000, 2000, 5000)), 3, within: 0.2)
}

test "a small coat whose mean lies between two marks is split" {
  curves = [bell(0.05, 25.9, 2.1), bell(0.95, 50.1, 8.0)]
  widths = following(4000, curves)
  expect_undercoat_near(rounded(widths, 2500), 5, within: 0.5)
}

test "two coats with a deep valley of one mark are split" {
  marks = [(10, 2), (15, 198), (20, 1499), (25, 1202), (30, 165), (35, 500), (40, 401), (45, 33)]
  widths = marks.flat_map(((microns, fibers)) => List.filled(fibers, u32(1000 * microns)))
  expect_undercoat_near(widths, 75, within: 1)
}

// Draws until the valley is from 10 to 40% as high as the lower peak. Either coat can be tiny.
fn coats_with_valley(edit rng: random.Rng) -> Pair {
  loop {
    small = 0.025 * 20.0.pow(rng.float())
    share = if rng.chance(0.5) { small } else { 1.0 - small }
    (fine, gap) = (18.0 + 10.0 * rng.float(), 14.0 + 24.0 * rng.float())
    curves = [
      bell(share, fine, 2.0 + 3.0 * rng.float()),
      bell(1.0 - share, fine + gap, 2.0 + 8.0 * rng.float()),
    ]
    heights = List.filled_by(41, at => height_of(curves, fine + gap * F64(at) / 40.0))
    lowest = heights.min() else panic("there are 41")
    if 0.1 <= lowest / min(heights[0], heights[40]) <= 0.4 { return curves }
  }
}

test "two coats with a deep valley are split, however unequal they are" (seed: u32) {
  var rng = random.new(seed)
  curves = coats_with_valley(edit rng)
  widths = following(12_000, curves)
  truth = Percent.units((10_000.0 * curves[0].share).to_int_clamped(0, 10_000))
  expect_undercoat_near(rounded(widths, u32([10, 100, 500, 1000, 2000][rng.below(5)])), truth, 1)
}

test "one bell curve isn't split, however its widths were rounded" {
  curve = bell(1.0, each(21.0, 32.5), each(0.4, 2.0, 3.0, 4.0))
  widths = rounded(sample(7, each(100, 4000), [curve]), each(1, 1000, 2000, 5000))
  expect verdict(widths) is :no_split(_)
}

test "one finer reading doesn't split a coat that was rounded to 5 microns" {
  widths = rounded(sample(1, 3000, [bell(1.0, 22.5, 2.5)]), 5000)
  expect verdict(widths + [21_300]) == :no_split(:one_population)
}

test "a coat that was read from a scale of 10 microns isn't split" {
  widths = rounded(sample(1, 3000, [bell(1.0, 24.0, 4.5)]), 10_000)
  expect verdict(widths) == :no_split(:one_population)
}

test "one coat isn't split by any scale of up to 10 microns, or by a few finer readings" (
  seed: u32,
) {
  var rng = random.new(seed)
  for _ in 0..10 {
    (middle, variation) = (18.0 + 40.0 * rng.float(), 0.12 + 0.18 * rng.float())
    is_lopsided = rng.chance(0.5)
    exact = draw(rng.below(1 << 40), 100 + rng.below(3000), (edit fiber) => {
      deviation = variation * fiber.normal()
      middle * if is_lopsided { deviation.exp() } else { 1.0 + deviation }
    })

    step = u32([1000, 2000, 2500, 2540, 4000, 5000, 8000, 10_000][rng.below(8)])
    finer = [0, 1, 3, exact.size / 100][rng.below(4)]
    widths = exact[..finer] + exact[finer..].map(width => width.round_up(step))
    expect verdict(widths) is :no_split(_)
  }
}

test "one coat isn't split by any mix of two scales of up to 8 microns" (seed: u32) {
  var rng = random.new(seed)
  for _ in 0..10 {
    curve = bell(1.0, 18.0 + 20.0 * rng.float(), 2.0 + 4.0 * rng.float())
    exact = sample(rng.below(1 << 40), 100 + rng.below(3000), [curve])
    finer = u32([1, 100, 300, 1000][rng.below(4)])
    coarser = u32([2500, 4000, 5000, 8000][rng.below(4)])
    cut = rng.below(exact.size)
    expect verdict(rounded(exact[..cut], finer) + rounded(exact[cut..], coarser)) is :no_split(_)
  }
}

test "one lopsided population isn't split" {
  skew = each(0.15, 0.25, 0.4, 0.6)
  widths = draw(each(1, 2), each(150, 5000), (edit rng) => 24.0 * (skew * rng.normal()).exp())
  expect verdict(widths) == :no_split(:one_population)
}

test "evenly spread widths aren't split, however they were rounded" {
  widths = draw(1, 5000, (edit rng) => 15.0 + 50.0 * rng.float())
  expect verdict(rounded(widths, each(1, 370, 1000, 1370, 5000))) == :no_split(:indistinct)
}

test "a triangular hump isn't split" {
  even = draw(1, 5000, (edit rng) => 10.0 + 30.0 * (rng.float() + rng.float()))
  sloping = draw(1, 5000, (edit rng) => 70.0 - 55.0 * rng.float().sqrt())
  expect verdict(even) == :no_split(:indistinct)
  expect verdict(sloping) == :no_split(:indistinct)
}

test "identical widths aren't split" {
  expect verdict(List.filled(500, u32(21_000))) == :no_split(:one_population)
}

test "a narrow and a broad curve on one mean aren't two coats" {
  expect verdict(sample(1, 5000, [bell(0.6, 30.0, 2.0), bell(0.4, 30.0, 8.0)]))
    == :no_split(:indistinct)
}

test "a few coarse hairs aren't a coat" {
  expect verdict(sample(1, 5000, [bell(0.981, 22.0, 4.0), bell(0.019, 70.0, 8.0)]))
    == :no_split(:tiny_coat)
  expect verdict(sample(1, 5000, [bell(0.979, 22.0, 4.0), bell(0.021, 70.0, 8.0)])) is :split(_)
  expect verdict(sample(1, 100, [bell(0.81, 22.0, 4.0), bell(0.19, 60.0, 8.0)]))
    == :no_split(:tiny_coat)
}

test "a split takes 100 fibers" {
  widths = sample(1, 100, [bell(0.79, 22.0, 4.0), bell(0.21, 60.0, 8.0)])
  expect verdict(widths) is :split(_)
  expect verdict(widths[1..]) == :no_split(:small_sample)
}

test "a stray reading neither hides a coat nor makes one" {
  stray: List<Nanometers> = [each(1, 400_000, 2_150_000, u32.max_value())]
  expect_undercoat_near(sample(1, 3000, icelandic) + stray, 80, within: 1)
  expect verdict(sample(1, 3000, [bell(1.0, 22.0, 4.0)]) + stray) is :no_split(_)
}

test "a few specks don't take away a clear split" {
  curves = [bell(0.9, 23.0, 4.0), bell(0.1, 60.0, 12.0)]
  widths = following(4000, curves)
  expect_undercoat_near(widths + List.filled(30, u32(6000)), 90, within: 0.5)
}

test "a spike of specks doesn't rule out a valley" {
  curves = [bell(0.05, 15.0, 1.5), bell(0.95, 50.0, 10.0)]
  widths = following(3000, curves)
  expect_undercoat_near(widths + List.filled(each(0, 30), u32(6000)), 5, within: 0.5)
}

test "a fleece gets the coats that it was drawn with, whatever its specks" (seed: u32) {
  var rng = random.new(seed)
  (fine, coarse) = (19.0 + 8.0 * rng.float(), 50.0 + 12.0 * rng.float())
  percent = [5, 20, 60, 80, 90, 96][rng.below(6)]
  share = F64(percent) / 100.0
  curves = [bell(share, fine, fine * (0.08 + 0.05 * rng.float())), bell(1.0 - share, coarse, 8.0)]
  step = u32([10, 100, 1000, 2500][rng.below(4)])
  (finest, range) = (rng.between(5000, 7500), 1 + rng.below(1000))
  specks = List.filled_by(1 + rng.below(190), _ => u32(finest + rng.below(range)))

  two = following(4000, curves)
  if percent > 5 or coarse - fine > 30.0 {  // Otherwise the valley may be no deeper than chance.
    expect_undercoat_near(rounded(two + specks, step), Percent.units(100 * percent), within: 1)
  }

  one = following(4000, [curves[0]])
  expect verdict(rounded(one + specks, step)) is :no_split(_)
}

fn dust(edit rng: random.Rng, fibers: Size) -> List<Nanometers> {
  List.filled_by(fibers, _ => u32(4999 - rng.below([1, 4999][rng.below(2)])))
}

fn kemp(edit rng: random.Rng, fibers: Size) -> List<Nanometers> {
  range = [1, 200_000, 4_000_000_000][rng.below(3)]
  List.filled_by(fibers, _ => u32(90_001 + rng.below(range)))
}

test "a fleece gets the coats that it was drawn with, whatever its dust and kemp" (seed: u32) {
  var rng = random.new(seed)
  (some_dust, some_kemp) = (dust(edit rng, rng.below(300)), kemp(edit rng, rng.below(300)))
  truth = Percent.units(800 * 10_000 / (1000 + some_kemp.size))
  both_coats = sample(seed, 1000, two_coats(0.2, 58.0, 6.0))
  expect_undercoat_near(some_dust + both_coats + some_kemp, truth, 0.5)

  one_coat = sample(seed, 1000, [bell(1.0, 22.0, 3.0)])
  expect verdict(some_dust + one_coat + some_kemp) is :no_split(_)
}

test "dust never changes a fleece's coats" (seed: u32) {
  var rng = random.new(seed)
  widths = made_up.any_sample(seed, 400.0)
  var dusty = widths + dust(edit rng, 1 + rng.below(widths.size))
  rng.shuffle(edit dusty)
  expect verdict(dusty) == verdict(widths)
}

test "kemp never raises the undercoat's share, and changes no other figure" (seed: u32) {
  var rng = random.new(seed)
  widths = made_up.any_sample(seed, 400.0)
  hairs = kemp(edit rng, 1 + rng.below([1, 200, 20_000][rng.below(3)]))
  match (verdict(widths), verdict(hairs + widths)) {
    (:split(before), :split(after)) => {
      expect after.share <= before.share
      expect after.means == before.means and after.spreads == before.spreads
    }
    (:split(_), after) => expect after == :no_split(:tiny_coat)
    (before, after) => expect after == before
  }
}

test "the order of the fibers doesn't matter" {
  widths = sample(1, 2000, icelandic)
  expect verdict(widths) == verdict(widths.sorted())
}

test "odd samples never give coats that can't be told apart" (heaps: List<(Nanometers, u8)>) {
  anywhere = heaps.flat_map(((width, count)) => List.filled(count, width))
  widths = each(anywhere, anywhere.map(width => 5000 + width % 86 * 1000))
  :split(split) = verdict(widths) else return

  (fine, coarse) = (split.undercoat(), split.outer_coat())
  expect fine.mean + fine.spread <= coarse.mean - coarse.spread
  expect fine.share >= 2 and coarse.share >= 2
}

test "samples of many shapes get the plain version's verdict" (seed: u32) {
  _ = verdict(made_up.any_sample(seed, 2000.0))
}

test "a symmetrical sample, whose fit is tipped by rounding, gets the plain version's verdict" {
  expect verdict(made_up.any_sample(12_749_830, 400.0)) == :no_split(:indistinct)
}

test "a range that leaves the verdict open is settled by the real fit" {
  widths = sample(1, 3000, icelandic)
  prepared = Sample.new(widths)
  range = Range {
    low: [bell(0.7, 21.0, 4.0), bell(0.1, 50.0, 10.0)],
    high: [bell(0.9, 23.0, 5.0), bell(0.3, 60.0, 14.0)],
  }

  expect judge(prepared, range) is none
  expect separate(prepared, :first_start(range)) == verdict(widths)
}

fn two_heaps(fine: Nanometers, coarse: Nanometers) -> List<Nanometers> {
  [fine - 500, fine + 500].repeat(70) + [coarse - 500, coarse + 500].repeat(30)
}

test "the gap between coats is taken from their printed means" {
  expect verdict(two_heaps(18_049, 29_951)) is :split(_)
  expect verdict(two_heaps(18_051, 30_049)) == :no_split(:indistinct)
}

test "a range leaves the gap open, even if both of its ends print 11.9 apart" {
  range = Range {
    low: [bell(0.7, 18.04, 0.5), bell(0.3, 29.94, 0.5)],
    high: [bell(0.7, 18.06, 0.5), bell(0.3, 29.96, 0.5)],
  }

  expect judge(Sample.new(two_heaps(18_049, 29_951)), range) is none
}

test "coats that are too close keep that reason, however much kemp there is" {
  hairs = List.filled(10_000, u32(120_000))
  expect verdict(two_heaps(18_000, 29_000) + hairs) == :no_split(:indistinct)
  expect verdict(two_heaps(18_000, 30_000) + hairs) == :no_split(:tiny_coat)
}

test "a coat's spread is at least half a micron, and 0.6 of a step of up to 10" {
  (step, spread) = each((100, "0.5"), (2000, "1.2"), (5000, "3.0"), (9000, "5.4"), (12_000, "6.0"))
  widths = List.filled(200, u32(20_000))
    + List.filled(100, u32(60_000))
    + List.filled(60, u32(20_000 - step))
  expect verdict(widths) is :split(split)
    and "{split.undercoat().spread}" == spread
    and "{split.outer_coat().spread}" == spread
}
