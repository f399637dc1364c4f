// Made-up fleeces and yarns, for the tests of lots and blends.
import random
import ./fleece { Fleece, Measures }
import ./sample { Sample }
import ./units { Nanometers, Percent, Weight, WidthLimit }
import ./yarn { Yarn }

pub fn graded(weight: Weight, widths: [Nanometers]) -> Fleece {
  fleece.grade(fleece.measure(weight, widths, 30), Sample.new(widths), :unknown)
}

// It has one fiber, and so no split.
pub fn wool(weight: Weight, width: Nanometers) -> Fleece { graded(weight, [width]) }

// Its coats are 20 and 60 µm wide.
pub fn split_wool(weight: Weight, percent_undercoat: Size) -> Fleece {
  undercoat = List.filled(3 * percent_undercoat, u32(20_000))
  graded(weight, undercoat + List.filled(300 - undercoat.size, u32(60_000)))
}

fn reweighed(like: Fleece, grams: Int) -> Fleece {
  Fleece { ..like, measures: Measures { ..like.measures, weight: Weight.units(grams) } }
}

// Copies of a fleece, which weigh from 1.4 to 3 kg.
pub fn flock(seed: Int, size: Size, like: Fleece) -> List<Fleece> {
  var rng = random.new(seed)
  List.filled_by(size, _ => reweighed(like, rng.between(1400, 3000)))
}

// Each width is within a rounding of a whole micron, so printed and exact means often disagree.
pub fn random_flock(edit rng: random.Rng, size: Size) -> List<Fleece> {
  kinds = List.filled_by(8, kind => match kind % 2 {
    0 => wool(1, u32(1000 * rng.between(22, 34) + rng.between(-5, 5)))
    else => split_wool(1, 5 * rng.between(13, 19))
  })

  step = [1, 100, 500][rng.below(3)]
  List.filled_by(size, _ => {
    reweighed(kinds[rng.below(kinds.size)], 500 + step * rng.below(2500 / step))
  })
}

fn maybe<T>(edit rng: random.Rng, take limit: T) -> T? {
  if rng.chance(0.4) { limit } else { none }
}

pub fn random_blended_yarn(edit rng: random.Rng) -> Yarn {
  (grams, mean, share) = (500 * rng.between(2, 16), rng.between(24, 30), rng.between(72, 88))
  (most_mean, most_share) = (mean + rng.below(3), share + rng.below(6))
  (max_lots, most_coarse) = (rng.below(5), 10 * rng.below(5))
  yarn = Yarn {
    name: "lopi",
    min_kg: Weight.units(grams),
    max_kg: Weight.units(grams + [0, 20, 500, 3000][rng.below(4)]),
    max_lots: maybe<Size>(edit rng, max_lots),
    max_mean: maybe<WidthLimit>(edit rng, 32),
    blend_min_mean: maybe(edit rng, WidthLimit.units(100 * mean)),
    blend_max_mean: maybe(edit rng, WidthLimit.units(100 * most_mean)),
    blend_max_coarse: maybe(edit rng, Percent.units(100 * most_coarse)),
    blend_min_undercoat: maybe(edit rng, Percent.units(100 * share)),
    blend_max_undercoat: maybe(edit rng, Percent.units(100 * most_share)),
  }

  if yarn.is_blended() { yarn } else { random_blended_yarn(edit rng) }
}
