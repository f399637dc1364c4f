// What a lot comes to once it's carded together: its fleeces' printed figures, averaged by weight.
import ./fleece { Fleece, Measures }
import ./units { Kilograms, Microns, PercentPoints }

// Each figure is in hundredths, times its fleece's grams, and added up. Nothing is divided until
// it's printed, so a limit is compared with the exact average.
pub data Blend {
  grams: i128 = 0,
  mean: i128 = 0,
  coarse: i128 = 0,
  undercoat: i128? = 0,  // This is none if any of the fleeces has no split.
}

// Whether `hundredths` is `total / count` to the nearest whole number, with a half rounded up.
pub spec fn is_rounded(hundredths: Int, total: Int, count: Int) -> Bool {
  (2 * hundredths - 1) * count <= 2 * total < (2 * hundredths + 1) * count
}

// A fleece's printed figures, in hundredths.
spec fn printed_mean(fleece: Fleece) -> Int {
  Measures { fibers, total_width, .. } = fleece.measures
  (total_width + 5 * fibers).floor_div(10 * fibers)
}

spec fn printed_coarse(fleece: Fleece) -> Int {
  Measures { fibers, coarse_fibers, .. } = fleece.measures
  (20_000 * coarse_fibers + fibers).floor_div(2 * fibers)
}

spec fn printed_undercoat(fleece: Fleece) -> Int {
  if fleece.coats is :split(split) { split.undercoat().share.units } else { 0 }
}

pub spec fn grams_of(ids: [Size], fleeces: [Fleece]) -> Int {
  ids.sum(id => if id < fleeces.size { fleeces[id].weight().units } else { 0 })
}

pub spec fn mean_total(ids: [Size], fleeces: [Fleece]) -> Int {
  ids.sum(id => if id < fleeces.size {
    fleeces[id].weight().units * printed_mean(fleeces[id])
  } else {
    0
  })
}

pub spec fn coarse_total(ids: [Size], fleeces: [Fleece]) -> Int {
  ids.sum(id => if id < fleeces.size {
    fleeces[id].weight().units * printed_coarse(fleeces[id])
  } else {
    0
  })
}

pub spec fn undercoat_total(ids: [Size], fleeces: [Fleece]) -> Int {
  ids.sum(id => if id < fleeces.size {
    fleeces[id].weight().units * printed_undercoat(fleeces[id])
  } else {
    0
  })
}

pub spec fn are_split(ids: [Size], fleeces: [Fleece]) -> Bool {
  every id in ids { id < fleeces.size and fleeces[id].coats is :split(_) }
}

pub spec fn Blend.is_of(self, ids: [Size], fleeces: [Fleece]) -> Bool {
  @grams == grams_of(ids, fleeces)
    and @mean == mean_total(ids, fleeces)
    and @coarse == coarse_total(ids, fleeces)
    and match @undercoat {
      some(total) => are_split(ids, fleeces) and total == undercoat_total(ids, fleeces)
      none => not are_split(ids, fleeces)
    }
}

pub fn weigh(members: [Size], fleeces: [Fleece]) -> Kilograms {
  claim result.units == grams_of(members, fleeces)

  members.sum(id => fleeces[id].weight())
}

pub fn of(members: [Size], fleeces: [Fleece]) -> Blend {
  claim result.is_of(members, fleeces)

  var blend = Blend {}
  for id in members { blend = blend.plus(fleeces[id]) }

  blend
}

pub inline fn one_gram_of(fleece: Fleece) -> Blend {
  Blend {
    grams: 1,
    mean: fleece.rounded_mean().units,
    coarse: fleece.rounded_coarse_share().units,
    undercoat: fleece.undercoat_share().map(share => i128(share.units)),
  }
}

pub fn Blend.plus(self, fleece: Fleece) -> Blend {
  claim result.grams == @grams + fleece.weight().units
  claim result.mean == @mean + fleece.weight().units * printed_mean(fleece)
  claim result.coarse == @coarse + fleece.weight().units * printed_coarse(fleece)
  claim (result.undercoat is none) == (@undercoat is none or fleece.coats is :no_split(_))
  claim if result.undercoat is some(total) and @undercoat is some(before) {
    total == before + fleece.weight().units * printed_undercoat(fleece)
  }

  grams = i128(fleece.weight().units)
  Blend {
    grams: @grams + grams,
    mean: @mean + grams * fleece.rounded_mean().units,
    coarse: @coarse + grams * fleece.rounded_coarse_share().units,
    undercoat: match (@undercoat, fleece.undercoat_share()) {
      (some(total), some(share)) => total + grams * share.units
      else => none
    },
  }
}

pub fn Blend.rounded_mean(self) -> Microns {
  claim is_rounded(result.units, @mean, @grams)

  Microns.units(average(@mean, @grams))
}

pub fn Blend.rounded_coarse_share(self) -> PercentPoints {
  claim is_rounded(result.units, @coarse, @grams)

  PercentPoints.units(average(@coarse, @grams))
}

pub fn Blend.rounded_undercoat_share(self) -> PercentPoints? {
  claim match @undercoat {
    some(total) => result is some(share) and is_rounded(share.units, total, @grams)
    none => result is none
  }

  PercentPoints.units(average(try @undercoat, @grams))
}

fn average(total: i128, grams: i128) -> Int {
  require grams > 0
  claim is_rounded(result, total, grams)

  Int((2 * total + grams).floor_div(2 * grams))
}
