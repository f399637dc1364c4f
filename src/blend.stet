// What a lot comes to once it's carded together: its fleeces' printed figures, averaged by weight.
import ./fleece { Fleece }
import ./units { Microns, PercentPoints }

// Each figure is in hundredths, times its fleece's grams, and added up. Nothing is divided until
// it's printed, so a limit is compared with the exact average.
pub data Blend {
  grams: i128 = 0,
  mean: i128 = 0,
  coarse: i128 = 0,
  undercoat: i128? = 0,  // This is none if any of the fleeces has no split.
}

pub fn of(members: [Size], fleeces: [Fleece]) -> Blend {
  var blend = Blend {}
  for id in members { blend = blend.plus(fleeces[id]) }
  blend
}

pub fn Blend.plus(self, fleece: Fleece) -> Blend {
  grams = i128(fleece.weight.units)
  Blend {
    grams: @grams + grams,
    mean: @mean + grams * fleece.rounded_mean().units,
    coarse: @coarse + grams * fleece.rounded_coarse_share().units,
    undercoat: match (@undercoat, fleece.undercoat_share()) {
      (some(total), some(share)) => total + grams * share.units
      else => none
    },
  }
}

pub fn Blend.rounded_mean(self) -> Microns { Microns.units(average(@mean, @grams)) }

pub fn Blend.rounded_coarse_share(self) -> PercentPoints {
  PercentPoints.units(average(@coarse, @grams))
}

pub fn Blend.rounded_undercoat_share(self) -> PercentPoints? {
  PercentPoints.units(average(try @undercoat, @grams))
}

// Halves are rounded up.
fn average(total: i128, grams: i128) -> Int {
  require grams > 0

  Int((2 * total + grams).floor_div(2 * grams))
}
