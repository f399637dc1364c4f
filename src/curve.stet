// A bell curve that describes some of a sample's fibers.
import math { tau }

// `share` is a fraction of the fibers. `mean` and `spread`, the standard deviation, are in microns.
pub data Curve { share: F64, mean: F64, spread: F64 }

pub type Pair = [Curve; 2]

// The logarithm of the curve's height at a width. The area under the curve is its share.
pub fn Curve.log_height(self, width: F64) -> F64 {
  distance = (width - @mean) / @spread
  (@share / (@spread * tau.sqrt())).ln() - 0.5 * distance * distance
}

expect Curve { share: 0.5, mean: 20.0, spread: 2.0 }.log_height(22.0).exp().is_near(0.060493, 1e-6)

// The least and the most that each figure of a fine curve and a coarse one can be.
pub data Range { low: Pair, high: Pair }

// These two are the pairs that overlap the most and the least. They have the extreme shares too.
pub fn Range.closest(self) -> Pair {
  [Curve { ..@high[0], share: @low[0].share }, Curve { ..@low[1], spread: @high[1].spread }]
}

pub fn Range.farthest(self) -> Pair {
  [Curve { ..@low[0], share: @high[0].share }, Curve { ..@high[1], spread: @low[1].spread }]
}
