// A bell curve that describes some of a sample's fibers.
import math { tau }

// `share` is a fraction of the fibers. `mean` and `spread`, the standard deviation, are in microns.
pub data Curve { share: F64, mean: F64, spread: F64 }

pub type Pair = [Curve; 2]

// The logarithm of the curve's height at a width. The area under the curve is its share.
pub fn Curve.log_height(self, width: F64) -> F64 {
  distance = (width - @mean) / @spread
  (@share / (@spread * tau.sqrt())).ln() - 0.5 * distance * distance
}

expect Curve { share: 0.5, mean: 20.0, spread: 2.0 }.log_height(22.0).exp().is_near(0.060493, 1e-6)
