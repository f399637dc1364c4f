// Made-up samples, whose true populations are known.
import random
import ./curve { Curve }
import ./units { Nanometers }

pub fn bell(share: F64, mean: F64, spread: F64) -> Curve { Curve { share, mean, spread } }

pub const icelandic = [bell(0.8, 22.0, 4.5), bell(0.2, 55.0, 12.0)]

// Draws widths in microns until there are enough that are above 0.
pub fn draw(seed: Int, size: Size, microns: fn(edit random.Rng) -> F64) -> List<Nanometers> {
  var rng = random.new(seed), widths = List<Nanometers>()
  while widths.size < size {
    width = (microns(edit rng) * 1000.0).round().to_int(1, u32.max_value()) else continue
    widths.push(u32(width))
  }

  widths
}

// Draws from each curve exactly its share of the fibers.
pub fn sample(seed: Int, size: Size, curves: [Curve]) -> List<Nanometers> {
  var widths = List<Nanometers>()
  for at, curve in curves {
    count = (curve.share * F64(size)).round().to_int(0, size) else panic("a share is a fraction")
    widths.append(draw(seed + at, count, (edit rng) => curve.mean + curve.spread * rng.normal()))
  }

  widths
}
