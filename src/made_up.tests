// Made-up samples, whose true populations are known.
import random
import ./curve { Curve, Pair }
import ./units { Nanometers }

pub fn bell(share: F64, mean: F64, spread: F64) -> Curve { Curve { share, mean, spread } }

pub const icelandic = [bell(0.8, 22.0, 4.5), bell(0.2, 55.0, 12.0)]

pub fn two_coats(outer_share: F64, outer_mean: F64, outer_spread: F64) -> Pair {
  [bell(1.0 - outer_share, 22.0, 3.0), bell(outer_share, outer_mean, outer_spread)]
}

// Draws widths in microns until there are enough that are above 0.
pub fn draw(seed: Int, size: Size, microns: fn(edit random.Rng) -> F64) -> List<Nanometers> {
  var rng = random.new(seed), widths = List<Nanometers>()
  while widths.size < size {
    width = (microns(edit rng) * 1000.0).round().to_int(1, u32.max_value()) else continue
    widths.push(u32(width))
  }

  widths
}

// Draws from each curve exactly its share of the fibers.
pub fn sample(seed: Int, size: Size, curves: [Curve]) -> List<Nanometers> {
  var widths = List<Nanometers>()
  for at, curve in curves {
    count = (curve.share * F64(size)).round().to_int(0, size) else panic("a share is a fraction")
    widths.append(draw(seed + at, count, (edit rng) => curve.mean + curve.spread * rng.normal()))
  }

  widths
}

// Widths from 5 to 90 µm that follow a shape with no chance in them. The heights can have any unit.
pub fn shaped(size: Size, height_at: fn(F64) -> F64) -> List<Nanometers> {
  marks = List.filled_by(8501, at => u32(5000 + 10 * at))
  heights = marks.map(width => height_at(F64(width) / 1000.0))
  per_height = F64(size) / heights.sum()
  var widths = List<Nanometers>(), due = 0.5
  for at, width in marks {
    due += heights[at] * per_height
    while F64(widths.size + 1) <= due { widths.push(width) }
  }

  widths
}

// The height of all the curves together.
pub fn height_of(curves: [Curve], microns: F64) -> F64 {
  curves.sum(curve => curve.log_height(microns).exp())
}

// Like `shaped`, for the shape of these curves.
pub fn following(size: Size, curves: [Curve]) -> List<Nanometers> {
  shaped(size, microns => height_of(curves, microns))
}

pub fn nearest_mark(width: Nanometers, step: Nanometers) -> Nanometers {
  (width + step / 2) / step * step
}

// The widths as they'd be read from a scale with this step.
pub fn rounded(widths: [Nanometers], step: Nanometers) -> List<Nanometers> {
  widths.map(width => nearest_mark(width, step))
}

fn between(edit rng: random.Rng, low: F64, high: F64) -> F64 { low * (high / low).pow(rng.float()) }

// One to four populations, of many shapes and sizes and often overlapping, rounded to some step.
// Some samples are symmetrical, which leaves a fit with no reason to go one way or the other.
pub fn any_sample(seed: Int, most_in_population: F64) -> List<Nanometers> {
  var rng = random.new(seed), widths = List<Nanometers>()
  scale = if rng.chance(0.8) { 22.0 } else { between(edit rng, 1.0, 500.0) }
  for at in 0..[1, 2, 2, 2, 3, 3, 4][rng.below(7)] {
    fewest = if at == 0 or rng.chance(0.7) { 100.0 } else { 1.0 }
    size = between(edit rng, fewest, most_in_population).to_int_clamped(1, 1 << 30)
    middle = if at == 0 { scale } else { scale * between(edit rng, 0.7, 5.0) }
    (spread, shape) =
      (between(edit rng, if rng.chance(0.8) { 0.1 } else { 0.005 }, 0.35), rng.below(6))
    widths.append(
      draw(
        rng.below(1 << 40),
        size,
        (edit fiber) => middle * match shape {
          0 => 1.0 + 3.0 * spread * (fiber.float() - 0.5)
          1 | 2 => 1.0 + spread * fiber.normal()
          else => (spread * fiber.normal()).exp()
        },
      )
    )
  }

  step = u32([1, 10, 10, 100, 100, 500, 1000, 5000][rng.below(8)])
  for edit width in widths { width = width.round_up(step) }
  widest = widths.max() else panic("every population has fibers")
  if rng.chance(0.1) { widths + widths.map(width => widest + 10_000 - width) } else { widths }
}
