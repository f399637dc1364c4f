import random
import ./made_up { bell, following, nearest_mark, shaped }

// A flat, triangular or sloping hump, in which two curves can find coats that aren't there.
fn any_hump(edit rng: random.Rng, from: F64, to: F64) -> List<Nanometers> {
  (top, sides) = ([from, (from + to) / 2.0, to][rng.below(3)], [0.0, 0.5, 1.0][rng.below(3)])
  shaped(200 + rng.below(20_000), microns => {
    if from <= microns <= to { 1.0 - sides * (microns - top).abs() / (to - from) } else { 0.0 }
  })
}

const scales: [Nanometers] = [10, 300, 370, 1000, 1370, 2000, 2500, 2540, 4000, 5000, 10_000]

// Some of the readings may be rounded to 5 or 10 µm, as a person's often are.
test "rounding leaves no valley in a single hump, wherever the means are" (seed: u32) {
  var rng = random.new(seed)
  (from, to) = (rng.between(10, 25), rng.between(55, 80))
  exact = any_hump(edit rng, F64(from), F64(to))
  (scale, favored) = (scales[rng.below(scales.size)], u32([5000, 10_000][rng.below(2)]))
  in_ten = if favored % scale == 0 { rng.below(10) } else { 0 }
  widths = List.filled_by(exact.size, at => {
    nearest_mark(exact[at], if at % 10 < in_ten { favored } else { scale })
  })

  prepared = Sample.new(widths)
  for _ in 0..20 {
    fine = rng.between(1000 * from, 1000 * to - 12_000)
    expect find(prepared, [u32(fine), u32(rng.between(fine + 12_000, 1000 * to))]) is none
  }
}

fn unequal_coats(fibers: Size) -> List<Nanometers> {
  following(fibers, [bell(0.05, 20.0, 2.0), bell(0.95, 55.0, 10.0)])
}

fn has_valley(widths: [Nanometers]) -> Bool {
  find(Sample.new(widths), [20_000, 55_000]) is not none
}

test "a valley takes enough fibers to rule out chance" {
  expect not has_valley(unequal_coats(500))
  expect has_valley(unequal_coats(1000))
}

test "a faint spike only rules out a faint valley, and a plain one rules out any" {
  expect not has_valley(unequal_coats(1000) + List.filled(29, u32(40_000)))
  expect has_valley(unequal_coats(4000) + List.filled(42, u32(40_000)))
  expect not has_valley(unequal_coats(4000) + List.filled(80, u32(40_000)))
}
