// Finds the lots that might take a fleece, without trying it in each one. A lot has some headroom
// under each of its limits, and a fleece needs a fixed amount of it, whichever lot it joins.
import masks
import ./blend { Blend }
import ./fleece { Fleece }
import ./yarn { Yarn }

// The first is for `max_kg`, and the rest for the blend limits.
const limits = 6

// Amounts are worked out exactly, and only then rounded, so that a vector holds many. That can make
// a tie of two, but never reverses their order. So a lot that can take a fleece is never missed.
pub type Needs = [F32; limits]

pub fn needs_of(fleece: Fleece, yarn: Yarn) -> Needs {
  var needs = [F32(0); limits]
  for limit, used in used_by(Blend {}.plus(fleece), yarn) { needs[limit] = F32(used) }
  needs
}

// An amount is negative if it makes headroom, and 0 for a limit that isn't set.
fn used_by(wool: Blend, yarn: Yarn) -> [i128; limits] {
  [
    wool.grams,
    -above(wool.mean, wool.grams, yarn.blend_min_mean?.units),
    above(wool.mean, wool.grams, yarn.blend_max_mean?.units),
    above(wool.coarse, wool.grams, yarn.blend_max_coarse?.units),
    -above(wool.undercoat, wool.grams, yarn.blend_min_undercoat?.units),
    above(wool.undercoat, wool.grams, yarn.blend_max_undercoat?.units),
  ]
}

fn above(total: i128?, grams: i128, limit: Int?) -> i128 {
  if total is some(actual) and limit is some(hundredths) { actual - grams * hundredths } else { 0 }
}

// This many lots are compared at once.
const block_size = 64

// Every lot's headroom, stored by limit. Each list has a spare block, so one can start at any lot.
pub type Headroom { amounts: List<List<F32>> }

pub fn Headroom.new(lot_count: Size) -> Headroom {
  Headroom { amounts: List.filled(limits, List.filled(lot_count + block_size, F32(0))) }
}

pub fn Headroom.set(edit self, at: Size, lot: Blend, yarn: Yarn) {
  for limit, used in used_by(lot, yarn) {
    allowed = if limit == 0 { yarn.max_kg.units } else { 0 }
    @amounts[limit][at] = F32(allowed - used)
  }
}

// The first lot in `from..end` that seems to have the headroom.
pub simd fn Headroom.find(self, needs: Needs, from: Size, end: Size) -> Size? {
  claim if result is some(at) { from <= at < end }

  for start in from..end by block_size {
    var enough = u64.max_value()
    for limit, need in needs {
      // A lot meets its limits, so its headroom is never negative.
      if need <= 0.0 { continue }

      block = @amounts[limit][start..start + block_size]
      enough &= masks.bitmask_x64(lane => block[lane] >= need)
      if enough == 0 { break }
    }

    if enough != 0 {
      found = start + masks.first_set_bit(enough)
      return if found < end { found } else { none }
    }
  }

  none
}
