// Finds the lots that might take a fleece, without trying it in each one. A lot has some headroom
// under each of its limits, and a fleece needs a fixed amount of it, whichever lot it joins.
import masks
import ./amounts { Limit, slots }
import ./blend { Blend }
import ./fleece { Fleece }
import ./yarn { Yarn }

// Amounts are worked out exactly, and only then rounded, so that a vector holds many. That can make
// a tie of two, but never reverses their order. So a lot that can take a fleece is never missed.
pub type Needs = [F32; slots]

pub fn needs_of(fleece: Fleece, yarn: Yarn) -> Needs {
  wool = Blend {}.plus(fleece)
  var needs = [F32(0); slots]
  for limit in Limit.all { needs[limit.slot()] = F32(limit.used_by(wool, yarn)) }
  needs
}

// This many lots are compared at once.
const block_size = 64

// Every lot's headroom, stored by limit. Each list has a spare block, so one can start at any lot.
pub type Headroom { amounts: List<List<F32>> }

pub fn Headroom.new(lot_count: Size) -> Headroom {
  Headroom { amounts: List.filled(slots, List.filled(lot_count + block_size, F32(0))) }
}

pub fn Headroom.set(edit self, at: Size, lot: Blend, yarn: Yarn) {
  for limit in Limit.all {
    @amounts[limit.slot()][at] = F32(limit.allowed(yarn) - limit.used_by(lot, yarn))
  }
}

// The first lot in `from..end` that seems to have the headroom.
pub simd fn Headroom.find(self, needs: Needs, from: Size, end: Size) -> Size? {
  claim if result is some(at) { from <= at < end }

  for start in from..end by block_size {
    var enough = u64.max_value()
    for slot, need in needs {
      // A lot meets its limits, so its headroom is never negative.
      if need <= 0.0 { continue }

      block = @amounts[slot][start..start + block_size]
      enough &= masks.bitmask_x64(lane => block[lane] >= need)
      if enough == 0 { break }
    }

    if enough != 0 {
      found = start + masks.first_set_bit(enough)
      return if found < end { found } else { none }
    }
  }

  none
}
