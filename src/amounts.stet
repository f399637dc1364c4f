// Lays out a lot's limits as amounts, which add up over its fleeces. A lot meets a limit if it uses
// no more than is allowed. This only guides the searches. `Yarn.allows_lot` checks what they find,
// so it mustn't use this.
import ./blend { Blend }
import ./yarn { Yarn }

pub table Limit | is_on_weight: Bool = false {
  max_kg        | true
  min_kg        | true
  blend_min_mean
  blend_max_mean
  blend_max_coarse
  blend_min_undercoat
  blend_max_undercoat
}

// An array of amounts has a slot for each limit.
pub const slots = Limit.all.size

pub inline fn Limit.slot(self) -> Size { Int(self) }

// It's negative if the wool makes room under the limit, and 0 for a limit that isn't set.
pub inline fn Limit.used_by(self, wool: Blend, yarn: Yarn) -> i128 {
  match self {
    :max_kg => wool.grams
    :min_kg => -wool.grams
    :blend_min_mean => -above(wool.mean, wool.grams, yarn.blend_min_mean?.units)
    :blend_max_mean => above(wool.mean, wool.grams, yarn.blend_max_mean?.units)
    :blend_max_coarse => above(wool.coarse, wool.grams, yarn.blend_max_coarse?.units)
    :blend_min_undercoat => -above(wool.undercoat, wool.grams, yarn.blend_min_undercoat?.units)
    :blend_max_undercoat => above(wool.undercoat, wool.grams, yarn.blend_max_undercoat?.units)
  }
}

inline fn above(total: i128?, grams: i128, limit: Int?) -> i128 {
  if total is some(actual) and limit is some(hundredths) { actual - grams * hundredths } else { 0 }
}

// What's used of a blend limit is counted from the limit itself, so none is allowed.
pub inline fn Limit.allowed(self, yarn: Yarn) -> Int {
  match self {
    :max_kg => yarn.max_kg.units
    :min_kg => -yarn.min_kg.units
    :blend_min_mean | :blend_max_mean | :blend_max_coarse => 0
    :blend_min_undercoat | :blend_max_undercoat => 0
  }
}
