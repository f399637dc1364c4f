// What a lot's limits mean. None of this runs: the code that makes lots is proved to agree with it.
import ./blend { grams_of }
import ./fleece { Fleece }
import ./yarn { Yarn, is_within_limits }

// Whatever its limits, no yarn takes a fleece that has no wool.
pub spec fn meets_fleece_limits(ids: [Size], fleeces: [Fleece], yarn: Yarn) -> Bool {
  every id in ids {
    id < fleeces.size and fleeces[id].measures.has_wool and is_within_limits(fleeces[id], yarn)
  }
}

pub spec fn meets_limits(members: [Size], fleeces: [Fleece], yarn: Yarn) -> Bool {
  meets_fleece_limits(members, fleeces, yarn)
    and yarn.min_kg.units <= grams_of(members, fleeces) <= yarn.max_kg.units
}

// What the blend limits mean. Each average is a total over the lot's grams, and isn't rounded.
pub spec fn meets_blend_limits(members: [Size], fleeces: [Fleece], yarn: Yarn) -> Bool {
  grams = grams_of(members, fleeces)
  (mean, coarse) = (blend.mean_total(members, fleeces), blend.coarse_total(members, fleeces))
  (undercoat, are_split) =
    (blend.undercoat_total(members, fleeces), blend.are_split(members, fleeces))
  (if yarn.blend_min_mean is some(least) { mean >= grams * least.units })
    and (if yarn.blend_max_mean is some(most) { mean <= grams * most.units })
    and (if yarn.blend_max_coarse is some(most) { coarse <= grams * most.units })
    and (if yarn.blend_min_undercoat is some(least) {
      are_split and undercoat >= grams * least.units
    })
    and (if yarn.blend_max_undercoat is some(most) {
      are_split and undercoat <= grams * most.units
    })
}
