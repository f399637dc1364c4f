// The rules for a blended yarn, in the plainest terms.
import ./fleece { Fleece }
import ./yarn { Yarn }

pub fn may_go_in(fleece: Fleece, yarn: Yarn) -> Bool {
  needs_split = yarn.blend_min_undercoat is not none or yarn.blend_max_undercoat is not none
  yarn.suits(fleece)
    and fleece.weight <= yarn.max_kg
    and not (needs_split and fleece.undercoat_share() is none)
}

pub fn meets_blend_limits(members: [Fleece], yarn: Yarn) -> Bool {
  averages_within(
    members,
    member => member.rounded_mean().units,
    yarn.blend_min_mean?.units,
    yarn.blend_max_mean?.units,
  )
    and averages_within(
      members,
      member => member.rounded_coarse_share().units,
      none,
      yarn.blend_max_coarse?.units,
    )
    and averages_within(
      members,
      member => member.undercoat_share()?.units,
      yarn.blend_min_undercoat?.units,
      yarn.blend_max_undercoat?.units,
    )
}

fn averages_within(
  members: [Fleece],
  figure_of: fn(Fleece) -> Int?,
  least: Int?,
  most: Int?,
) -> Bool {
  var above_least = i128(0), below_most = i128(0)
  for member in members {
    figure = figure_of(member) else return least is none and most is none
    if least is some(limit) { above_least += i128(figure - limit) * member.weight.units }
    if most is some(limit) { below_most += i128(limit - figure) * member.weight.units }
  }

  above_least >= 0 and below_most >= 0
}
