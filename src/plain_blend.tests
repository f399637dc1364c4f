// The rules for a blended yarn, in the plainest terms.
import ./fleece { Fleece }
import ./plain_packing
import ./yarn { Yarn }

pub fn suits(fleece: Fleece, yarn: Yarn) -> Bool {
  needs_split = yarn.blend_min_undercoat is not none or yarn.blend_max_undercoat is not none
  yarn.allows_figures(fleece)
    and fleece.measures.has_wool
    and fleece.weight() <= yarn.max_kg
    and not (needs_split and fleece.undercoat_share() is none)
}

pub fn is_lot(members: [Fleece], yarn: Yarn) -> Bool {
  yarn.min_kg.units <= members.sum(member => member.weight().units) <= yarn.max_kg.units
    and members.all(member => suits(member, yarn))
    and meets_blend_limits(members, yarn)
}

// Whether a yarn that wants more lots may leave these fleeces free.
pub fn may_stop(free: [Fleece], yarn: Yarn) -> Bool {
  pool = free.filter(fleece => suits(fleece, yarn))
  alone = pool.filter(fleece => meets_blend_limits([fleece], yarn))
  plain_packing.choose(alone, fleece => fleece.weight().units, yarn.min_kg.units, yarn.max_kg.units)
      is none
    and (pool.size > 16 or not has_lot([], pool, yarn))
}

// The yarn with its blend limits added to its limits on each fleece.
pub fn unblended(yarn: Yarn) -> Yarn {
  Yarn {
    name: yarn.name,
    min_kg: yarn.min_kg,
    max_kg: yarn.max_kg,
    max_lots: yarn.max_lots,
    min_mean: [yarn.min_mean, yarn.blend_min_mean].filter_map(limit => limit).max(),
    max_mean: [yarn.max_mean, yarn.blend_max_mean].filter_map(limit => limit).min(),
    max_coarse: [yarn.max_coarse, yarn.blend_max_coarse].filter_map(limit => limit).min(),
    min_undercoat: [yarn.min_undercoat, yarn.blend_min_undercoat].filter_map(limit => limit).max(),
    max_undercoat: [yarn.max_undercoat, yarn.blend_max_undercoat].filter_map(limit => limit).min(),
  }
}

// Tries every subset that isn't too heavy.
fn has_lot(chosen: [Fleece], others: [Fleece], yarn: Yarn) -> Bool {
  if chosen.sum(fleece => fleece.weight().units) > yarn.max_kg.units { return false }

  first = others.first() else return is_lot(chosen, yarn)
  has_lot(chosen, others[1..], yarn) or has_lot(chosen + [first], others[1..], yarn)
}

pub fn meets_blend_limits(members: [Fleece], yarn: Yarn) -> Bool {
  averages_within(
    members,
    member => member.rounded_mean().units,
    yarn.blend_min_mean?.units,
    yarn.blend_max_mean?.units,
  )
    and averages_within(
      members,
      member => member.rounded_coarse_share().units,
      none,
      yarn.blend_max_coarse?.units,
    )
    and averages_within(
      members,
      member => member.undercoat_share()?.units,
      yarn.blend_min_undercoat?.units,
      yarn.blend_max_undercoat?.units,
    )
}

fn averages_within(
  members: [Fleece],
  figure_of: fn(Fleece) -> Int?,
  least: Int?,
  most: Int?,
) -> Bool {
  var above_least = i128(0), below_most = i128(0)
  for member in members {
    figure = figure_of(member) else return least is none and most is none
    if least is some(limit) { above_least += i128(figure - limit) * member.weight().units }
    if most is some(limit) { below_most += i128(limit - figure) * member.weight().units }
  }

  above_least >= 0 and below_most >= 0
}
