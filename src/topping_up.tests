import random
import ./lots { sort_into_lots }
import ./made_up_fleeces { random_blended_yarn, random_flock, split_wool, wool }
import ./plain_blend
import ./units { Weight }

// The first fleeces each make a lot of the yarn, and the rest are left over. Returns the lots'
// members once they're topped up.
fn topped_up(in_lots: [Fleece], left: [Fleece], yarn: Yarn) -> List<List<Size>> {
  plan = Plan {
    lots: List.filled_by(in_lots.size, id => Lot { yarn: 0, members: [id] }),
    left_over: List.filled_by(left.size, at => Size(in_lots.size + at)),
  }

  top_up(plan, in_lots + left, [yarn]).lots.map(lot => lot.members)
}

const soft = Yarn { name: "soft", min_kg: 2, max_kg: 6, blend_max_mean: 26 }

test "a fleece passes over a lot whose blend it would spoil" {
  expect topped_up([wool(2, 25_000), wool(2, 22_000)], List.filled(2, wool(2, 30_000)), soft)
    == [[0], [1, 2]]
}

test "a blend that would print as its limit can still miss it" {
  expect topped_up([wool(2, 22_000)], [wool(2.001, 30_000), wool(2, 30_000)], soft) == [[0, 2]]
}

test "a fine fleece lets in a coarse one that comes after it, but not one that came before" {
  (coarse, fine) = (wool(1, 30_000), wool(1, 18_000))
  expect topped_up([wool(2, 26_000)], [coarse, fine, coarse], soft) == [[0, 2, 3]]
}

test "a fleece with no split joins no blend of undercoat" {
  lopi = Yarn { name: "lopi", min_kg: 2, max_kg: 6, blend_min_undercoat: 75 }
  expect topped_up([split_wool(2, 80)], [wool(1, 20_000), split_wool(2, 70)], lopi) == [[0, 2]]
}

test "a gram too much is refused, however heavy the lot" {
  half = Weight.units(10.pow(each(4, 9, 18)))
  yarn = Yarn { ..soft, max_kg: half + half, blend_max_mean: each(none, 26) }
  left = [wool(half + 0.001, 30_000), wool(half, 30_000)]
  expect topped_up([wool(half, 22_000)], left, yarn) == [[0, 2]]
}

// Tries each fleece in every lot, and works each one out afresh.
fn plain_top_up(plan: Plan, fleeces: [Fleece], yarns: [Yarn]) -> Plan {
  var topped = Plan { lots: plan.lots, left_over: [] }
  for id in plan.left_over {
    taker = topped.lots.find_where(lot => {
      plain_blend.is_lot((lot.members + [id]).map(member => fleeces[member]), yarns[lot.yarn])
    })

    match taker {
      some(at) => topped.lots[at].members = (topped.lots[at].members + [id]).sorted()
      none => topped.left_over.push(id)
    }
  }

  topped
}

fn random_yarn(edit rng: random.Rng) -> Yarn {
  yarn = random_blended_yarn(edit rng)
  if rng.chance(0.3) { plain_blend.unblended(yarn) } else { yarn }
}

test "topping up gives the plain version's lots" (seed: u32) {
  var rng = random.new(seed)
  fleeces = random_flock(edit rng, rng.below(60))
  yarns = List.filled_by(rng.below(4), _ => random_yarn(edit rng))
  plan = sort_into_lots(fleeces, yarns)
  expect top_up(plan, fleeces, yarns) == plain_top_up(plan, fleeces, yarns)
}

test "the first lot with room is found, however far down it is" {
  full = each(0..3 * 64)
  in_lots = List.filled(full, wool(6, 22_000)) + List.filled(2, wool(5, 22_000))
  expect topped_up(in_lots, [wool(1, 22_000)], soft)[full] == [full, full + 2]
}

test "a lot that misses by a gram doesn't hide the next one" {
  yarn = Yarn { ..soft, max_kg: 2_000_000 }
  in_lots = [wool(1_000_000.001, 22_000), wool(1_000_000, 22_000)]
  expect topped_up(in_lots, [wool(1_000_000, 22_000)], yarn) == [[0], [1, 2]]
}

// Each lot's yarn and fleeces, and then the fleeces that are left over.
fn outcome(plan: Plan, yarns: [Yarn]) -> (List<(Yarn, List<Size>)>, List<Size>) {
  (plan.lots.map(lot => (yarns[lot.yarn], lot.members)), plan.left_over)
}

test "a yarn that wants no lots changes no other's, before or after topping up" (seed: u32) {
  var rng = random.new(seed)
  fleeces = random_flock(edit rng, rng.below(60))
  yarns = List.filled_by(1 + rng.below(3), _ => random_yarn(edit rng))
  var more = copy yarns
  for _ in 0..=rng.below(3) {
    unwanted = Yarn { ..random_yarn(edit rng), max_lots: 0 }
    more.insert(rng.below(more.size + 1), unwanted)
  }

  (without, with_more) = (sort_into_lots(fleeces, yarns), sort_into_lots(fleeces, more))
  expect outcome(with_more, more) == outcome(without, yarns)
  expect outcome(top_up(with_more, fleeces, more), more)
    == outcome(top_up(without, fleeces, yarns), yarns)
}
