// Chooses a blended yarn's lots. They're only proposals, which src/vetting.stet checks.
import ./blend { Blend }
import ./filling
import ./fleece { Fleece }
import ./pools { wanted_by }
import ./swapping
import ./yarn { Yarn }

// Among this many fleeces, no lot may be missed.
const few_fleeces = 16

// Among more than this, a yarn that's short of lots doesn't take the time to spare any.
const many_fleeces = 10_000

// The pool has the free fleeces that suit the yarn, with the ones to use first at its end.
// Returns each lot's members.
pub fn propose(
  pool: [Size],
  fleeces: [Fleece],
  yarn: Yarn,
  later_yarns: [Yarn],
) -> List<List<Size>> {
  var best = most_lots(pool, fleeces, yarn)
  if yarn.max_lots != best.size and pool.size > many_fleeces { return best }

  // It spares fleeces for later yarns by starting again without the most wanted ones that it used.
  loop {
    demands = demands_on(best, fleeces, later_yarns)
    most = demands.max() else return best
    start = most_lots(pool.filter(id => wanted_by(fleeces[id], later_yarns) < most), fleeces, yarn)
    if start.is_empty() { return best }

    other = blend_after(start, pool, fleeces, yarn)
    if (other.size, -demands_on(other, fleeces, later_yarns).sum()) <= (best.size, -demands.sum()) {
      return best
    }

    best = other
  }
}

// How many later yarns could use each fleece of these lots.
fn demands_on(made: [List<Size>], fleeces: [Fleece], later_yarns: [Yarn]) -> List<Int> {
  made.flat_map(members => members.map(id => wanted_by(fleeces[id], later_yarns)))
}

// Blends from the start, or after an unblended yarn's lots if that makes more.
fn most_lots(pool: [Size], fleeces: [Fleece], yarn: Yarn) -> List<List<Size>> {
  blended = blend_after([], pool, fleeces, yarn)
  if yarn.max_lots == blended.size { return blended }

  // An unblended yarn's search can be slow, so it's skipped if it couldn't make more lots.
  unblended = with_blend_limits_on_each(yarn)
  suitable = pool.filter(id => unblended.suits(fleeces[id]))
  most = blend.of(suitable, fleeces).grams / yarn.min_kg.units
  if most <= blended.size { return blended }

  start = filling.group_by_weight(suitable, fleeces, unblended)
  if start.is_empty() { return blended }

  after_unblended = blend_after(start, pool, fleeces, yarn)
  if after_unblended.size > blended.size { after_unblended } else { blended }
}

// The yarn's own limits on each fleece are left out, since the pool already meets them.
fn with_blend_limits_on_each(yarn: Yarn) -> Yarn {
  Yarn {
    name: yarn.name,
    min_kg: yarn.min_kg,
    max_kg: yarn.max_kg,
    max_lots: yarn.max_lots,
    min_mean: yarn.blend_min_mean,
    max_mean: yarn.blend_max_mean,
    max_coarse: yarn.blend_max_coarse,
    min_undercoat: yarn.blend_min_undercoat,
    max_undercoat: yarn.blend_max_undercoat,
  }
}

// Returns the lots of `start`, and then those that can be found in the rest of the pool.
fn blend_after(
  start: [List<Size>],
  pool: [Size],
  fleeces: [Fleece],
  yarn: Yarn,
) -> List<List<Size>> {
  var draft = Draft { pool, yarn }
  draft.add(start)
  draft.add(swapping.propose(draft.pool, fleeces, draft.yarn))
  draft.finish(fleeces)
  draft.lots
}

// The lots so far, and the fleeces that are in none. The yarn's `max_lots` counts down.
type Draft { pool: List<Size>, yarn: Yarn, lots: List<List<Size>> = [] }

fn Draft.add(edit self, take made: List<List<Size>>) {
  used = Set.of(made.flat_map(members => members))
  @pool.retain(id => not used.has(id))
  if @yarn.max_lots is some(most) { @yarn.max_lots = most - made.size }
  @lots.append(made)
}

// Adds the lots that a blended yarn never stops short of.
fn Draft.finish(edit self, fleeces: [Fleece]) {
  // If each fleece meets the blend limits, so does any lot of them.
  @add(filling.group_by_weight(@pool.filter(id => @yarn.allows_alone(fleeces[id])), fleeces, @yarn))

  while @pool.size <= few_fleeces and @yarn.max_lots != 0 {
    members = complete(Blend {}, @pool, fleeces, @yarn) else break
    @add([members])
  }
}

// Tries every subset of the pool to complete a lot, and goes no further from its end than it must.
fn complete(lot: Blend, pool: [Size], fleeces: [Fleece], yarn: Yarn) -> List<Size>? {
  if yarn.allows_lot(lot) { return [] }
  if lot.grams >= yarn.max_kg.units { return none }

  for at, id in reverse pool {
    if complete(lot.plus(fleeces[id]), pool[at + 1..], fleeces, yarn) is some(others) {
      return others + [id]
    }
  }

  none
}
