// Chooses a blended yarn's lots. They're only proposals, which src/lots.stet checks.
import ./blend { Blend }
import ./fleece { Fleece }
import ./lots
import ./swapping
import ./yarn { Yarn }

// Among this many fleeces, no lot may be missed.
const few_fleeces = 16

// The pool has the free fleeces that may go in the yarn, with the ones to use first at its end.
// Returns each lot's members.
pub fn propose(pool: [Size], fleeces: [Fleece], yarn: Yarn) -> List<List<Size>> {
  var draft = Draft { pool, yarn }
  draft.add(swapping.propose(pool, fleeces, yarn))
  draft.finish(fleeces)
  draft.lots
}

// The lots so far, and the fleeces that are in none. The yarn's `max_lots` counts down.
type Draft { pool: List<Size>, yarn: Yarn, lots: List<List<Size>> = [] }

fn Draft.add(edit self, take made: List<List<Size>>) {
  used = Set.of(made.flat_map(members => members))
  @pool.retain(id => not used.has(id))
  if @yarn.max_lots is some(most) { @yarn.max_lots = most - made.size }
  @lots.append(made)
}

// Adds the lots that a blended yarn never stops short of.
fn Draft.finish(edit self, fleeces: [Fleece]) {
  // If each fleece meets the blend limits, so does any lot of them.
  @add(lots.group_by_weight(@pool.filter(id => @yarn.allows_alone(fleeces[id])), fleeces, @yarn))

  while @pool.size <= few_fleeces and @yarn.max_lots != 0 {
    members = complete(Blend {}, @pool, fleeces, @yarn) else break
    @add([members])
  }
}

// Tries every subset of the pool to complete a lot, and goes no further from its end than it must.
fn complete(lot: Blend, pool: [Size], fleeces: [Fleece], yarn: Yarn) -> List<Size>? {
  if yarn.allows_lot(lot) { return [] }
  if lot.grams >= yarn.max_kg.units { return none }

  for at, id in reverse pool {
    if complete(lot.plus(fleeces[id]), pool[at + 1..], fleeces, yarn) is some(others) {
      return others + [id]
    }
  }

  none
}
