// Fills an unblended yarn's lots. Every fleece in its pool meets its limits, so only weights
// matter.
import ./blend { grams_of }
import ./fleece { Fleece }
import ./limits { meets_fleece_limits, meets_limits }
import ./matching
import ./packing
import ./pools { put_last, take_suitable, times_in, times_in_any }
import ./yarn { Yarn }

// The members of the lots that an unblended yarn with these weights would make from the pool.
pub fn group_by_weight(take pool: List<Size>, fleeces: [Fleece], yarn: Yarn) -> List<List<Size>> {
  var suitable = take_suitable(edit pool, fleeces, yarn)
  fill_lots(edit suitable, fleeces, yarn)
}

// Returns each lot's members.
pub fn fill_lots(edit pool: List<Size>, fleeces: [Fleece], yarn: Yarn) -> List<List<Size>> {
  require yarn.min_kg <= yarn.max_kg
  proved require meets_fleece_limits(pool, fleeces, yarn)
  claim never panics
  claim every id: Int {
    times_in_any(result, id) + times_in(pool, id) == times_in(old pool, id)
  }

  claim every members in result { meets_limits(members, fleeces, yarn) }
  claim if yarn.max_lots is some(most) { result.size <= most }

  // It only stops short if no lot can be made from what's left.
  claim yarn.max_lots == result.size
    or not packing.has_choice(weights_of(pool, fleeces), yarn.min_kg.units, yarn.max_kg.units)

  put_matches_last(edit pool, fleeces, yarn, passed_over: 0)
  var lots = List<List<Size>>(), packer = packer_for(pool, fleeces, yarn), passed_over = 0
  while yarn.max_lots != lots.size {
    invariant meets_fleece_limits(pool, fleeces, yarn)
      and packer.weights == weights_of(pool, fleeces)

    positions = packer.take_lot() else break
    lots.push(take_positions(edit pool, positions, proof_only(fleeces)))

    // If the search turns out slow, the rest of the pool is lined up for it, just once.
    if passed_over >= matching.max_passed_over { continue }

    passed_over += packing.count_passed_over(positions)
    if passed_over >= matching.max_passed_over {
      put_matches_last(edit pool, fleeces, yarn, passed_over)
      packer = packer_for(pool, fleeces, yarn)
    }
  }

  lots
}

// Where the search would be slow, this puts the fleeces of each proposed lot side by side, so that
// it finds them at once. It only changes the pool's order, so no rule about lots depends on it.
fn put_matches_last(edit pool: List<Size>, fleeces: [Fleece], yarn: Yarn, passed_over: Int) {
  require yarn.min_kg <= yarn.max_kg
  proved require meets_fleece_limits(pool, fleeces, yarn)
  claim never panics
  claim is_permutation(pool, old pool)

  (low, high) = (yarn.min_kg.units, yarn.max_kg.units)
  if not matching.is_worthwhile(low, high, passed_over) { return }

  items = pool.map(id => matching.Item { id, weight: fleeces[id].weight().units })
  put_last(edit pool, matching.propose(items, low, high, yarn.max_lots))
}

fn packer_for(pool: [Size], fleeces: [Fleece], yarn: Yarn) -> packing.Packer {
  require yarn.min_kg <= yarn.max_kg
  proved require meets_fleece_limits(pool, fleeces, yarn)
  claim never panics
  claim result.weights == weights_of(pool, fleeces)
  claim result.low == yarn.min_kg.units and result.high == yarn.max_kg.units

  weights = pool.map(id => fleeces[id].weight().units)
  packing.Packer.new(weights, yarn.min_kg.units, yarn.max_kg.units)
}

spec fn weights_of(ids: [Size], fleeces: [Fleece]) -> [Int] {
  ids.map(id => if id < fleeces.size { fleeces[id].weight().units } else { 0 })
}

fn take_positions(
  edit pool: List<Size>,
  positions: [Size],
  fleeces: ProofOnly<[Fleece]>,
) -> List<Size> {
  proved require packing.are_falling(positions, pool.size)
  claim is_permutation(result + pool, old pool)
  claim grams_of(result, fleeces) == packing.total_at(positions, weights_of(old pool, fleeces))
  claim weights_of(pool, fleeces) == packing.without_each(weights_of(old pool, fleeces), positions)

  spec weights = weights_of(pool, fleeces)
  var taken = List<Size>()
  for done, at in positions {
    invariant is_permutation(taken + pool, old pool)
    invariant grams_of(taken, fleeces) == packing.total_at(positions[..done], weights)

    // The positions fall, so a removal doesn't move the ones to come.
    invariant every later in positions[done..] {
      later < pool.size and pool[later] == (old pool)[later]
    }

    taken.push(pool.remove(at))
  }

  taken.sort()
  taken
}
