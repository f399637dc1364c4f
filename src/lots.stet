// Sorts fleeces into lots. Fleeces and yarns are known here by their positions in their lists.
import ./blend { grams_of }
import ./blending
import ./fleece { Fleece }
import ./limits { meets_blend_limits, meets_fleece_limits, meets_limits }
import ./matching
import ./packing
import ./pools { all_ids, put_last, put_least_wanted_last, take_suitable, times_in }
import ./yarn { Yarn }

pub data Lot { yarn: Size, members: List<Size> }
pub data Plan { lots: List<Lot>, left_over: List<Size> }

pub spec fn times_placed(lots: [Lot], id: Int) -> Int { lots.sum(lot => times_in(lot.members, id)) }

pub spec fn lots_for(lots: [Lot], yarn_id: Int) -> Int { lots.count(lot => lot.yarn == yarn_id) }

// Yarns are served in order, and each takes lots until it has enough or no more can be made.
pub fn sort_into_lots(fleeces: [Fleece], yarns: [Yarn]) -> Plan {
  // Every fleece is in exactly one place: in one lot, or left over.
  claim every id in 0..fleeces.size {
    times_placed(result.lots, id) + times_in(result.left_over, id) == 1
  }

  claim every lot in result.lots {
    lot.yarn < yarns.size and meets_limits(lot.members, fleeces, yarns[lot.yarn])
  }

  claim every lot in result.lots {
    lot.yarn < yarns.size and meets_blend_limits(lot.members, fleeces, yarns[lot.yarn])
  }

  claim every at, yarn in yarns {
    if yarn.max_lots is some(most) { lots_for(result.lots, at) <= most }
  }

  var lots = List<Lot>(), free = all_ids(fleeces.size)
  for at, yarn in yarns {
    // Fleeces only ever move between lists, so each is always in exactly one.
    invariant every id in 0..fleeces.size { times_placed(lots, id) + times_in(free, id) == 1 }
    invariant every lot in lots {
      lot.yarn < at and meets_limits(lot.members, fleeces, yarns[lot.yarn])
    }

    var pool = take_suitable(edit free, fleeces, yarn)
    put_least_wanted_last(edit pool, fleeces, yarns[at + 1..])
    if yarn.is_blended() {
      proposed = blending.propose(pool, fleeces, yarn, yarns[at + 1..])
      lots.append(take_proposed(edit pool, proposed, fleeces, yarn, at))
    } else {
      put_matches_last(edit pool, fleeces, yarn, passed_over: 0)
      lots.append(fill_lots(edit pool, fleeces, yarn, at))
    }

    free.append(pool)
  }

  free.sort()
  Plan { lots, left_over: free }
}

// The members of the lots that an unblended yarn with these weights would make from the pool.
pub fn group_by_weight(take pool: List<Size>, fleeces: [Fleece], yarn: Yarn) -> List<List<Size>> {
  var suitable = take_suitable(edit pool, fleeces, yarn)
  put_matches_last(edit suitable, fleeces, yarn, passed_over: 0)
  fill_lots(edit suitable, fleeces, yarn, yarn_id: 0).map(lot => lot.members)
}

// Where the search would be slow, this puts the fleeces of each proposed lot side by side, so that
// it finds them at once. It only changes the pool's order, so no rule about lots depends on it.
fn put_matches_last(edit pool: List<Size>, fleeces: [Fleece], yarn: Yarn, passed_over: Int) {
  require yarn.min_kg <= yarn.max_kg
  proved require meets_fleece_limits(pool, fleeces, yarn)
  claim never panics
  claim is_permutation(pool, old pool)

  (low, high) = (yarn.min_kg.units, yarn.max_kg.units)
  if not matching.is_worthwhile(low, high, passed_over) { return }

  items = pool.map(id => matching.Item { id, weight: fleeces[id].weight().units })
  put_last(edit pool, matching.propose(items, low, high, yarn.max_lots))
}

// Each lot is moved out of the pool and then checked, so no rule about lots depends on how they
// were proposed.
fn take_proposed(
  edit pool: List<Size>,
  proposed: [List<Size>],
  fleeces: [Fleece],
  yarn: Yarn,
  yarn_id: Size,
) -> List<Lot> {
  require proposed.size <= (yarn.max_lots else proposed.size)
  proved require meets_fleece_limits(pool, fleeces, yarn)
  claim every id: Int {
    times_placed(result, id) + times_in(pool, id) == times_in(old pool, id)
  }

  claim every lot in result {
    lot.yarn == yarn_id and meets_limits(lot.members, fleeces, yarn)
  }

  claim every lot in result { meets_blend_limits(lot.members, fleeces, yarn) }
  claim result.size == proposed.size

  put_last(edit pool, proposed)
  var lots = List<Lot>()
  for ids in proposed {
    invariant meets_fleece_limits(pool, fleeces, yarn)
    invariant every id: Int {
      times_placed(lots, id) + times_in(pool, id) == times_in(old pool, id)
    }

    var members = pool.split_off(pool.size - ids.size)
    members.sort()
    if not yarn.allows_lot(blend.of(members, fleeces)) { panic("a proposed lot misses a limit") }
    lots.push(Lot { yarn: yarn_id, members })
  }

  lots
}

fn fill_lots(edit pool: List<Size>, fleeces: [Fleece], yarn: Yarn, yarn_id: Size) -> List<Lot> {
  require yarn.min_kg <= yarn.max_kg
  proved require meets_fleece_limits(pool, fleeces, yarn)
  claim never panics
  claim every id: Int {
    times_placed(result, id) + times_in(pool, id) == times_in(old pool, id)
  }

  claim every lot in result {
    lot.yarn == yarn_id and meets_limits(lot.members, fleeces, yarn)
  }

  claim if yarn.max_lots is some(most) { result.size <= most }

  // It only stops short if no lot can be made from what's left.
  claim yarn.max_lots == result.size
    or not packing.has_choice(weights_of(pool, fleeces), yarn.min_kg.units, yarn.max_kg.units)

  var lots = List<Lot>(), packer = packer_for(pool, fleeces, yarn), passed_over = 0
  while yarn.max_lots != lots.size {
    invariant meets_fleece_limits(pool, fleeces, yarn)
      and packer.weights == weights_of(pool, fleeces)

    positions = packer.take_lot() else break
    lots.push(Lot {
      yarn: yarn_id,
      members: take_positions(edit pool, positions, proof_only(fleeces)),
    })

    // If the search turns out slow, the rest of the pool is lined up for it, just once.
    if passed_over >= matching.max_passed_over { continue }

    passed_over += packing.count_passed_over(positions)
    if passed_over >= matching.max_passed_over {
      put_matches_last(edit pool, fleeces, yarn, passed_over)
      packer = packer_for(pool, fleeces, yarn)
    }
  }

  lots
}

fn packer_for(pool: [Size], fleeces: [Fleece], yarn: Yarn) -> packing.Packer {
  require yarn.min_kg <= yarn.max_kg
  proved require meets_fleece_limits(pool, fleeces, yarn)
  claim never panics
  claim result.weights == weights_of(pool, fleeces)
  claim result.low == yarn.min_kg.units and result.high == yarn.max_kg.units

  weights = pool.map(id => fleeces[id].weight().units)
  packing.Packer.new(weights, yarn.min_kg.units, yarn.max_kg.units)
}

spec fn weights_of(ids: [Size], fleeces: [Fleece]) -> [Int] {
  ids.map(id => if id < fleeces.size { fleeces[id].weight().units } else { 0 })
}

fn take_positions(
  edit pool: List<Size>,
  positions: [Size],
  fleeces: ProofOnly<[Fleece]>,
) -> List<Size> {
  proved require packing.are_falling(positions, pool.size)
  claim is_permutation(result + pool, old pool)
  claim grams_of(result, fleeces) == packing.total_at(positions, weights_of(old pool, fleeces))
  claim weights_of(pool, fleeces) == packing.without_each(weights_of(old pool, fleeces), positions)

  spec weights = weights_of(pool, fleeces)
  var taken = List<Size>()
  for done, at in positions {
    invariant is_permutation(taken + pool, old pool)
    invariant grams_of(taken, fleeces) == packing.total_at(positions[..done], weights)

    // The positions fall, so a removal doesn't move the ones to come.
    invariant every later in positions[done..] {
      later < pool.size and pool[later] == (old pool)[later]
    }

    taken.push(pool.remove(at))
  }

  taken.sort()
  taken
}
