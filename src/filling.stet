// Fills an unblended yarn's lots. Every fleece in its pool suits it, so only weights matter.
import ./blend { grams_of }
import ./fleece { Fleece }
import ./limits { meets_fleece_limits, meets_limits }
import ./matching
import ./packing
import ./pools { put_last, take_suitable, times_in, times_in_any }
import ./yarn { Yarn }

// With this much leeway in grams, far fewer totals matter, and the search chooses by itself.
const ample_leeway = 50

// It's slow once its lots have passed over this many fleeces, which takes it about 0.1 s.
const max_passed_over = 500_000

// The members of the lots that an unblended yarn with these weights would make from the pool.
pub fn group_by_weight(take pool: List<Size>, fleeces: [Fleece], yarn: Yarn) -> List<List<Size>> {
  var suitable = take_suitable(edit pool, fleeces, yarn)
  fill_lots(edit suitable, fleeces, yarn)
}

// Returns each lot's members. The pool is lined up for the search at the start if the weights are
// narrow, and once more if the search turns out slow.
pub fn fill_lots(edit pool: List<Size>, fleeces: [Fleece], yarn: Yarn) -> List<List<Size>> {
  require yarn.min_kg <= yarn.max_kg
  proved require meets_fleece_limits(pool, fleeces, yarn)
  claim never panics
  claim every id: Int {
    times_in_any(result, id) + times_in(pool, id) == times_in(old pool, id)
  }

  claim are_wanted_lots(result, fleeces, yarn)

  // It only stops short if no lot can be made from what's left.
  claim yarn.max_lots == result.size or has_no_lot(pool, fleeces, yarn)

  if is_narrow(yarn.min_kg.units, yarn.max_kg.units) { put_matches_last(edit pool, fleeces, yarn) }

  var lots = List<List<Size>>()
  if search(edit lots, edit pool, fleeces, yarn, stop_if_slow: true) is :slow {
    put_matches_last(edit pool, fleeces, yarn)
    _ = search(edit lots, edit pool, fleeces, yarn, stop_if_slow: false)
  }

  lots
}

fn is_narrow(low: Int, high: Int) -> Bool { high - low < ample_leeway }

expect is_narrow(5000, 5049) and is_narrow(100_000, 100_000) and not is_narrow(5000, 5050)

pub fn is_slow(passed_over: Int) -> Bool { passed_over >= max_passed_over }

expect is_slow(500_000) and not is_slow(499_999)

type Outcome = finished | slow

// Moves one lot after another out of the pool.
fn search(
  edit lots: List<List<Size>>,
  edit pool: List<Size>,
  fleeces: [Fleece],
  yarn: Yarn,
  stop_if_slow: Bool,
) -> Outcome {
  require yarn.min_kg <= yarn.max_kg
  proved require meets_fleece_limits(pool, fleeces, yarn) and are_wanted_lots(lots, fleeces, yarn)
  claim never panics
  claim meets_fleece_limits(pool, fleeces, yarn) and are_wanted_lots(lots, fleeces, yarn)
  claim every id: Int {
    times_in_any(lots, id) + times_in(pool, id)
      == times_in_any(old lots, id) + times_in(old pool, id)
  }

  claim if result is :slow {
    stop_if_slow
  } else {
    yarn.max_lots == lots.size or has_no_lot(pool, fleeces, yarn)
  }

  weights = pool.map(id => fleeces[id].weight().units)
  var packer = packing.Packer.new(weights, yarn.min_kg.units, yarn.max_kg.units), passed_over = 0
  while yarn.max_lots != lots.size {
    invariant meets_fleece_limits(pool, fleeces, yarn)
      and packer.weights == weights_of(pool, fleeces)

    positions = packer.take_lot() else break
    lots.push(take_positions(edit pool, positions, proof_only(fleeces)))
    if stop_if_slow {
      passed_over += packing.count_passed_over(positions)
      if is_slow(passed_over) { return :slow }
    }
  }

  :finished
}

spec fn are_wanted_lots(lots: [List<Size>], fleeces: [Fleece], yarn: Yarn) -> Bool {
  (every members in lots { meets_limits(members, fleeces, yarn) })
    and (if yarn.max_lots is some(most) { lots.size <= most })
}

spec fn has_no_lot(pool: [Size], fleeces: [Fleece], yarn: Yarn) -> Bool {
  not packing.has_choice(weights_of(pool, fleeces), yarn.min_kg.units, yarn.max_kg.units)
}

// Puts the fleeces of each lot that src/matching.stet proposes side by side, so that the search
// finds them at once. It only changes the pool's order, so no rule about lots depends on it.
fn put_matches_last(edit pool: List<Size>, fleeces: [Fleece], yarn: Yarn) {
  require yarn.min_kg <= yarn.max_kg
  proved require meets_fleece_limits(pool, fleeces, yarn)
  claim never panics
  claim is_permutation(pool, old pool)

  (low, high) = (yarn.min_kg.units, yarn.max_kg.units)
  if not matching.is_light_enough(high) { return }

  items = pool.map(id => matching.Item { id, weight: fleeces[id].weight().units })
  put_last(edit pool, matching.propose(items, low, high, yarn.max_lots))
}

spec fn weights_of(ids: [Size], fleeces: [Fleece]) -> [Int] {
  ids.map(id => if id < fleeces.size { fleeces[id].weight().units } else { 0 })
}

fn take_positions(
  edit pool: List<Size>,
  positions: [Size],
  fleeces: ProofOnly<[Fleece]>,
) -> List<Size> {
  proved require packing.are_falling(positions, pool.size)
  claim is_permutation(result + pool, old pool)
  claim grams_of(result, fleeces) == packing.total_at(positions, weights_of(old pool, fleeces))
  claim weights_of(pool, fleeces) == packing.without_each(weights_of(old pool, fleeces), positions)

  spec weights = weights_of(pool, fleeces)
  var taken = List<Size>()
  for done, at in positions {
    invariant is_permutation(taken + pool, old pool)
    invariant grams_of(taken, fleeces) == packing.total_at(positions[..done], weights)

    // The positions fall, so a removal doesn't move the ones to come.
    invariant every later in positions[done..] {
      later < pool.size and pool[later] == (old pool)[later]
    }

    taken.push(pool.remove(at))
  }

  taken.sort()
  taken
}
