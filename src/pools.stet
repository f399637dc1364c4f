// A pool is a list of fleeces that are in no lot yet, by their positions in the clip. Lots are made
// from its end, so its order says which to use first.
import ./fleece { Fleece }
import ./limits { meets_fleece_limits }
import ./yarn { Yarn }

pub spec fn times_in(ids: [Size], id: Int) -> Int { ids.count(each => each == id) }

pub spec fn times_in_any(lots: [List<Size>], id: Int) -> Int {
  lots.sum(members => times_in(members, id))
}

pub fn all_ids(count: Size) -> List<Size> {
  claim every id in 0..count { times_in(result, id) == 1 }

  var ids = List<Size>()
  ids.reserve_exact(count)
  for next in 0..count { ids.push(next) }

  ids
}

pub fn take_suitable(edit free: List<Size>, fleeces: [Fleece], yarn: Yarn) -> List<Size> {
  claim every id: Int {
    times_in(result, id) + times_in(free, id) == times_in(old free, id)
  }

  claim meets_fleece_limits(result, fleeces, yarn)

  var suitable = List<Size>(), others = List<Size>()
  others.reserve_exact(free.size)
  for at, next in free {
    invariant every id: Int {
      times_in(suitable, id) + times_in(others, id) == times_in(free[..at], id)
    }

    if yarn.suits(fleeces[next]) { suitable.push(next) } else { others.push(next) }
  }

  free = others
  suitable
}

// This saves the fleeces that later yarns could use. Among equals, the one that's first in the file
// is used first.
pub fn put_least_wanted_last(edit pool: List<Size>, fleeces: [Fleece], later_yarns: [Yarn]) {
  claim is_permutation(pool, old pool)

  pool.sort_by_int(id => -(wanted_by(fleeces[id], later_yarns) * fleeces.size + id))
}

pub inline fn wanted_by(fleece: Fleece, yarns: [Yarn]) -> Int {
  yarns.count(yarn => yarn.max_lots != 0 and yarn.suits(fleece))
}

// The first lot goes last, and the fleeces that are in none go first.
pub fn put_last(edit pool: List<Size>, proposed: [List<Size>]) {
  claim never panics
  claim is_permutation(pool, old pool)

  var lot_of = Map<Size, Size>()
  for number, ids in proposed {
    for id in ids { lot_of[id] = number }
  }

  pool.sort_by_int(id => -(lot_of.get(id) else proposed.size))
}
