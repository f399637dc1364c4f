// Checks the lots that are proposed for a blended yarn. Each is moved out of the pool and then
// checked, so no rule about lots depends on how they were proposed.
import ./blend
import ./fleece { Fleece }
import ./limits { meets_blend_limits, meets_fleece_limits, meets_limits }
import ./pools { put_last, times_in, times_in_any }
import ./yarn { Yarn }

// Returns each lot's members.
pub fn take_proposed(
  edit pool: List<Size>,
  proposed: [List<Size>],
  fleeces: [Fleece],
  yarn: Yarn,
) -> List<List<Size>> {
  require proposed.size <= (yarn.max_lots else proposed.size)
  proved require meets_fleece_limits(pool, fleeces, yarn)
  claim every id: Int {
    times_in_any(result, id) + times_in(pool, id) == times_in(old pool, id)
  }

  claim every members in result { meets_limits(members, fleeces, yarn) }
  claim every members in result { meets_blend_limits(members, fleeces, yarn) }
  claim result.size == proposed.size

  put_last(edit pool, proposed)
  var lots = List<List<Size>>()
  for ids in proposed {
    invariant meets_fleece_limits(pool, fleeces, yarn)
    invariant every id: Int {
      times_in_any(lots, id) + times_in(pool, id) == times_in(old pool, id)
    }

    var members = pool.split_off(pool.size - ids.size)
    members.sort()
    if not yarn.allows_lot(blend.of(members, fleeces)) { panic("a proposed lot misses a limit") }
    lots.push(members)
  }

  lots
}
