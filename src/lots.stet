// Sorts fleeces into lots. Fleeces and yarns are known here by their positions in their lists.
import ./blending
import ./filling
import ./fleece { Fleece }
import ./limits { meets_blend_limits, meets_limits }
import ./pools { all_ids, put_least_wanted_last, take_suitable, times_in, times_in_any }
import ./vetting
import ./yarn { Yarn }

pub data Lot { yarn: Size, members: List<Size> }
pub data Plan { lots: List<Lot>, left_over: List<Size> }

pub spec fn times_placed(lots: [Lot], id: Int) -> Int { lots.sum(lot => times_in(lot.members, id)) }

pub spec fn lots_for(lots: [Lot], yarn_id: Int) -> Int { lots.count(lot => lot.yarn == yarn_id) }

// Yarns are served in order, and each takes lots until it has enough or no more can be made.
pub fn sort_into_lots(fleeces: [Fleece], yarns: [Yarn]) -> Plan {
  // Every fleece is in exactly one place: in one lot, or left over.
  claim every id in 0..fleeces.size {
    times_placed(result.lots, id) + times_in(result.left_over, id) == 1
  }

  claim every lot in result.lots {
    lot.yarn < yarns.size and meets_limits(lot.members, fleeces, yarns[lot.yarn])
  }

  claim every lot in result.lots {
    lot.yarn < yarns.size and meets_blend_limits(lot.members, fleeces, yarns[lot.yarn])
  }

  claim every at, yarn in yarns {
    if yarn.max_lots is some(most) { lots_for(result.lots, at) <= most }
  }

  var lots = List<Lot>(), free = all_ids(fleeces.size)
  for at, yarn in yarns {
    // Fleeces only ever move between lists, so each is always in exactly one.
    invariant every id in 0..fleeces.size { times_placed(lots, id) + times_in(free, id) == 1 }
    invariant every lot in lots {
      lot.yarn < at and meets_limits(lot.members, fleeces, yarns[lot.yarn])
    }

    var pool = take_suitable(edit free, fleeces, yarn)
    put_least_wanted_last(edit pool, fleeces, yarns[at + 1..])
    made = if yarn.is_blended() {
      proposed = blending.propose(pool, fleeces, yarn, yarns[at + 1..])
      vetting.take_proposed(edit pool, proposed, fleeces, yarn)
    } else {
      filling.fill_lots(edit pool, fleeces, yarn)
    }

    lots.append(lots_of_yarn(made, at))
    free.append(pool)
  }

  free.sort()
  Plan { lots, left_over: free }
}

fn lots_of_yarn(take made: List<List<Size>>, yarn_id: Size) -> List<Lot> {
  claim result == (old made).map(members => Lot { yarn: yarn_id, members })
  claim every id: Int { times_placed(result, id) == times_in_any(old made, id) }

  var lots = List<Lot>()
  lots.reserve_exact(made.size)
  for members in take made { lots.push(Lot { yarn: yarn_id, members }) }

  lots
}
