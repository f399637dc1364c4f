// Adds leftover fleeces to the lots that can still take them.
import ./blend { Blend }
import ./fleece { Fleece }
import ./headroom { Headroom }
import ./limits { meets_blend_limits, meets_limits }
import ./lots { Lot, Plan, times_placed }
import ./pools { times_in }
import ./yarn { Yarn }

spec fn meets_all_limits(lot: Lot, fleeces: [Fleece], yarns: [Yarn]) -> Bool {
  lot.yarn < yarns.size
    and meets_limits(lot.members, fleeces, yarns[lot.yarn])
    and meets_blend_limits(lot.members, fleeces, yarns[lot.yarn])
}

// Whether `lot` is for the same yarn as `before`, and has all of its fleeces.
spec fn has_all_of(lot: Lot, before: Lot) -> Bool {
  lot.yarn == before.yarn
    and every id: Int { times_in(lot.members, id) >= times_in(before.members, id) }
}

// Each leftover fleece in turn joins the first lot that can take it.
pub fn top_up(plan: Plan, fleeces: [Fleece], yarns: [Yarn]) -> Plan {
  proved require every lot in plan.lots { meets_all_limits(lot, fleeces, yarns) }
  claim every lot in result.lots { meets_all_limits(lot, fleeces, yarns) }

  // No lot is made, lost or given to another yarn, and no fleece leaves one.
  claim result.lots.size == plan.lots.size
  claim every at, before in plan.lots { has_all_of(result.lots[at], before) }

  // No fleece is lost or listed twice.
  claim every id: Int {
    times_placed(result.lots, id) + times_in(result.left_over, id)
      == times_placed(plan.lots, id) + times_in(plan.left_over, id)
  }

  var lots = plan.lots, left_over = List<Size>()
  var blends = lots.map(lot => blend.of(lot.members, fleeces)), room = Headroom.new(lots.size)
  for at, lot in lots { room.set(at, blends[at], yarns[lot.yarn]) }

  runs = runs_of(lots)
  for done, id in plan.left_over {
    invariant lots.size == plan.lots.size and blends.size == lots.size
    invariant every at, lot in lots { has_all_of(lot, plan.lots[at]) }
    invariant every at, lot in lots { blends[at].is_of(lot.members, fleeces) }
    invariant every lot in lots { meets_all_limits(lot, fleeces, yarns) }
    invariant every other: Int {
      times_placed(lots, other) + times_in(left_over, other)
        == times_placed(plan.lots, other) + times_in(plan.left_over[..done], other)
    }

    fleece = fleeces[id]
    if first_taker(fleece, runs, room, blends, yarns, proof_only(plan.lots)) is some(at) {
      lots[at].members.push(id)
      blends[at] = blends[at].plus(fleece)
      room.set(at, blends[at], yarns[lots[at].yarn])
    } else {
      left_over.push(id)
    }
  }

  for edit lot in lots { lot.members.sort() }

  Plan { lots, left_over }
}

// The lots in `start..end`, which are all for one yarn.
data Run { yarn: Size, start: Size, end: Size }

spec fn Run.is_in(self, lots: [Lot]) -> Bool {
  @end <= lots.size and every at in @start..@end { lots[at].yarn == @yarn }
}

fn runs_of(lots: [Lot]) -> List<Run> {
  claim every run in result { run.is_in(lots) }

  var runs = List<Run>()
  for at, lot in lots {
    invariant if runs.last() is some(run) { run.end == at }

    if edit runs.last() is some(run) and run.yarn == lot.yarn {
      run.end = at + 1
    } else {
      runs.push(Run { yarn: lot.yarn, start: at, end: at + 1 })
    }
  }

  runs
}

fn first_taker(
  fleece: Fleece,
  runs: [Run],
  room: Headroom,
  blends: [Blend],
  yarns: [Yarn],
  lots: ProofOnly<[Lot]>,
) -> Size? {
  proved require blends.size == lots.size and every run in runs { run.is_in(lots) }
  claim if result is some(at) {
    at < lots.size
      and lots[at].yarn < yarns.size
      and yarns[lots[at].yarn].suits(fleece)
      and yarns[lots[at].yarn].allows_lot(blends[at].plus(fleece))
  }

  for run in runs {
    yarn = yarns[run.yarn]
    if not yarn.suits(fleece) { continue }

    needs = headroom.needs_of(fleece, yarn)
    var from = run.start
    while room.find(needs, from, run.end) is some(at) {
      invariant from >= run.start

      // Headroom is rounded, so it's this check of the lot's weight and blend that decides.
      if yarn.allows_lot(blends[at].plus(fleece)) { return at }
      from = at + 1
    }
  }

  none
}
