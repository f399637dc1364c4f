// Adds leftover fleeces to the lots that can still take them.
import ./blend { Blend }
import ./fleece { Fleece }
import ./headroom { Headroom }
import ./lots { Lot, Plan, can_go_in }
import ./yarn { Yarn }

// Each leftover fleece in turn joins the first lot that can take it.
pub fn top_up(plan: Plan, fleeces: [Fleece], yarns: [Yarn]) -> Plan {
  var lots = plan.lots, left_over = List<Size>()
  var blends = lots.map(lot => blend.of(lot.members, fleeces)), room = Headroom.new(lots.size)
  for at, lot in lots { room.set(at, blends[at], yarns[lot.yarn]) }

  runs = runs_of(lots)
  for id in plan.left_over {
    fleece = fleeces[id]
    if first_taker(fleece, runs, room, blends, yarns) is some(at) {
      lots[at].members.push(id)
      blends[at] = blends[at].plus(fleece)
      room.set(at, blends[at], yarns[lots[at].yarn])
    } else {
      left_over.push(id)
    }
  }

  for edit lot in lots { lot.members.sort() }

  Plan { lots, left_over }
}

// The lots in `start..end`, which are all for one yarn.
data Run { yarn: Size, start: Size, end: Size }

fn runs_of(lots: [Lot]) -> List<Run> {
  var runs = List<Run>()
  for at, lot in lots {
    if edit runs.last() is some(run) and run.yarn == lot.yarn {
      run.end = at + 1
    } else {
      runs.push(Run { yarn: lot.yarn, start: at, end: at + 1 })
    }
  }

  runs
}

fn first_taker(
  fleece: Fleece,
  runs: [Run],
  room: Headroom,
  blends: [Blend],
  yarns: [Yarn],
) -> Size? {
  for run in runs {
    yarn = yarns[run.yarn]
    if not can_go_in(fleece, yarn) { continue }

    needs = headroom.needs_of(fleece, yarn)
    var from = run.start
    while room.find(needs, from, run.end) is some(at) {
      // Headroom is rounded, so it's this check of the lot's weight and blend that decides.
      if yarn.allows_lot(blends[at].plus(fleece)) { return at }
      from = at + 1
    }
  }

  none
}
