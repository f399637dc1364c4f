// Adds leftover fleeces to the lots that can still take them.
import ./blend { Blend }
import ./fleece { Fleece }
import ./lots { Lot, Plan, can_go_in }
import ./yarn { Yarn }

// Each leftover fleece in turn joins the first lot that can take it.
pub fn top_up(plan: Plan, fleeces: [Fleece], yarns: [Yarn]) -> Plan {
  var lots = plan.lots, left_over = List<Size>()
  var blends = lots.map(lot => blend.of(lot.members, fleeces))
  for id in plan.left_over {
    fleece = fleeces[id]
    if first_taker(fleece, lots, blends, yarns) is some(at) {
      lots[at].members.push(id)
      blends[at] = blends[at].plus(fleece)
    } else {
      left_over.push(id)
    }
  }

  for edit lot in lots { lot.members.sort() }

  Plan { lots, left_over }
}

fn first_taker(fleece: Fleece, lots: [Lot], blends: [Blend], yarns: [Yarn]) -> Size? {
  for at, lot in lots {
    if can_take(blends[at], fleece, yarns[lot.yarn]) { return at }
  }

  none
}

// Room isn't enough, since a fleece that may go in a blended yarn can still spoil this lot's blend.
fn can_take(lot: Blend, fleece: Fleece, yarn: Yarn) -> Bool {
  can_go_in(fleece, yarn) and yarn.allows_lot(lot.plus(fleece))
}
