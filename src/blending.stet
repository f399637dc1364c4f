// Chooses a blended yarn's lots. They're only proposals, which src/lots.stet checks.
import ./fleece { Fleece }
import ./lots
import ./yarn { Yarn }

// The pool has the free fleeces that may go in the yarn, with the ones to use first at its end.
// Returns each lot's members.
pub fn propose(pool: [Size], fleeces: [Fleece], yarn: Yarn) -> List<List<Size>> {
  // If each fleece meets the blend limits, so does any lot of them.
  lots.group_by_weight(pool.filter(id => yarn.allows_alone(fleeces[id])), fleeces, yarn)
}
