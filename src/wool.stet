// Tells wool from dust, which is finer, and from kemp, which is coarser.
import masks
import ./fibers { count_wider }
import ./units { Nanometers }

pub const finest_wool: Nanometers = 5000
const coarsest_wool: Nanometers = 90_000

pub inline fn is_wool(width: Nanometers) -> Bool { finest_wool <= width <= coarsest_wool }

pub inline fn count_kemp(widths: [Nanometers]) -> Size { count_wider(widths, coarsest_wool) }

// Most blocks are all wool, and those are tested and copied with vectors.
pub simd fn pick_wool(widths: [Nanometers]) -> List<Nanometers> {
  claim result == widths.filter(is_wool)

  var wool = List<Nanometers>(), at: Size = 0
  wool.reserve_exact(widths.size)
  while at + 32 <= widths.size {
    invariant wool == widths[..at].filter(is_wool)

    block = widths[at..at + 32]
    if masks.bitmask_x32(lane => not is_wool(block[lane])) == 0 {
      wool.extend(block)
    } else {
      push_wool(edit wool, block)
    }

    at += 32
  }

  push_wool(edit wool, widths[at..])
  wool
}

inline fn push_wool(edit wool: List<Nanometers>, widths: [Nanometers]) {
  claim wool == old wool + widths.filter(is_wool)

  for width in widths {
    if is_wool(width) { wool.push(width) }
  }
}
