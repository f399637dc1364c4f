import ./made_up_fleeces { flock, split_wool, wool }
import ./plain_blend
import ./units { Weight }

const soft = Yarn { name: "soft", min_kg: 10, max_kg: 11, blend_min_mean: 25, blend_max_mean: 26 }

// It also checks the lots.
fn count_lots(fleeces: [Fleece], yarn: Yarn) -> Size {
  made = propose(List.filled_by(fleeces.size, id => Size(id)), fleeces, yarn)
  used = made.flat_map(members => members)
  expect Set.of(used).size == used.size
  expect made.all(members => plain_blend.is_lot(members.map(id => fleeces[id]), yarn))
  made.size
}

test "fleeces that each miss the limits are blended, even to an exact weight" {
  fleeces = flock(1, 50, wool(1, 22_000)) + flock(2, 50, wool(1, 29_000))
  expect count_lots(fleeces, soft) >= 19
  expect count_lots(fleeces, Yarn { ..soft, max_kg: 10 }) >= 15
  expect count_lots(fleeces, Yarn { ..soft, max_lots: 3 }) == 3
}

test "a blend of undercoat is met from both sides" {
  fleeces = flock(1, 50, split_wool(1, 70)) + flock(2, 50, split_wool(1, 90))
  lopi = Yarn {
    name: "lopi",
    min_kg: 20,
    max_kg: 22,
    blend_min_undercoat: 79,
    blend_max_undercoat: 81,
  }

  expect count_lots(fleeces, lopi) >= 9
}

test "fine fleeces aren't spent on very coarse ones, while there are better partners" {
  fleeces =
    flock(1, 50, wool(1, 22_000)) + flock(2, 50, wool(1, 29_000)) + flock(3, 200, wool(1, 40_000))
  expect count_lots(fleeces, soft) >= 20
}

test "a very coarse fleece is used if the better ones have the wrong weight" {
  fleeces = List.filled(20, wool(3, 22_000))
    + List.filled(40, wool(3, 29_000))
    + List.filled(20, wool(1, 38_000))
  expect count_lots(fleeces, Yarn { ..soft, min_kg: 4, max_kg: 4 }) == 20
}

test "the search gives up where no blend is possible" {
  expect count_lots(flock(1, each(0, 1, 100), wool(1, 26_010)), soft) == 0
}

test "a lot that misses by less than a float can tell isn't proposed" {
  half = 1 << 60
  fleeces = [wool(Weight.units(half), 25_000), wool(Weight.units(half + 1), 27_000)]
  expect count_lots(fleeces, Yarn {
    ..soft,
    min_kg: Weight.units(2 * half),
    max_kg: Weight.units(3 * half),
  }) == 0
}
