import random
import ./made_up_fleeces { flock, split_wool, wool }
import ./packing
import ./plain_packing
import ./units { Kilograms, Weight, WidthLimit }

const lopi = Yarn { name: "lopi", min_kg: 4, max_kg: 5 }
const lace = Yarn { name: "lace", min_kg: 4, max_kg: 5, max_mean: 22 }

test "earlier yarns are served first, and what's short of a lot is left over" {
  expect sort_into_lots(List.filled(5, wool(2, 20_000)), [lopi, lace]) == Plan {
    lots: [Lot { yarn: 0, members: [0, 1] }, Lot { yarn: 0, members: [2, 3] }],
    left_over: [4],
  }
}

test "a yarn that takes any wool leaves the fine fleeces for one that needs them" {
  fleeces = [wool(2, 20_000), wool(2, 35_000), wool(2, 21_000), wool(2, 36_000)]
  expect sort_into_lots(fleeces, [Yarn { ..lopi, max_lots: 1 }, lace]) == Plan {
    lots: [Lot { yarn: 0, members: [1, 3] }, Lot { yarn: 1, members: [0, 2] }],
    left_over: [],
  }
}

test "there are no lots without fleeces, yarns or demand" {
  expect sort_into_lots([], [lopi]) == Plan { lots: [], left_over: [] }
  expect sort_into_lots([wool(4, 20_000)], []) == Plan { lots: [], left_over: [0] }
  expect sort_into_lots([wool(4, 20_000)], [Yarn { ..lopi, max_lots: 0 }]).lots.is_empty()
}

fn random_yarn(edit rng: random.Rng) -> Yarn {
  grams = 100 * (1 + rng.below(60))
  Yarn {
    name: "lopi",
    min_kg: Weight.units(grams),
    max_kg: Weight.units(grams + 100 * rng.below(6)),
    max_lots: if rng.chance(0.5) { rng.below(3) } else { none },
    max_mean: WidthLimit.units(100 * (20 + rng.below(4))),
  }
}

// These fleeces have one fiber each.
fn is_fine_enough(fleece: Fleece, yarn: Yarn) -> Bool {
  yarn.max_mean is some(mean) and fleece.measures.total_width <= mean.units * 10
}

// Tries every subset.
fn could_fill_a_lot(fleeces: [Fleece], yarn: Yarn, weight: Kilograms = 0) -> Bool {
  first = fleeces.first() else return yarn.min_kg <= weight <= yarn.max_kg
  could_fill_a_lot(fleeces[1..], yarn, weight)
    or (is_fine_enough(first, yarn)
      and could_fill_a_lot(fleeces[1..], yarn, weight + first.weight()))
}

test "lots keep the rules, and no wanted lot can be made from what's left" (seed: u32) {
  var rng = random.new(seed)
  fleeces = List.filled_by(rng.below(11), _ => {
    wool(Weight.units(100 * (5 + rng.below(25))), u32(1000 * (20 + rng.below(4))))
  })

  yarns = List.filled_by(rng.below(4), _ => random_yarn(edit rng))
  plan = sort_into_lots(fleeces, yarns)

  listed = plan.lots.flat_map(lot => lot.members) + plan.left_over
  expect listed.sorted() == List.filled_by(fleeces.size, id => Size(id))
  for lot in plan.lots {
    yarn = yarns[lot.yarn]
    expect lot.members.all(id => is_fine_enough(fleeces[id], yarn))
    expect yarn.min_kg <= lot.members.sum(id => fleeces[id].weight()) <= yarn.max_kg
  }

  left = plan.left_over.map(id => fleeces[id])
  for at, yarn in yarns {
    made = plan.lots.count(lot => lot.yarn == at)
    expect made <= (yarn.max_lots else made)
    expect yarn.max_lots == made or not could_fill_a_lot(left, yarn)
  }
}

// The lots that a fresh search for each one makes from these fleeces, preferring the first.
fn plain_lots(ids: [Size], fleeces: [Fleece], yarn: Yarn) -> List<List<Size>> {
  (low, high) = (yarn.min_kg.units, yarn.max_kg.units)
  var pool = ids.reversed(), lots = List<List<Size>>()
  while plain_packing.choose(pool, id => fleeces[id].weight().units, low, high) is some(positions) {
    lots.push(positions.map(at => pool.remove(at)).sorted())
  }

  lots
}

fn with_leeway(grams: Int, leeway: Int) -> Yarn {
  Yarn { ..lopi, min_kg: Weight.units(grams), max_kg: Weight.units(grams + leeway) }
}

test "with under 50 g of leeway, a yarn gets about as many lots, and leaves none" (seed: u32) {
  var rng = random.new(seed)
  fleeces = flock(rng.below(1 << 40), rng.below(150), wool(1, 20_000))
  yarn = with_leeway(3000 + rng.below(5000), [0, 1, 10, 49][rng.below(4)])
  plan = sort_into_lots(fleeces, [yarn])
  expect plan.lots.size + 4 >= plain_lots(all_ids(fleeces.size), fleeces, yarn).size
  expect plain_lots(plan.left_over, fleeces, yarn).is_empty()
}

test "with 50 g of leeway or more, a yarn gets just the plain search's lots" (seed: u32) {
  var rng = random.new(seed)
  fleeces = flock(rng.below(1 << 40), 150, wool(1, 20_000))
  yarn = with_leeway(3000 + rng.below(9000), [50, 51, 500][rng.below(3)])
  expect sort_into_lots(fleeces, [yarn]).lots.map(lot => lot.members)
    == plain_lots(all_ids(fleeces.size), fleeces, yarn)
}

test "a yarn whose search turns out slow still leaves no lot, and makes no more than it wants" {
  var rng = random.new(1)
  grams = List.filled_by(8000, _ => 1400 + rng.below(800) + rng.below(800))
  var packer = packing.Packer.new(grams.reversed(), 5000, 5050), passed_over = 0
  while not filling.is_slow(passed_over) {
    passed_over += packing.count_passed_over(packer.take_lot() else panic("it was never slow"))
  }

  (fleeces, yarn) = (grams.map(each => wool(Weight.units(each), 20_000)), with_leeway(5000, 50))
  plan = sort_into_lots(fleeces, [yarn])
  expect plain_lots(plan.left_over, fleeces, yarn).is_empty()

  fewer = sort_into_lots(fleeces, [Yarn { ..yarn, max_lots: plan.lots.size - 1 }])
  expect fewer.lots == plan.lots[..plan.lots.size - 1]
}

test "a yarn of an exact weight also leaves the fine fleeces for one that needs them" {
  fleeces = flock(1, 100, wool(1, 20_000)) + flock(2, 200, wool(1, 35_000))
  plan = sort_into_lots(fleeces, [Yarn { ..with_leeway(5000, 0), max_lots: 10 }, lace])
  exact = plan.lots.filter(lot => lot.yarn == 0)
  expect exact.size == 10 and exact.all(lot => lot.members.all(id => id >= 100))
}

const soft = Yarn { ..lopi, name: "soft", blend_max_mean: 26 }

test "a blended yarn makes lots of the fleeces whose printed figures meet its limits" {
  fleeces = [wool(2, 26_004), wool(2, 40_000), wool(2, 26_000)]
  expect sort_into_lots(fleeces, [soft])
    == Plan { lots: [Lot { yarn: 0, members: [0, 2] }], left_over: [1] }
}

test "an earlier yarn doesn't spare a fleece with no split for a blend of undercoat" {
  fleeces = [split_wool(4, 80), wool(4, 20_000)]
  yarns = [Yarn { ..lopi, max_lots: 1 }, Yarn { ..lopi, blend_min_undercoat: 80 }]
  expect sort_into_lots(fleeces, yarns).lots
    == [Lot { yarn: 0, members: [1] }, Lot { yarn: 1, members: [0] }]
}
