import random
import ./plain_packing

fn lots_of(weights: [Int], low: Int, high: Int, max_lots: Size?) -> List<List<Size>> {
  propose(List.filled_by(weights.size, id => Item { id, weight: weights[id] }), low, high, max_lots)
}

fn can_make_lot(positions: [Size], weights: [Int], low: Int, high: Int) -> Bool {
  plain_packing.choose(positions, at => weights[at], low, high) is not none
}

test is_light_enough {
  100_000 => true
  100_001 => false
}

test "a lot is as light as can be, and has the weights that have waited longest" {
  expect lots_of([10, 3, 4], 13, 14, none) == [[1, 0]]
  expect lots_of([20, 1, 4, 2, 3, 3], 25, 25, none) == [[5, 3, 0]]
}

test "no more lots are proposed than are wanted" {
  most = each(0, 1, 3)
  expect lots_of(List.filled(9, 2), 4, 4, most).size == most
}

test "each lot has its weight, and is made as soon as it can be" (seed: u32) {
  var rng = random.new(seed)
  low = 1 + rng.below([20, 400][rng.below(2)])
  high = low + rng.below(3)
  (lightest, kinds) = (1 + rng.below(20), 1 + rng.below(30))
  weights = List.filled_by(rng.below(80), _ => min(lightest + rng.below(kinds), high))

  var lots = Deque.of(lots_of(weights, low, high, none)), free = List<Size>()
  for at in reverse 0..weights.size {
    free.push(at)
    if not can_make_lot(free, weights, low, high) { continue }

    lot = lots.pop_front() else panic("a lot was missed")
    expect low <= lot.sum(member => weights[member]) <= high
    for member in lot {
      free.remove(free.find(member) else panic("an item was used twice"))
    }
  }

  expect lots.is_empty()
}

test "counts that have wrapped are still undone exactly, in any order" {
  weights = List.filled_by(200, at => 1 + at % 40)
  var ways = Waiting.new(500).ways
  for weight in weights { count_in(edit ways, weight) }
  for weight in weights { count_out(edit ways, weight) }
  expect ways == Waiting.new(500).ways
}
