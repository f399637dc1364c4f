import random
import ./plain_packing

fn choose(weights: [Int], low: Int, high: Int) -> List<Size>? {
  var packer = Packer.new(weights, low, high)
  packer.take_lot()
}

// Tries every subset.
fn can_reach(weights: [Int], low: Int, high: Int) -> Bool {
  first = weights.first() else return low <= 0 <= high
  can_reach(weights[1..], low, high) or can_reach(weights[1..], low - first, high - first)
}

test "an item that would block the lot is passed over" {
  expect choose([9, 5, 5, 7], 10, 11) == [2, 1]
}

test "huge weights don't overflow" {
  most = Int.max_value()
  expect choose([1, most - 1, most - 1], most, most) == [2, 0]
}

test "a choice is found just when there is one, and as near the end as can be" (seed: u32) {
  var rng = random.new(seed)
  for _ in 0..20 {
    weights = List.filled_by(rng.below(10), _ => 1 + rng.below(40))
    low = 1 + rng.below(150)
    high = low + rng.below(12)
    chosen = choose(weights, low, high) else {
      expect not can_reach(weights, low, high)
      continue
    }

    expect low <= chosen.sum(at => weights[at]) <= high
    for at in 1..chosen.size { expect chosen[at] < chosen[at - 1] }
    expect not can_reach(weights[chosen[chosen.size - 1] + 1..], low, high)
  }
}

test "a large lot is filled to the gram" (seed: u32) {
  var rng = random.new(seed)
  weights = List.filled_by(200, _ => 140 + rng.below(160))
  chosen = choose(weights, 20_000, 20_000) else panic("no lot was found")
  expect chosen.sum(at => weights[at]) == 20_000
  for at in 1..chosen.size { expect chosen[at] < chosen[at - 1] }
}

test "a large lot is found even if the preferred item would block it" {
  chosen = choose(List.filled(30, 10) + [7], 300, 300)
  expect chosen == List.filled_by(30, back => Size(29 - back))
}

test "lot after lot is chosen as a fresh search would choose it" (seed: u32) {
  var rng = random.new(seed)
  var weights = List.filled_by(rng.below(250), _ => 14 + rng.below(17))
  low = 20 + rng.below(if rng.chance(0.7) { 40 } else { 400 })
  high = low + rng.below(4)
  var packer = Packer.new(weights, low, high)
  loop {
    chosen = packer.take_lot()
    expect chosen == plain_packing.choose(weights, weight => weight, low, high)
    positions = chosen else return
    for at in positions { weights.remove(at) }
  }
}
