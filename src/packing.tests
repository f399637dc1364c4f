import random

// Tries every subset.
fn can_reach(weights: [Int], low: Int, high: Int) -> Bool {
  first = weights.first() else return low <= 0 <= high
  can_reach(weights[1..], low, high) or can_reach(weights[1..], low - first, high - first)
}

test "an item that would block the lot is passed over" {
  expect choose([9, 5, 5, 7], weight => weight, 10, 11) == [2, 1]
}

test "huge weights don't overflow" {
  most = Int.max_value()
  expect choose([1, most - 1, most - 1], weight => weight, most, most) == [2, 0]
}

test "a choice is found just when there is one, and as near the end as can be" (seed: u32) {
  var rng = random.new(seed)
  for _ in 0..20 {
    weights = List.filled_by(rng.below(10), _ => 1 + rng.below(40))
    low = 1 + rng.below(150)
    high = low + rng.below(12)
    chosen = choose(weights, weight => weight, low, high) else {
      expect not can_reach(weights, low, high)
      continue
    }

    expect low <= chosen.sum(at => weights[at]) <= high
    for at in 1..chosen.size { expect chosen[at] < chosen[at - 1] }
    expect not can_reach(weights[chosen[chosen.size - 1] + 1..], low, high)
  }
}
