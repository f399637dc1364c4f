// The terms and lemmas that the search's proofs use.
part of packing

proof fn total_of_last(positions: [Size], weights: [Int]) {
  require positions.size <= weights.size
  require every back, at in positions { at == weights.size - 1 - back }
  claim total_at(positions, weights) == weights[weights.size - positions.size..].sum()

  if positions.size > 0 { total_of_last(positions[..positions.size - 1], weights) }
}

spec fn Checkpoint.agrees_with(self, reached_by: Map<Int, Size>) -> Bool {
  @reached <= reached_by.size
    and (every total in @totals { is_reached(total, reached_by, @depth) })
    and every at, entry in reached_by.entry_list() { (at < @reached) == (entry.value < @depth) }
}

spec fn is_reached(total: Int, reached_by: Map<Int, Size>, before_depth: Int) -> Bool {
  total == 0 or (total > 0 and reached_by.get(total) is some(depth) and depth < before_depth)
}

spec fn are_rising(totals: [Int], most: Int) -> Bool {
  (every total in totals { 0 <= total <= most }) and every later in 0..totals.size {
    every earlier in 0..later { totals[earlier] <= totals[later] }
  }
}

spec fn has_total(totals: [Int], from: Int, width: Int) -> Bool {
  any total in totals { from <= total <= from + width }
}

// The totals are too light, and there's one in every range that the items so far could reach.
spec fn are_totals_of(totals: [Int], seen: [Int], low: Int, width: Int) -> Bool {
  are_rising(totals, low - 1) and every from in -width..low + 1 {
    if has_choice(seen.reversed(), from, from + width) { has_total(totals, from, width) }
  }
}

// Whether `seen` is the last of the weights, from the end backward.
spec fn is_end_of(seen: [Int], weights: [Int]) -> Bool {
  seen.size <= weights.size
    and every depth, weight in seen { weight == weights[weights.size - 1 - depth] }
}

proof fn totals_with_item(
  totals: [Int],
  earlier: [Int],
  seen: [Int],
  weight: Int,
  low: Int,
  width: Int,
) {
  require are_totals_of(earlier, seen, low, width), are_rising(totals, low - 1)
  require weight > 0, every other in seen { other > 0 }
  require every total in earlier {
    stand_for(totals, total, width)
      and (total + weight > low + width or stand_for(totals, total + weight, width))
  }

  claim are_totals_of(totals, seen + [weight], low, width)
}

// Every range that has `total` has one of `totals`, so `total` itself isn't needed.
spec fn stand_for(totals: [Int], total: Int, width: Int) -> Bool {
  every from in total - width..total + 1 { has_total(totals, from, width) }
}
