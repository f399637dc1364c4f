// Finds items whose weights add up to a total within a range. Taking items until the lot is full
// would miss lots whenever the range is narrower than one fleece, so this searches the totals.
part proofs/packing

// This many fleeces can nearly always be juggled to hit a weight to the gram.
const flexible_items = 12

pub spec fn are_falling(positions: [Size], size: Int) -> Bool {
  (every at in positions { at < size }) and every later in 0..positions.size {
    every earlier in 0..later { positions[earlier] > positions[later] }
  }
}

pub spec fn total_at(positions: [Size], weights: [Int]) -> Int {
  positions.sum(at => weights.get(at) else 0)
}

pub spec fn is_choice(positions: [Size], weights: [Int], low: Int, high: Int) -> Bool {
  are_falling(positions, weights.size) and low <= total_at(positions, weights) <= high
}

// Whether any of the weights add up to a total from `low` to `high`. It tries every subset.
pub spec fn has_choice(weights: [Int], low: Int, high: Int) -> Bool {
  claim if result and weights.all(weight => weight > 0) { 0 <= high and low <= weights.sum() }

  first = weights.first() else return low <= 0 <= high
  has_choice(weights[1..], low, high) or has_choice(weights[1..], low - first, high - first)
}

// Chooses one lot after another from a list of weights. Items that fit no lot pile up at the list's
// end, so each search resumes from the part of the last one that's still true.
pub type Packer {
  pub readonly weights: List<Int>,  // These are the items that haven't been chosen.
  pub readonly low: Int,
  pub readonly high: Int,
  whole: Search,
  remainder: Search,
} where 0 < low <= high
  claim every weight in @weights { weight > 0 }
  claim @whole.range_width == @high - @low and @remainder.range_width == @high - @low
  claim is_end_of(@whole.seen, @weights) and @whole.low == @low

pub fn Packer.new(take weights: List<Int>, low: Int, high: Int) -> Packer {
  require 0 < low <= high
  proved require every weight in weights { weight > 0 }

  search = Search { low, range_width: high - low }
  Packer { weights, low, high, whole: search, remainder: search }
}

// Removes the items of a lot, and returns the positions that they had, from the last to the first.
// Returns none if no choice weighs from `low` to `high`. It prefers the items near the end.
pub fn Packer.take_lot(edit self) -> List<Size>? {
  claim never panics
  claim terminates
  claim @low == old @low and @high == old @high
  claim if result is some(chosen) {
    is_choice(chosen, old @weights, @low, @high) and @weights == without_each(old @weights, chosen)
  }

  claim if result is none { not has_choice(old @weights, @low, @high) }

  chosen = try find_lot(edit @whole, edit @remainder, @weights, @low, @high)
  for done, at in chosen {
    invariant done == chosen.size or chosen[done] < @weights.size - @whole.depth

    @weights.remove(at)
  }

  chosen
}

// The items that lie between a lot's own. The next search has to go through them again.
pub fn count_passed_over(positions: [Size]) -> Size {
  proved require are_falling(positions, Size.largest())
  claim never panics

  var passed: Size = 0
  for at in 1..positions.size {
    invariant positions.is_empty() or passed <= positions[0] - positions[at - 1]

    passed += positions[at - 1] - positions[at] - 1
  }

  passed
}

expect count_passed_over([9, 8, 5, 3]) == 3

pub spec fn without_each<T: Exact>(items: [T], positions: [Size]) -> [T] {
  last = positions.last() else return items
  rest = without_each(items, positions[..positions.size - 1])
  if last < rest.size { rest.without(last) } else { rest }
}

fn find_lot(
  edit whole: Search,
  edit remainder: Search,
  weights: [Int],
  low: Int,
  high: Int,
) -> List<Size>? {
  proved require is_end_of(whole.seen, weights), whole.low == low
  proved require whole.range_width == high - low, remainder.range_width == high - low
  proved require every weight in weights { weight > 0 }
  claim never panics
  claim is_end_of(whole.seen, weights) and whole.low == low
  claim whole.range_width == high - low and remainder.range_width == high - low
  claim if result is some(chosen) { is_choice(chosen, weights, low, high) }
  claim if result is none { not has_choice(weights, low, high) }

  // The search that will be resumed has forgotten the chosen items.
  claim if result is some(chosen) { chosen[0] < weights.size - whole.depth }

  var first_needed = weights.size, missing = low
  while missing > 0 {
    invariant first_needed <= weights.size and missing == low - weights[first_needed..].sum()
    invariant every at in first_needed + 1..weights.size + 1 { weights[at..].sum() < low }

    if first_needed == 0 { return none }
    first_needed -= 1
    missing -= weights[first_needed]
  }

  // A search's time grows with its target. So take most of a large lot outright and search for the
  // remainder, and only search for the whole if that fails.
  bulk_start = first_needed + flexible_items
  if bulk_start < weights.size {
    prove every end in bulk_start..weights.size + 1 { 0 <= weights[bulk_start..end].sum() < low }
    remainder.restart(low - weights[bulk_start..].sum())
    if remainder.resume(weights[..bulk_start]) is some(rest) {
      whole.rewind(0)
      bulk = List.filled_by(weights.size - bulk_start, back => Size(weights.size - 1 - back))
      proof total_of_last(bulk, weights)
      prove total_at(rest, weights) == total_at(rest, weights[..bulk_start])
      return bulk + rest
    }
  }

  chosen = try whole.resume(weights)
  whole.rewind(weights.size - 1 - chosen[0])
  chosen
}

// An item's depth is the number of items after it in the list.
type Search {
  low: Int where it > 0,
  range_width: Int where it >= 0,
  depth: Size = 0,  // This is the next item's.
  totals: List<Int> = [0],
  earlier_totals: List<Int> = [],
  reached_by: Map<Int, Size> = Map(),  // This has the depth of the first item to reach each total.
  checkpoints: List<Checkpoint> = [],
  seen: ProofOnly<List<Int>> = proof_only([]),  // These are the weights so far, by depth.
}
  claim @seen.size == @depth and every weight in @seen { weight > 0 }
  claim are_totals_of(@totals, @seen, @low, @range_width)
  claim every total in @totals { is_reached(total, @reached_by, @depth) }
  // The rest of a total was reached before its item came, so following these back never uses an
  // item twice.
  claim every total, depth in @reached_by {
    depth < @seen.size and is_reached(total - @seen[depth], @reached_by, depth)
  }
  claim every saved in @checkpoints { saved.depth <= @depth and saved.agrees_with(@reached_by) }
  claim every saved in @checkpoints {
    saved.depth <= @seen.size
      and are_totals_of(saved.totals, @seen[..saved.depth], @low, @range_width)
  }
  claim every later in 0..@checkpoints.size {
    every earlier in 0..later { @checkpoints[earlier].depth <= @checkpoints[later].depth }
  }

// `reached` is the size that `reached_by` had. Its entries are in the order that they came.
data Checkpoint { depth: Size = 0, totals: List<Int> = [0], reached: Size = 0 }

const min_checkpoint_gap = 8

// Works back from the end of `weights`, and goes no further than it must.
fn Search.resume(edit self, weights: [Int]) -> List<Size>? {
  proved require @low + @range_width <= Int.max_value()
  proved require is_end_of(@seen, weights), every weight in weights { weight > 0 }
  claim never panics
  claim is_end_of(@seen, weights)
  claim if result is some(chosen) { is_choice(chosen, weights, @low, @low + @range_width) }
  claim if result is none { not has_choice(weights, @low, @low + @range_width) }

  while @depth < weights.size {
    invariant is_end_of(@seen, weights)
    decreases weights.size - @depth

    weight = weights[weights.size - 1 - @depth]
    prove weight > 0
    too_light = @totals.partition_point(total => total < @low - weight)
    if @totals.get(too_light) is some(total) and total <= @low + @range_width - weight {
      return @trace_back(weights, total)
    }

    @add_item(weight, too_light)
    @save_if_due()
  }

  prove @seen.reversed() == weights
  none
}

// The items that reached `total`, and then the next one.
fn Search.trace_back(self, weights: [Int], total: Int) -> List<Size> {
  proved require @depth < weights.size, is_end_of(@seen, weights)
  proved require is_reached(total, @reached_by, @depth)
  claim are_falling(result, weights.size)
  claim total_at(result, weights) == total + weights[weights.size - 1 - @depth]

  var chosen: List<Size> = [weights.size - 1 - @depth], rest = total, depth = @depth
  while rest > 0 {
    invariant depth <= @depth and is_reached(rest, @reached_by, depth)
    invariant total_at(chosen, weights) + rest == total + weights[weights.size - 1 - @depth]
    invariant every at in chosen { at < weights.size - depth }
    invariant every later in 0..chosen.size {
      every earlier in 0..later { chosen[earlier] < chosen[later] }
    }

    depth = @reached_by.get(rest) else panic("an item reached every total above 0")
    other = weights.size - 1 - depth
    chosen.push(other)
    rest -= weights[other]
  }

  chosen.reverse()
  chosen
}

// Longer lists of totals are saved less often, so the checkpoints hold at most one for each item.
fn Search.save_if_due(edit self) {
  claim @seen == old @seen

  gap = @depth - (@checkpoints.last()?.depth else 0)
  if gap >= max(min_checkpoint_gap, @totals.size) {
    @checkpoints.push(Checkpoint { depth: @depth, totals: @totals, reached: @reached_by.size })
  }
}

// Forgets at least the items from `depth` on.
fn Search.rewind(edit self, depth: Size) {
  claim @depth <= depth and @seen.is_prefix_of(old @seen)

  @checkpoints.truncate(@checkpoints.partition_point(saved => saved.depth <= depth))
  saved = @checkpoints.last() else Checkpoint {}
  (@depth, @totals) = (saved.depth, saved.totals)
  @seen = proof_only(@seen[..saved.depth])
  forget_since(edit @reached_by, saved)
}

fn Search.restart(edit self, low: Int) {
  require low > 0
  claim @depth == 0 and @low == low

  @rewind(0)
  @checkpoints.clear()
  @low = low
}

fn forget_since(edit reached_by: Map<Int, Size>, saved: Checkpoint) {
  proved require saved.agrees_with(reached_by)
  claim reached_by.entry_list() == (old reached_by).entry_list()[..saved.reached]
  claim every total, depth in old reached_by {
    if depth < saved.depth { reached_by.get(total) == depth }
  }

  if saved.reached == 0 { reached_by.clear() }
  while reached_by.size > saved.reached {
    invariant reached_by.entry_list().is_prefix_of((old reached_by).entry_list())

    reached_by.swap_remove(reached_by.key_at(reached_by.size - 1))
  }
}

// Adds the item to each of the first `count` totals, and merges those with the totals that lack it.
fn Search.add_item(edit self, weight: Int, count: Size) {
  proved require weight > 0, count <= @totals.size, @depth < Size.largest()
  proved require every at, total in @totals {
    if at < count { total + weight < @low } else { total + weight > @low + @range_width }
  }

  claim never panics
  claim @seen == old @seen + [weight]

  swap(edit @totals, edit @earlier_totals)
  @totals.clear()
  var merged: Size = 0
  for at in 0..count {
    invariant every total in @earlier_totals { is_reached(total, @reached_by, @depth) }
    invariant every total in @totals { is_reached(total, @reached_by, @depth + 1) }
    invariant every saved in @checkpoints { saved.agrees_with(@reached_by) }
    invariant every total, depth in @reached_by {
      depth <= @depth and is_reached(total - (@seen + [weight])[depth], @reached_by, depth)
    }

    invariant merged <= @earlier_totals.size and are_rising(@totals, @low - 1)
    invariant if at < count { are_rising(@totals, @earlier_totals[at] + weight) }
    invariant if merged < @earlier_totals.size { are_rising(@totals, @earlier_totals[merged]) }
    invariant every done in 0..merged { stand_for(@totals, @earlier_totals[done], @range_width) }
    invariant every done in 0..at {
      stand_for(@totals, @earlier_totals[done] + weight, @range_width)
    }

    total = @earlier_totals[at] + weight
    while merged < @earlier_totals.size and @earlier_totals[merged] <= total {
      invariant every kept in @totals { is_reached(kept, @reached_by, @depth + 1) }
      invariant merged <= @earlier_totals.size and are_rising(@totals, total)
      invariant if merged < @earlier_totals.size { are_rising(@totals, @earlier_totals[merged]) }
      invariant every done in 0..merged { stand_for(@totals, @earlier_totals[done], @range_width) }
      invariant every done in 0..at {
        stand_for(@totals, @earlier_totals[done] + weight, @range_width)
      }

      keep(edit @totals, @earlier_totals[merged], @range_width)
      merged += 1
    }

    if @totals.last() != total {
      keep(edit @totals, total, @range_width)
      _ = @reached_by.get_or_insert(total, @depth)
    }
  }

  for at in merged..@earlier_totals.size {
    invariant every kept in @totals { is_reached(kept, @reached_by, @depth + 1) }
    invariant are_rising(@totals, @earlier_totals.get(at) else (@low - 1))
    invariant every done in 0..at { stand_for(@totals, @earlier_totals[done], @range_width) }
    invariant every done in 0..count {
      stand_for(@totals, @earlier_totals[done] + weight, @range_width)
    }

    keep(edit @totals, @earlier_totals[at], @range_width)
  }

  proof totals_with_item(@totals, @earlier_totals, @seen, weight, @low, @range_width)
  @depth += 1
  @seen = proof_only(@seen + [weight])
}

// If the range is wide enough to span three totals, then whatever would bring the middle one into
// it would bring in one of the others too. So the middle one is dropped, which keeps the list
// short.
fn keep(edit totals: List<Int>, total: Int, range_width: Int) {
  proved require total >= 0, are_rising(totals, total)
  claim never panics
  claim are_rising(totals, total) and stand_for(totals, total, range_width)
  claim every kept in totals { kept == total or (old totals).has(kept) }
  claim every other: Int {
    if stand_for(old totals, other, range_width) { stand_for(totals, other, range_width) }
  }

  if totals.size >= 2 and total - totals[totals.size - 2] <= range_width {
    totals[totals.size - 1] = total
  } else {
    totals.push(total)
  }
}
