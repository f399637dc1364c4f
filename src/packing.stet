// Finds items whose weights add up to a total within a range. Taking items until the lot is full
// would miss lots whenever the range is narrower than one fleece, so this searches the totals.

// This many fleeces can nearly always be juggled to hit a weight to the gram.
const flexible_items = 12

// Chooses one lot after another from the same list. Items that fit no lot pile up at the list's
// end, so each search resumes from the part of the last one that's still true.
pub type Packer { low: Int, high: Int, whole: Search, remainder: Search } where 0 < low <= high

pub fn Packer.new(low: Int, high: Int) -> Packer {
  require 0 < low <= high

  search = Search { range_width: high - low }
  Packer { low, high, whole: search, remainder: search }
}

// Returns the positions of the chosen items, from the last to the first, or none if no choice
// weighs from `low` to `high`. It prefers the items near the end. Weights have to be above 0, and
// the next call's items have to be these, without the chosen ones.
pub fn Packer.choose<T>(edit self, items: [T], weight_of: fn(T) -> Int) -> List<Size>? {
  var first_needed = items.size, missing = @low
  while missing > 0 {
    if first_needed == 0 { return none }
    first_needed -= 1
    missing -= weight_of(items[first_needed])
  }

  // A search's time grows with its target. So take most of a large lot outright and search for the
  // remainder, and only search for the whole if that fails.
  bulk_start = first_needed + flexible_items
  if bulk_start < items.size {
    bulk = items[bulk_start..].sum(item => weight_of(item))
    @remainder.rewind(0)
    if @remainder.resume(items[..bulk_start], weight_of, @low - bulk) is some(remainder) {
      @whole.rewind(0)
      return List.filled_by(items.size - bulk_start, back => Size(items.size - 1 - back))
        + remainder
    }
  }

  chosen = try @whole.resume(items, weight_of, @low)
  @whole.rewind(items.size - 1 - chosen[0])
  chosen
}

// An item's depth is the number of items after it in the list.
type Search {
  range_width: Int,
  depth: Size = 0,          // This is the next item's.
  totals: List<Int> = [0],  // These are below the range, in rising order.
  earlier_totals: List<Int> = [],
  // The depth of the first item to reach each total. The rest of that total was reached before that
  // item came, so following these back never uses an item twice.
  reached_by: Map<Int, Size> = Map(),
  checkpoints: List<Checkpoint> = [],
}

// `reached` is the size that `reached_by` had. Its entries are in the order that they came.
data Checkpoint { depth: Size = 0, totals: List<Int> = [0], reached: Size = 0 }

const min_checkpoint_gap = 8

// Works back from the end of `items`, and goes no further than it must.
fn Search.resume<T>(edit self, items: [T], weight_of: fn(T) -> Int, low: Int) -> List<Size>? {
  require low > 0

  for at, item in reverse items[..items.size - @depth] {
    weight = weight_of(item)
    too_light = @totals.partition_point(total => total < low - weight)
    if @totals.get(too_light) is some(total) and total <= low + @range_width - weight {
      var chosen: List<Size> = [at], rest = total
      while rest > 0 {
        depth = @reached_by.get(rest) else panic("an item reached every total above 0")
        other = items.size - 1 - depth
        chosen.push(other)
        rest -= weight_of(items[other])
      }

      chosen.reverse()
      return chosen
    }

    @add_item(weight, too_light)
    @save_if_due()
  }

  none
}

// Longer lists of totals are saved less often, so the checkpoints hold at most one for each item.
fn Search.save_if_due(edit self) {
  gap = @depth - (@checkpoints.last()?.depth else 0)
  if gap >= max(min_checkpoint_gap, @totals.size) {
    @checkpoints.push(Checkpoint { depth: @depth, totals: @totals, reached: @reached_by.size })
  }
}

// Forgets at least the items from `depth` on.
fn Search.rewind(edit self, depth: Size) {
  @checkpoints.truncate(@checkpoints.partition_point(saved => saved.depth <= depth))
  saved = @checkpoints.last() else Checkpoint {}
  (@depth, @totals) = (saved.depth, saved.totals)
  if saved.reached == 0 { @reached_by.clear() }
  while @reached_by.size > saved.reached {
    @reached_by.swap_remove(@reached_by.key_at(@reached_by.size - 1))
  }
}

// Adds the item to each of the first `count` totals, and merges those with the totals that lack it.
fn Search.add_item(edit self, weight: Int, count: Size) {
  swap(edit @totals, edit @earlier_totals)
  @totals.clear()
  var merged: Size = 0
  for at in 0..count {
    total = @earlier_totals[at] + weight
    while merged < @earlier_totals.size and @earlier_totals[merged] <= total {
      @keep(@earlier_totals[merged])
      merged += 1
    }

    if @totals.last() != total {
      @keep(total)
      _ = @reached_by.get_or_insert(total, @depth)
    }
  }

  for at in merged..@earlier_totals.size { @keep(@earlier_totals[at]) }
  @depth += 1
}

// If the range is wide enough to span three totals, then whatever would bring the middle one into
// it would bring in one of the others too. So the middle one is dropped, which keeps the list
// short.
fn Search.keep(edit self, total: Int) {
  if @totals.size >= 2 and total - @totals[@totals.size - 2] <= @range_width {
    @totals[@totals.size - 1] = total
  } else {
    @totals.push(total)
  }
}
