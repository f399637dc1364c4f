// The plain version of src/packing.stet, which starts every search afresh.

// This many fleeces can nearly always be juggled to hit a weight to the gram.
const flexible_items = 12

// Returns the positions of the chosen items, from the last to the first, or none if no choice
// weighs from `low` to `high`. It prefers the items near the end. Weights have to be above 0.
pub fn choose<T>(items: [T], weight_of: fn(T) -> Int, low: Int, high: Int) -> List<Size>? {
  require 0 < low <= high

  var first_needed = items.size, missing = low
  while missing > 0 {
    if first_needed == 0 { return none }
    first_needed -= 1
    missing -= weight_of(items[first_needed])
  }

  // A search's time grows with its target. So take most of a large lot outright and search for the
  // remainder, and only search for the whole if that fails.
  bulk_start = first_needed + flexible_items
  if bulk_start < items.size {
    bulk = items[bulk_start..].sum(item => weight_of(item))
    if search_all(items[..bulk_start], weight_of, low - bulk, high - bulk) is some(remainder) {
      return List.filled_by(items.size - bulk_start, back => Size(items.size - 1 - back))
        + remainder
    }
  }

  search_all(items, weight_of, low, high)
}

// Starts at the end of `items`, and goes no further back than it must.
fn search_all<T>(items: [T], weight_of: fn(T) -> Int, low: Int, high: Int) -> List<Size>? {
  require low > 0

  var search = Search { range_width: high - low }
  for at, item in reverse items {
    weight = weight_of(item)
    too_light = search.totals.partition_point(total => total < low - weight)
    if search.totals.get(too_light) is some(total) and total <= high - weight {
      var chosen: List<Size> = [at], rest = total
      while rest > 0 {
        other = search.reached_by.get(rest) else panic("an item reached every total above 0")
        chosen.push(other)
        rest -= weight_of(items[other])
      }

      return chosen.reversed()
    }

    search.add_item(at, weight, too_light)
  }

  none
}

type Search {
  range_width: Int,
  totals: List<Int> = [0],  // These are below the range, in rising order.
  // The first item to reach each total. The rest of that total was reached before that item came,
  // so following these back never uses an item twice.
  reached_by: Map<Int, Size> = Map(),
}

// Adds the item to each of the first `count` totals, and merges those with the totals that lack it.
fn Search.add_item(edit self, at: Size, weight: Int, count: Size) {
  without = replace(edit @totals, [])
  var merged = 0
  for base in without[..count] {
    total = base + weight
    while merged < without.size and without[merged] <= total {
      @keep(without[merged])
      merged += 1
    }

    if @totals.last() != total {
      @keep(total)
      _ = @reached_by.get_or_insert(total, at)
    }
  }

  for total in without[merged..] { @keep(total) }
}

// If the range is wide enough to span three totals, then whatever would bring the middle one into
// it would bring in one of the others too. So the middle one is dropped, which keeps the list
// short.
fn Search.keep(edit self, total: Int) {
  if @totals.size >= 2 and total - @totals[@totals.size - 2] <= @range_width {
    @totals[@totals.size - 1] = total
  } else {
    @totals.push(total)
  }
}
