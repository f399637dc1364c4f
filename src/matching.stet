// Quickly proposes lots whose weight is hard to hit. Thousands of items may then wait for partners,
// and src/packing.stet would go through them all again for each lot. This counts the ways to reach
// each total instead, since an item can be taken out of a count without starting again.

// The counts cost more the heavier a lot is, while the search costs less, as there are fewer lots.
const max_grams = 100_000

type Grams = Int where 0 < it <= max_grams

pub fn is_light_enough(high: Int) -> Bool { high <= max_grams }

pub data Item { id: Size, weight: Int where it > 0 }

// Works back from the last item, and makes a lot as soon as an item can complete one. Returns each
// lot's ids.
pub fn propose(items: [Item], low: Int, high: Int, max_lots: Size?) -> List<List<Size>> {
  require 0 < low <= high <= max_grams
  claim never panics

  var waiting = Waiting.new(high), lots = List<List<Size>>()
  for item in reverse items {
    invariant waiting.ways.size == high + 1

    if max_lots == lots.size { break }
    if item.weight > high { continue }

    match waiting.take_lightest(max(low - item.weight, 0), high - item.weight) {
      some(partners) => lots.push(partners + [item.id])
      none => waiting.add(item.id, item.weight)
    }
  }

  lots
}

// The items that are in no lot yet.
type Waiting {
  // The number of subsets that have each total. These are huge, so they wrap. One that wraps to
  // exactly 0 can hide a lot, and that's left to the search.
  ways: List<u32>,
  // A weight keeps its place in this map for as long as any of its items wait.
  by_weight: Map<Grams, Deque<Size>> = Map(),
}

fn Waiting.new(high: Grams) -> Waiting { Waiting { ways: [u32(1)] + List.filled(high, u32(0)) } }

fn Waiting.add(edit self, id: Size, weight: Grams) {
  @by_weight.get_or_insert(weight, Deque()).push_back(id)
  count_in(edit @ways, weight)
}

// Removes items that make the least total from `low` to `high`. Using the weights that have waited
// longest spares the scarce ones, which can make a tenth more lots than using the heaviest.
fn Waiting.take_lightest(edit self, low: Int, high: Int) -> List<Size>? {
  require 0 <= low <= high < @ways.size

  var rest = low + try @ways[low..high + 1].find_where(ways => ways != 0)
  var taken = List<Size>()
  for weight, edit ids in @by_weight {
    while can_be_part(@ways, weight, rest) and ids.pop_front() is some(id) {
      taken.push(id)
      count_out(edit @ways, weight)
      rest -= weight
    }
  }

  @by_weight.retain((_, ids) => not ids.is_empty())
  if rest == 0 { taken } else { none }
}

// Whether the other items can add up to `total` with a waiting one of this weight. It's what
// `count_out` would leave for the rest of that total.
fn can_be_part(ways: [u32], weight: Grams, total: Int) -> Bool {
  var without = u32(0)
  for rest in total % weight..total by weight { without = ways[rest] -% without }
  without != 0
}

// Each total gains the ways to reach the one that's `weight` below it. Up to `weight` totals in a
// row don't depend on each other, so vectors can do those together.
simd fn count_in(edit ways: [u32], weight: Grams) {
  var end = ways.size
  while end > weight {
    start = max(end - weight, weight)
    combine(edit ways[start..end], ways[..start][start - weight..end - weight], (a, b) => a +% b)
    end = start
  }
}

// Undoes `count_in`, whatever has been counted in since.
simd fn count_out(edit ways: [u32], weight: Grams) {
  var start = weight
  while start < ways.size {
    end = min(start + weight, ways.size)
    combine(edit ways[start..end], ways[..start][start - weight..end - weight], (a, b) => a -% b)
    start = end
  }
}

inline fn combine(edit targets: [u32], others: [u32], operation: fn(u32, u32) -> u32) {
  require targets.size == others.size

  for at, other in others { targets[at] = operation(targets[at], other) }
}
