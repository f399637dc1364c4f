// Looks for blended lots. It draws a lot's weight of fleeces at random, and swaps them for others
// until the lot meets its limits. The work is bounded, so it can miss a lot.
import random
import ./blend
import ./excess { Excess, Item, Pool, Survey }
import ./fleece { Fleece }
import ./yarn { Yarn }

// A swap is chosen from this many fleeces.
const swap_choices = 64

// A lot is given up after each of its fleeces has had this many chances to be swapped.
const max_sweeps = 6

// Each fleece that's drawn for a lot in vain uses one unit of patience. There's one for each
// fleece in the pool, and up to this many more, which a small pool can afford.
const max_extra_patience = 20_000

// Returns each lot's members.
pub fn propose(pool: [Size], fleeces: [Fleece], yarn: Yarn) -> List<List<Size>> {
  var search = Search { yarn, rng: random.new(0), patience: patience_for(pool.size) }
  var free = pool.map(id => Item(id, fleeces[id], yarn))
  var in_use = excess.put_worst_last(edit free)
  while search.can_go_on() and not free.is_empty() {
    set_aside = free.split_off(min(in_use, free.size))
    drawn_from = free.size
    free = search.make_lots(free, fleeces)

    // If the best fleeces make no lot, perhaps for their weights, the next best are let in.
    in_use = if free.size < drawn_from {
      excess.put_worst_last(edit free)
    } else {
      2 * drawn_from + 1
    }

    free.append(set_aside)
  }

  search.lots
}

fn patience_for(fleeces: Size) -> Int { fleeces + min(fleeces * fleeces, max_extra_patience) }

type Search { yarn: Yarn, rng: random.Rng, patience: Int, lots: List<List<Size>> = [] }

fn Search.can_go_on(self) -> Bool { @patience > 0 and @yarn.max_lots != @lots.size }

// Goes on until it has drawn as many fleeces in vain as are still free. Returns those.
fn Search.make_lots(edit self, take items: List<Item>, fleeces: [Fleece]) -> List<Item> {
  @rng.shuffle(edit items)
  survey = Survey(items)
  var bench = Bench { free: Pool(items), survey, ideal: survey.ideal_lot(@yarn) }, in_vain = 0
  while @can_go_on() and in_vain < bench.free.size() {
    var trial = Trial { excess: excess.of_empty_lot(@yarn) }
    while excess.is_too_light(trial.excess) and bench.free.size() > 0 {
      trial.add(bench.free.swap_remove(@rng.below(bench.free.size())))
    }

    drawn = trial.members.size
    bench.improve(edit trial)

    // This is exact even for figures that are too large for the floats.
    members = trial.members.map(item => item.id)
    if @yarn.allows_lot(blend.of(members, fleeces)) {
      @lots.push(members)
    } else {
      in_vain += drawn
      @patience -= drawn
      for item in trial.members { bench.free.push(item) }
    }
  }

  bench.free.items()
}

// A lot in the making.
type Trial { excess: Excess, members: List<Item> = [] }

fn Trial.add(edit self, item: Item) {
  @excess = excess.plus(@excess, item.excess)
  @members.push(item)
}

fn Trial.remove(edit self, at: Size) -> Item {
  @excess = excess.minus(@excess, @members[at].excess)
  @members.swap_remove(at)
}

// The fleeces that can be swapped in. The choices are those from `first` on.
type Bench { free: Pool, survey: Survey, ideal: Excess, first: Size = 0 }

// Each sweep has new choices, and tries to add a fleece, and then to swap or drop each member. Once
// the lot meets its limits, one more sweep brings it nearer to the ideal.
fn Bench.improve(edit self, edit trial: Trial) {
  for _ in 0..max_sweeps {
    is_last = @survey.miss(trial.excess) == 0.0
    @first += swap_choices
    if @first >= @free.size() { @first = 0 }
    for place in reverse 0..trial.members.size + 1 { @make_best_change(edit trial, place) }
    if is_last { return }
  }
}

// `place` is that of the member that may leave, or one past the last if they all stay.
fn Bench.make_best_change(edit self, edit trial: Trial, place: Size) {
  has_member = place < trial.members.size
  rest = if has_member {
    excess.minus(trial.excess, trial.members[place].excess)
  } else {
    trial.excess
  }

  var misses = [0.0; swap_choices]
  choices = min(swap_choices, @free.size() - @first)
  @survey.miss_with_each(rest, @free, @first, edit misses[..choices])

  now = @cost(trial.excess)
  var least = min(now, @cost(rest)), best: Size? = none
  for at, miss in misses[..choices] {
    if miss > least.0 { continue }

    cost = if miss > 0.0 {
      (miss, 0.0)
    } else {
      @cost(excess.plus(rest, @free.item(@first + at).excess))
    }

    if cost < least { (least, best) = (cost, @first + at) }
  }

  if least == now { return }
  if has_member { @free.push(trial.remove(place)) }
  if best is some(at) { trial.add(@free.swap_remove(at)) }
}

// Meeting the limits comes first.
inline fn Bench.cost(self, lot: Excess) -> (F64, F64) {
  miss = @survey.miss(lot)
  (miss, if miss > 0.0 { 0.0 } else { @survey.distance(lot, @ideal) })
}
