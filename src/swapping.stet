// Looks for blended lots. It draws a lot's weight of fleeces at random, and swaps them for others
// until the lot meets its limits. The work is bounded, so it can miss a lot.
import random
import ./blend
import ./excess { Excess, Item, Survey }
import ./fleece { Fleece }
import ./yarn { Yarn }

// A swap is chosen from this many fleeces.
const swap_choices = 64

// A lot is given up after each of its fleeces has had this many chances to be swapped.
const max_sweeps = 8

// Each fleece that's drawn for a lot in vain uses one unit of patience. A small pool gets more than
// its share, since that costs little.
const patience_per_fleece = 2
const max_extra_patience = 30_000

// Returns each lot's members.
pub fn propose(pool: [Size], fleeces: [Fleece], yarn: Yarn) -> List<List<Size>> {
  var search = Search { yarn, rng: random.new(0), patience: patience_for(pool.size) }
  var free = pool.map(id => Item(id, fleeces[id], yarn))
  var in_use = excess.put_worst_last(edit free)
  while search.can_go_on() and not free.is_empty() {
    made = search.lots.size
    set_aside = free.split_off(in_use)
    search.make_lots(edit free, fleeces)
    free.append(set_aside)

    // If the best fleeces make no lot, perhaps for their weights, the next best are let in.
    in_use = if search.lots.size > made {
      excess.put_worst_last(edit free)
    } else {
      min(2 * in_use + 1, free.size)
    }
  }

  search.lots
}

fn patience_for(fleeces: Size) -> Int {
  patience_per_fleece * fleeces + min(fleeces * fleeces, max_extra_patience)
}

type Search { yarn: Yarn, rng: random.Rng, patience: Int, lots: List<List<Size>> = [] }

fn Search.can_go_on(self) -> Bool { @patience > 0 and @yarn.max_lots != @lots.size }

// Goes on until it has drawn as many fleeces in vain as are still free.
fn Search.make_lots(edit self, edit free: List<Item>, fleeces: [Fleece]) {
  survey = Survey(free)
  ideal = survey.ideal_lot(@yarn)
  @rng.shuffle(edit free)
  var given_up = 0
  while @can_go_on() and given_up < free.size {
    var trial = Trial { excess: excess.of_empty_lot(@yarn) }
    while excess.is_too_light(trial.excess) and not free.is_empty() {
      trial.add(free.swap_remove(@rng.below(free.size)))
    }

    drawn = trial.members.size
    for _ in 0..max_sweeps { trial.sweep(edit free, edit @rng, lot => survey.miss(lot)) }

    if survey.miss(trial.excess) == 0.0 {
      trial.sweep(edit free, edit @rng, lot => {
        if survey.miss(lot) > 0.0 { F64.infinity() } else { survey.distance(lot, ideal) }
      })
    }

    // This is exact even for figures that are too large for the floats.
    members = trial.members.map(item => item.id)
    if @yarn.allows_lot(blend.of(members, fleeces)) {
      @lots.push(members)
    } else {
      given_up += drawn
      @patience -= drawn
      free.append(trial.members)
    }
  }
}

// A lot in the making.
type Trial { excess: Excess, members: List<Item> = [] }

fn Trial.add(edit self, item: Item) {
  @excess = excess.plus(@excess, item.excess)
  @members.push(item)
}

fn Trial.remove(edit self, at: Size) -> Item {
  @excess = excess.minus(@excess, @members[at].excess)
  @members.swap_remove(at)
}

// Tries to lower the cost by adding a fleece, and then by swapping or dropping each member in turn.
// It stops if the cost reaches 0.
inline fn Trial.sweep(
  edit self,
  edit free: List<Item>,
  edit rng: random.Rng,
  cost: fn(Excess) -> F64,
) {
  for place in reverse 0..@members.size + 1 {
    now = cost(@excess)
    if now == 0.0 { return }

    leaving = @members.get(place).map(item => item.excess)
    rest = if leaving is some(its) { excess.minus(@excess, its) } else { @excess }
    var least = cost(rest), best: Size? = none
    first = rng.below(max(free.size - swap_choices, 0) + 1)
    for at, item in free[first..].first_items(swap_choices) {
      with_item = cost(excess.plus(rest, item.excess))
      if with_item < least { (least, best) = (with_item, first + at) }
    }

    if least >= now { continue }
    if leaving is not none { free.push(@remove(place)) }
    if best is some(at) { @add(free.swap_remove(at)) }
  }
}
