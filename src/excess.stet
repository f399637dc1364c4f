// A lot's amounts as floats, for the search in src/swapping.stet. A fleece adds a fixed amount to
// the lot's excess over each limit, and the lot meets them when no excess is above 0.
import sorted
import ./amounts { Limit, slots }
import ./blend
import ./fleece { Fleece }
import ./yarn { Yarn }

// These are whole numbers, so their sums are exact for any real lot.
pub type Excess = [F64; slots]

pub data Item { id: Size, excess: Excess }

pub fn Item.new(id: Size, fleece: Fleece, yarn: Yarn) -> Item {
  (grams, gram) = (F64(fleece.weight().units), blend.one_gram_of(fleece))
  Item { id, excess: each_limit(limit => grams * F64(Int(limit.used_by(gram, yarn)))) }
}

pub fn of_empty_lot(yarn: Yarn) -> Excess { each_limit(limit => F64(-limit.allowed(yarn))) }

pub fn is_too_light(lot: Excess) -> Bool { lot[Limit.min_kg.slot()] > 0.0 }

// What some fleeces add to the excess over `max_kg` is their weight.
inline fn grams_in(added: Excess) -> F64 { added[Limit.max_kg.slot()] }

pub inline fn plus(a: Excess, b: Excess) -> Excess { each_slot(at => a[at] + b[at]) }

pub inline fn minus(a: Excess, b: Excess) -> Excess { each_slot(at => a[at] - b[at]) }

inline fn each_limit(value: fn(Limit) -> F64) -> Excess { each_slot(at => value(Limit.all[at])) }

inline fn each_slot(value: fn(Size) -> F64) -> Excess {
  var excess = [0.0; slots]
  for at in 0..slots { excess[at] = value(at) }
  excess
}

// A list of items that's stored by limit, so that a vector can hold several fleeces' amounts.
pub type Pool { ids: List<Size>, amounts: List<List<F64>> }

pub fn Pool.new(items: [Item]) -> Pool {
  Pool {
    ids: items.map(item => item.id),
    amounts: List.filled_by(slots, slot => items.map(item => item.excess[slot])),
  }
}

pub fn Pool.size(self) -> Size { @ids.size }

pub fn Pool.item(self, at: Size) -> Item {
  Item { id: @ids[at], excess: each_slot(slot => @amounts[slot][at]) }
}

pub fn Pool.items(self) -> List<Item> { List.filled_by(@size(), at => @item(at)) }

pub fn Pool.push(edit self, item: Item) {
  @ids.push(item.id)
  for slot in 0..slots { @amounts[slot].push(item.excess[slot]) }
}

pub fn Pool.swap_remove(edit self, at: Size) -> Item {
  item = @item(at)
  @ids.swap_remove(at)
  for edit amounts in @amounts { amounts.swap_remove(at) }
  item
}

// What a set of fleeces is like. `scale` makes a typical fleece's excess over each limit about 1,
// so that grams, microns and percentages can be compared. It's 0 for a limit that no fleece adds
// to.
pub type Survey { total: Excess, scale: Excess }

pub fn Survey.new(items: [Item]) -> Survey {
  var total = [0.0; slots], squares = [0.0; slots]
  for item in items {
    total = plus(total, item.excess)
    squares = each_slot(at => squares[at] + item.excess[at] * item.excess[at])
  }

  scale =
    each_slot(at => if squares[at] > 0.0 { (F64(items.size) / squares[at]).sqrt() } else { 0.0 })
  Survey { total, scale }
}

// How far a lot is from meeting its limits. It's 0 if it meets them.
pub inline fn Survey.miss(self, lot: Excess) -> F64 { @squared_size(over_limits(lot)) }

// Like `miss`, for the lot with each of the fleeces from `first` on. Most of the search's time goes
// here.
pub simd fn Survey.miss_with_each(self, lot: Excess, pool: Pool, first: Size, edit misses: [F64]) {
  misses.fill(0.0)
  for slot in 0..slots {
    (so_far, scale) = (lot[slot], @scale[slot])
    if scale == 0.0 { continue }

    for at, amount in pool.amounts[slot][first..first + misses.size] {
      over = if so_far + amount > 0.0 { (so_far + amount) * scale } else { 0.0 }
      misses[at] += over * over
    }
  }
}

pub inline fn Survey.distance(self, lot: Excess, other: Excess) -> F64 {
  @squared_size(minus(lot, other))
}

inline fn over_limits(excess: Excess) -> Excess {
  each_slot(at => if excess[at] > 0.0 { excess[at] } else { 0.0 })
}

inline fn Survey.squared_size(self, excess: Excess) -> F64 {
  var sum = 0.0
  for at in 0..slots {
    scaled = excess[at] * @scale[at]
    sum += scaled * scaled
  }

  sum
}

// A lot of the least weight, whose blend is that of all the fleeces, or as near as the limits
// allow. Such a lot leaves the rest as easy to blend as they were.
pub fn Survey.ideal_lot(self, yarn: Yarn) -> Excess {
  share = F64(yarn.min_kg.units) / grams_in(@total)
  lot = plus(of_empty_lot(yarn), each_slot(at => share * @total[at]))
  minus(lot, over_limits(lot))
}

// A round sets aside at most this part of the fleeces, and isn't worth making for less than that.
const largest_cut = 16
const smallest_cut = 128

// Moves the fleeces that spoil the blend most to the end, until all the others together just about
// meet the blend limits. Returns how many those are. A lot that took a worse one would use up more
// than its share of the fleeces that can offset it.
pub fn put_worst_last(edit items: [Item]) -> Size {
  var kept = items.size
  loop {
    survey = Survey(items[..kept])
    var over = over_limits(survey.total)

    // All of them together needn't have one lot's weight.
    for limit in Limit.all {
      if limit.is_on_weight { over[limit.slot()] = 0.0 }
    }

    // One of the worst fleeces has about twice the excess of a typical one.
    too_many = (survey.squared_size(over).sqrt() / 2.0).to_int_clamped(0, kept)
    if too_many <= kept / smallest_cut { return kept }

    cut = min(too_many, kept.ceil_div(largest_cut))
    pull = each_slot(at => over[at] * survey.scale[at] * survey.scale[at])
    sorted.select_nth(edit items[..kept], kept - cut, (a, b) => harm(a, pull) < harm(b, pull))
    kept -= cut
  }
}

// How much each gram of a fleece adds to the excesses, which count as much as `pull` says.
inline fn harm(item: Item, pull: Excess) -> F64 {
  var sum = 0.0
  for at in 0..slots { sum += item.excess[at] * pull[at] }
  sum / grams_in(item.excess)
}
