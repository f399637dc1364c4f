// Puts all of a lot's limits in one form, for the search in src/swapping.stet. A fleece adds a
// fixed amount to the lot's excess over each limit, and the lot meets them when no excess is
// above 0.
import sorted
import ./fleece { Fleece }
import ./yarn { Yarn }

// The first two are for `max_kg` and `min_kg`, and the rest for the blend limits. They're whole
// numbers, so their sums are exact for any real lot.
const limits = 7
pub type Excess = [F64; limits]

pub data Item { id: Size, excess: Excess }

pub fn Item.new(id: Size, fleece: Fleece, yarn: Yarn) -> Item {
  grams = F64(fleece.weight().units)
  (mean, coarse) = (fleece.rounded_mean().units, fleece.rounded_coarse_share().units)
  undercoat = fleece.undercoat_share()?.units
  Item {
    id,
    excess: [
      grams,
      -grams,
      grams * gap(yarn.blend_min_mean?.units, mean),
      grams * gap(mean, yarn.blend_max_mean?.units),
      grams * gap(coarse, yarn.blend_max_coarse?.units),
      grams * gap(yarn.blend_min_undercoat?.units, undercoat),
      grams * gap(undercoat, yarn.blend_max_undercoat?.units),
    ],
  }
}

// It's 0 for a limit that isn't set.
fn gap(upper: Int?, lower: Int?) -> F64 {
  if upper is some(high) and lower is some(low) { F64(high - low) } else { 0.0 }
}

pub fn of_empty_lot(yarn: Yarn) -> Excess {
  [-F64(yarn.max_kg.units), F64(yarn.min_kg.units), 0.0, 0.0, 0.0, 0.0, 0.0]
}

pub fn is_too_light(lot: Excess) -> Bool { lot[1] > 0.0 }

pub inline fn plus(a: Excess, b: Excess) -> Excess { each_limit(at => a[at] + b[at]) }

pub inline fn minus(a: Excess, b: Excess) -> Excess { each_limit(at => a[at] - b[at]) }

inline fn each_limit(value: fn(Size) -> F64) -> Excess {
  var excess = [0.0; limits]
  for at in 0..limits { excess[at] = value(at) }
  excess
}

// A list of items that's stored by limit, so that a vector can hold several fleeces' amounts.
pub type Pool { ids: List<Size>, amounts: List<List<F64>> }

pub fn Pool.new(items: [Item]) -> Pool {
  Pool {
    ids: items.map(item => item.id),
    amounts: List.filled_by(limits, limit => items.map(item => item.excess[limit])),
  }
}

pub fn Pool.size(self) -> Size { @ids.size }

pub fn Pool.item(self, at: Size) -> Item {
  Item { id: @ids[at], excess: each_limit(limit => @amounts[limit][at]) }
}

pub fn Pool.items(self) -> List<Item> { List.filled_by(@size(), at => @item(at)) }

pub fn Pool.push(edit self, item: Item) {
  @ids.push(item.id)
  for limit in 0..limits { @amounts[limit].push(item.excess[limit]) }
}

pub fn Pool.swap_remove(edit self, at: Size) -> Item {
  item = @item(at)
  @ids.swap_remove(at)
  for edit amounts in @amounts { amounts.swap_remove(at) }
  item
}

// What a set of fleeces is like. `scale` makes a typical fleece's excess over each limit about 1,
// so that grams, microns and percentages can be compared. It's 0 for a limit that no fleece adds
// to.
pub type Survey { total: Excess, scale: Excess }

pub fn Survey.new(items: [Item]) -> Survey {
  var total = [0.0; limits], squares = [0.0; limits]
  for item in items {
    total = plus(total, item.excess)
    squares = each_limit(at => squares[at] + item.excess[at] * item.excess[at])
  }

  scale =
    each_limit(at => if squares[at] > 0.0 { (F64(items.size) / squares[at]).sqrt() } else { 0.0 })
  Survey { total, scale }
}

// How far a lot is from meeting its limits. It's 0 if it meets them.
pub inline fn Survey.miss(self, lot: Excess) -> F64 { @squared_size(over_limits(lot)) }

// Like `miss`, for the lot with each of the fleeces from `first` on. Most of the search's time goes
// here.
pub simd fn Survey.miss_with_each(self, lot: Excess, pool: Pool, first: Size, edit misses: [F64]) {
  misses.fill(0.0)
  for limit in 0..limits {
    (so_far, scale) = (lot[limit], @scale[limit])
    if scale == 0.0 { continue }

    for at, amount in pool.amounts[limit][first..first + misses.size] {
      over = if so_far + amount > 0.0 { (so_far + amount) * scale } else { 0.0 }
      misses[at] += over * over
    }
  }
}

pub inline fn Survey.distance(self, lot: Excess, other: Excess) -> F64 {
  @squared_size(minus(lot, other))
}

inline fn over_limits(excess: Excess) -> Excess {
  each_limit(at => if excess[at] > 0.0 { excess[at] } else { 0.0 })
}

inline fn Survey.squared_size(self, excess: Excess) -> F64 {
  var sum = 0.0
  for at in 0..limits {
    scaled = excess[at] * @scale[at]
    sum += scaled * scaled
  }

  sum
}

// A lot of the least weight, whose blend is that of all the fleeces, or as near as the limits
// allow. Such a lot leaves the rest as easy to blend as they were.
pub fn Survey.ideal_lot(self, yarn: Yarn) -> Excess {
  share = F64(yarn.min_kg.units) / @total[0]
  lot = plus(of_empty_lot(yarn), each_limit(at => share * @total[at]))
  minus(lot, over_limits(lot))
}

// A round sets aside at most this part of the fleeces, and isn't worth making for less than that.
const largest_cut = 16
const smallest_cut = 128

// Moves the fleeces that spoil the blend most to the end, until all the others together just about
// meet the blend limits. Returns how many those are. A lot that took a worse one would use up more
// than its share of the fleeces that can offset it.
pub fn put_worst_last(edit items: [Item]) -> Size {
  var kept = items.size
  loop {
    survey = Survey(items[..kept])
    var over = over_limits(survey.total)
    (over[0], over[1]) = (0.0, 0.0)  // All of them together needn't have one lot's weight.

    // One of the worst fleeces has about twice the excess of a typical one.
    too_many = (survey.squared_size(over).sqrt() / 2.0).to_int_clamped(0, kept)
    if too_many <= kept / smallest_cut { return kept }

    cut = min(too_many, kept.ceil_div(largest_cut))
    pull = each_limit(at => over[at] * survey.scale[at] * survey.scale[at])
    sorted.select_nth(edit items[..kept], kept - cut, (a, b) => harm(a, pull) < harm(b, pull))
    kept -= cut
  }
}

// How much each gram of a fleece adds to the excesses, which count as much as `pull` says.
inline fn harm(item: Item, pull: Excess) -> F64 {
  var sum = 0.0
  for at in 0..limits { sum += item.excess[at] * pull[at] }
  sum / item.excess[0]
}
