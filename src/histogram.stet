// Gathers fibers of nearly the same width, so that a round of the fit visits a few hundred bins
// however many fibers were measured.
import ./units { Nanometers, nanometers_per_micron }

// `width` is the mean width of the bin's fibers, in microns.
pub data Bin { number: u16, width: F64, fibers: Size }

// A bin is named by a float's exponent and the top 6 of its 23 other bits. That makes 64 bins for
// each doubling of the width, so the fibers of one bin are within 1.6% of each other.
const dropped_bits = 17

pub inline fn bin_number(width: Nanometers) -> u16 { u16(F32(width).bits() >> dropped_bits) }

// A wider fiber is never in an earlier bin.
pub proof fn numbers_rise(finer: Nanometers, coarser: Nanometers) {
  require finer <= coarser
  claim bin_number(finer) <= bin_number(coarser)

  if finer > 0 { prove 0.0 < F32(finer) <= F32(coarser) }
}

spec fn widths_in(widths: [Nanometers], number: Int) -> Int {
  widths.count(width => bin_number(width) == number)
}

pub spec fn widths_below(widths: [Nanometers], number: Int) -> Int {
  widths.count(width => bin_number(width) < number)
}

data Tally { fibers: Size = 0, total_width: Int = 0 }

// A packed tally has its count above this many bits of total width, so a fiber takes one addition.
const total_bits = 48

// Neither part of a packed tally can overflow with this many fibers.
const max_packed_fibers = (1 << 16) - 1

// Returns the bins that have any fibers, from the finest to the coarsest.
pub simd fn gather(widths: [Nanometers]) -> List<Bin> {
  claim fibers_in(result) == widths.size and are_in_order(result)
  claim every number: Int { fibers_below(result, number) == widths_below(widths, number) }

  if widths.is_empty() { return [] }

  var finest = u32.max_value(), coarsest = u32(0)
  for width in widths {
    finest = min(finest, width)
    coarsest = max(coarsest, width)
  }

  first = bin_number(finest)
  var tallies = List.filled(Int(bin_number(coarsest) - first) + 1, Tally {})
  prove every width in widths { first <= bin_number(width) < first + tallies.size } by {
    numbers_rise(finest, width)
    numbers_rise(width, coarsest)
  }

  add_fibers(edit tallies, first, widths)

  // An empty bin is written and then overwritten, since a branch would often be mispredicted.
  var bins = List.filled(tallies.size, Bin { number: 0, width: 0.0, fibers: 0 }), kept: Size = 0
  for at, tally in tallies {
    invariant kept <= at and fibers_in(bins[..kept]) == widths_below(widths, first + at)
    invariant are_in_order(bins[..kept]) and every bin in bins[..kept] { bin.number < first + at }
    invariant every number: Int {
      fibers_below(bins[..kept], number) == widths_below(widths, min(number, first + at))
    }

    width = F64(tally.total_width) / (F64(tally.fibers) * F64(nanometers_per_micron))
    bins[kept] = Bin { number: u16(at + first), width, fibers: tally.fibers }
    kept += Int(tally.fibers > 0)
  }

  bins.truncate(kept)
  bins
}

// `first` is the number of the first tally's bin.
inline fn add_fibers(edit tallies: [Tally], first: u16, widths: [Nanometers]) {
  proved require every tally in tallies { tally.fibers == 0 }
  claim every place, tally in tallies { tally.fibers == widths_in(widths, first + place) }

  var at: Size = 0
  while at < widths.size {
    end = min(at + max_packed_fibers, widths.size)
    add_part(edit tallies, first, widths[at..end])
    at = end
  }
}

inline fn add_part(edit tallies: [Tally], first: u16, widths: [Nanometers]) {
  require widths.size <= max_packed_fibers
  claim every place, tally in tallies {
    tally.fibers == (old tallies)[place].fibers + widths_in(widths, first + place)
  }

  var packed = List.filled(tallies.size, u64(0))
  add_packed(edit packed, first, widths)
  for at, both in packed {
    tallies[at].fibers += Int(both >> total_bits)
    tallies[at].total_width += Int(both & ((1 << total_bits) - 1))
  }
}

// Each tally counts its bin's fibers, and its total is too small to have carried into that count.
spec fn has_counted(packed: [u64], first: u16, widths: [Nanometers]) -> Bool {
  every place, both in packed {
    0 <= both - widths_in(widths, first + place) * (1 << total_bits) <= widths.size * (1 << 32)
  }
}

// Vectors find the places of a block of fibers, and then an unrolled loop adds them there.
inline fn add_packed(edit packed: [u64], first: u16, widths: [Nanometers]) {
  proved require has_counted(packed, first, [])
  claim has_counted(packed, first, widths)

  var places = [i32(0); 128], at: Size = 0
  while at + 128 <= widths.size {
    block = widths[at..at + 128]
    for lane in 0..128 { places[lane] = i32(bin_number(block[lane])) - i32(first) }
    for group in 0..16 {
      for member in 0..8 {
        invariant has_counted(packed, first, widths[..at + 8 * group + member])

        lane = 8 * group + member
        packed[Int(places[lane])] += pack(block[lane])
      }
    }

    at += 128
  }

  for extra, width in widths[at..] {
    invariant has_counted(packed, first, widths[..at + extra])

    packed[Int(bin_number(width) - first)] += pack(width)
  }
}

inline fn pack(width: Nanometers) -> u64 {
  claim result == (1 << total_bits) + width

  (1 << total_bits) | u64(width)
}

pub spec fn fibers_in(bins: [Bin]) -> Int { bins.sum(bin => bin.fibers) }

pub spec fn fibers_below(bins: [Bin], number: Int) -> Int {
  bins.sum(bin => if bin.number < number { bin.fibers } else { 0 })
}

pub spec fn are_in_order(bins: [Bin]) -> Bool {
  every later in 0..bins.size {
    every earlier in 0..later { bins[earlier].number < bins[later].number }
  }
}

pub fn count_fibers(bins: [Bin]) -> Int {
  claim result == fibers_in(bins)

  bins.sum(bin => bin.fibers)
}
