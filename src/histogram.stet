// Gathers fibers of nearly the same width, so that a round of the fit visits a few hundred bins
// however many fibers were measured.
import ./units { Nanometers, nanometers_per_micron }

// `width` is the mean width of the bin's fibers, in microns.
pub data Bin { width: F64, fibers: Size }

// A bin is named by a float's exponent and the top 6 of its 23 other bits. That makes 64 bins for
// each doubling of the width, so the fibers of one bin are within 1.6% of each other.
const dropped_bits = 17

inline fn bin_number(width: Nanometers) -> u16 { u16(F32(width).bits() >> dropped_bits) }

data Tally { fibers: Size = 0, total_width: Int = 0 }

// A packed tally has its count above this many bits of total width, so a fiber takes one addition.
const total_bits = 48

// Neither part of a packed tally can overflow with this many fibers.
const max_packed_fibers = (1 << 16) - 1

// Returns the bins that have any fibers, from the finest to the coarsest.
pub simd fn gather(widths: [Nanometers]) -> List<Bin> {
  tested claim count_fibers(result) == widths.size

  if widths.is_empty() { return [] }

  var finest = u32.max_value(), coarsest = u32(0)
  for width in widths {
    finest = min(finest, width)
    coarsest = max(coarsest, width)
  }

  first = bin_number(finest)
  var tallies = List.filled(Int(bin_number(coarsest) - first) + 1, Tally {})
  for part in widths.chunks(max_packed_fibers) { add_fibers(edit tallies, first, part) }

  // An empty bin is written and then overwritten, since a branch would often be mispredicted.
  var bins = List.filled(tallies.size, Bin { width: 0.0, fibers: 0 }), kept: Size = 0
  for tally in tallies {
    width = F64(tally.total_width) / (F64(tally.fibers) * F64(nanometers_per_micron))
    bins[kept] = Bin { width, fibers: tally.fibers }
    kept += Int(tally.fibers > 0)
  }

  bins.truncate(kept)
  bins
}

// `first` is the number of the first tally's bin.
inline fn add_fibers(edit tallies: [Tally], first: u16, widths: [Nanometers]) {
  require widths.size <= max_packed_fibers

  var packed = List.filled(tallies.size, u64(0))
  add_packed(edit packed, first, widths)
  for at, both in packed {
    tallies[at].fibers += Int(both >> total_bits)
    tallies[at].total_width += Int(both & ((1 << total_bits) - 1))
  }
}

// Vectors find the places of a block of fibers, and then an unrolled loop adds them there.
inline fn add_packed(edit packed: [u64], first: u16, widths: [Nanometers]) {
  var places = [i32(0); 128], at: Size = 0
  while at + 128 <= widths.size {
    block = widths[at..at + 128]
    for lane in 0..128 { places[lane] = i32(bin_number(block[lane])) - i32(first) }
    for group in 0..16 {
      for member in 0..8 {
        lane = 8 * group + member
        packed[Int(places[lane])] += pack(block[lane])
      }
    }

    at += 128
  }

  for width in widths[at..] { packed[Int(bin_number(width) - first)] += pack(width) }
}

inline fn pack(width: Nanometers) -> u64 { (1 << total_bits) | u64(width) }

pub fn count_fibers(bins: [Bin]) -> Int { bins.sum(bin => bin.fibers) }
