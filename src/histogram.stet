// Gathers fibers of nearly the same width, so that a round of the fit visits a few hundred bins
// however many fibers were measured.
import ./units { Nanometers, nanometers_per_micron }

// `width` is the mean width of the bin's fibers, in microns.
pub data Bin { width: F64, fibers: Size }

// A bin is named by a float's exponent and the top 6 of its 23 other bits. That makes 64 bins for
// each doubling of the width, so the fibers of one bin are within 1.6% of each other.
const dropped_bits = 17

inline fn bin_number(width: Nanometers) -> u16 { u16(F32(width).bits() >> dropped_bits) }

data Tally { fibers: Size = 0, total_width: Int = 0 }

// Returns the bins that have any fibers, from the finest to the coarsest.
pub simd fn gather(widths: [Nanometers]) -> List<Bin> {
  tested claim count_fibers(result) == widths.size

  if widths.is_empty() { return [] }

  var numbers = List.filled(widths.size, u16(0)), first = u16.max_value(), last = u16(0)
  for at, width in widths {
    number = bin_number(width)
    numbers[at] = number
    first = min(first, number)
    last = max(last, number)
  }

  var tallies = List.filled(Int(last - first) + 1, Tally {})
  for at, width in widths {
    edit tally = tallies[Int(numbers[at]) - first]
    tally.fibers += 1
    tally.total_width += width
  }

  var bins = List<Bin>()
  for tally in tallies {
    if tally.fibers == 0 { continue }
    width = F64(tally.total_width) / (F64(tally.fibers) * F64(nanometers_per_micron))
    bins.push(Bin { width, fibers: tally.fibers })
  }

  bins
}

pub fn count_fibers(bins: [Bin]) -> Int { bins.sum(bin => bin.fibers) }
