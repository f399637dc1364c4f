// Looks for a narrow valley between two coats. Beside a much larger coat, a small one can have a
// clear valley that the wide bands of src/hollow.stet miss, as they take in the large one's flank.
import ./fibers { count_wider }
import ./sample { Sample }
import ./units { Nanometers, round_to_nanometers }

// Three equally wide bands of widths: one at each coat's mean, and the valley between them. Like
// all the widths here, these are in nanometers.
pub data Valley { band: Int, starts: [Int; 3] }

// No single hump has a band with fewer fibers than one on each side. This has its own figures, so
// that a slip in a constant below can't change both.
pub spec fn Valley.lies_between(self, means: [Nanometers; 2], widths: [Nanometers]) -> Bool {
  [fine, middle, coarse] = @starts
  peak = min(between(widths, fine, fine + @band), between(widths, coarse, coarse + @band))
  fine < means[0] <= fine + @band
    and coarse < means[1] <= coarse + @band
    and means[0] <= middle < middle + @band < means[1]
    and is_deep(between(widths, middle, middle + @band), peak)
}

spec fn is_deep(fibers: Int, peak: Int) -> Bool {
  0.95 * F64(peak) - F64(fibers) > 4.0 * (F64(peak) + F64(fibers)).sqrt()
}

spec fn between(widths: [Nanometers], from: Int, to: Int) -> Int {
  widths.count(width => width > from) - widths.count(width => width > to)
}

// These three are rounded up to whole steps, so that equal bands span as many marks of the scale.
const min_cell = 1000
const narrowest_band = 2000
const widest_band = 10_000

// A valley has to be this deep, with this many standard errors to spare. That's more than a hollow
// needs, since many bands are tried.
const min_depth = 0.05
const min_errors = 4.0

// Readings that favor round numbers, or come from two scales, leave valleys between their spikes.
// So a plain spike rules a valley out, and one that may be chance calls for a deeper valley.
const plain_spike_errors = 3.5
const faint_spike_errors = 2.5
const min_errors_with_spike = 7.0

pub fn find(sample: Sample, means: [Nanometers; 2]) -> Valley? {
  claim if result is some(valley) { valley.lies_between(means, sample.wool) }

  cells = Cells.around(means, sample)
  (fine, coarse) = (cells.holding(means[0]), cells.holding(means[1]))
  past_specks = cells.holding(round_to_nanometers(sample.bins[0].width))
  if cells.has_spike(plain_spike_errors, past_specks, apart_from: [fine, coarse]) { return none }

  has_faint_spike = cells.has_spike(faint_spike_errors, past_specks, apart_from: [fine, coarse])
  for size in narrowest_band.ceil_div(cells.width)..=widest_band.ceil_div(cells.width) {
    (finer, coarser) = (cells.centered_on(means[0], size), cells.centered_on(means[1], size))
    peak = min(cells.fibers_in(finer, size), cells.fibers_in(coarser, size))
    for first in fine + 1..=coarse - size {
      fibers = cells.fibers_in(first, size)
      if has_faint_spike and not is_clearly_fewer(fibers, peak, min_errors_with_spike) { continue }
      if is_clearly_fewer(fibers, peak, min_errors) {
        return Valley {
          band: size * cells.width,
          starts: [cells.edge(finer), cells.edge(first), cells.edge(coarser)],
        }
      }
    }
  }

  none
}

fn is_clearly_fewer(fibers: Int, than: Int, errors: F64) -> Bool {
  (1.0 - min_depth) * F64(than) - F64(fibers) > errors * (F64(than) + F64(fibers)).sqrt()
}

// Equal ranges of widths, side by side. `above` has the number of wool fibers above each edge.
type Cells { start: Int, width: Int where it > 0, above: List<Size> }

// They reach the widest band beyond each mean.
fn Cells.around(means: [Nanometers; 2], sample: Sample) -> Cells {
  claim every at, count in result.above {
    count == sample.wool.count(fiber => fiber > result.start + at * result.width)
  }

  step = max(round_to_nanometers(sample.step), 1)
  width = min_cell.round_up(step)

  // On a coarse scale the fullest bin is a mark, and no edge should be near one.
  fullest = sample.bins.max_by(bin => bin.fibers) else panic("a fitted sample has bins")
  off_mark = round_to_nanometers(fullest.width) + step / 2
  start = off_mark + (Int(means[0]) - widest_band - width - off_mark).floor_div(width) * width
  edges = (Int(means[1]) + widest_band - start).ceil_div(width) + 2
  Cells {
    start,
    width,
    above: List.filled_by(edges, at => count_past_edge(sample.wool, start + at * width)),
  }
}

// The first cells may start below 0.
fn count_past_edge(widths: [Nanometers], edge: Int) -> Size {
  claim result == widths.count(width => width > edge)

  if edge < 0 { widths.size } else { count_wider(widths, u32(edge)) }
}

fn Cells.edge(self, at: Int) -> Int { @start + at * @width }

fn Cells.holding(self, fiber: Int) -> Int { (fiber - @start - 1).floor_div(@width) }

// The first cell of the band that's most nearly centered on a width.
fn Cells.centered_on(self, fiber: Int, size: Int) -> Int {
  @holding(fiber - (size - 1) * @width / 2)
}

fn Cells.fibers_in(self, first: Int, size: Int) -> Int { @above[first] - @above[first + size] }

// Whether a cell from `first` on has clearly more fibers than both neighbors. A coat's peak may.
fn Cells.has_spike(self, errors: F64, first: Int, apart_from: [Int; 2]) -> Bool {
  for at in max(first, 1)..@above.size - 2 {
    beside = max(@fibers_in(at - 1, 1), @fibers_in(at + 1, 1))
    if is_clearly_fewer(beside, @fibers_in(at, 1), errors) and not apart_from.has(at) {
      return true
    }
  }

  false
}
