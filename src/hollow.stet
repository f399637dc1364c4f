// Checks that the fibers themselves thin out between two curves, since well-separated curves also
// fit a single hump that's flat or triangular. It counts three equal bands side by side, with a
// mean in each outer one.
part proofs/hollow

import ./bands
import ./bounds
import ./curve { Pair, Range }
import ./fibers { count_above, count_wider_each }
import ./sample { Sample }
import ./units { Nanometers, nanometers_per_micron }

// A hollow has to be this deep, with this many standard errors to spare.
const min_depth = 0.05
const min_errors = 2.5

// This has its own figures, so that a slip in a constant above can't change both.
pub spec fn lies_between(curves: Pair, sample: Sample) -> Bool {
  thins_out(sample.wool, band_edges(curves, band_width(curves, sample.step)))
}

spec fn thins_out(widths: [Nanometers], edges: [Nanometers; 4]) -> Bool {
  [fine, middle, coarse] = in_bands(widths, edges)
  0.95 * (fine * coarse).sqrt() - middle > 2.5 * (middle + (fine + coarse) / 4.0).sqrt()
}

spec fn in_bands(widths: [Nanometers], edges: [Nanometers; 4]) -> [F64; 3] {
  [a, b, c, d] = edges
  [F64(between(widths, a, b)), F64(between(widths, b, c)), F64(between(widths, c, d))]
}

spec fn between(widths: [Nanometers], from: Nanometers, to: Nanometers) -> Int {
  max(count_above(widths, from) - count_above(widths, to), 0)
}

// It's none if the answer might depend on where in the range the curves are.
pub fn has_hollow(sample: Sample, range: Range) -> Bool? {
  require range.low[0].mean <= range.high[0].mean, range.low[1].mean <= range.high[1].mean
  claim if result == true { lies_between(range.closest(), sample) }

  band = band_width(range.closest(), sample.step)
  if band < band_width(range.farthest(), sample.step) { return none }

  // The bins usually settle it, without a pass over the widths.
  (low, high) = (band_edges(range.low, band), band_edges(range.high, band))
  spec edges = band_edges(range.closest(), band)
  prove every at in 0..4 { low[at] <= edges[at] <= high[at] } by {
    edges_rise(range.low, range.closest(), edge_offsets[at] * band)
    edges_rise(range.closest(), range.high, edge_offsets[at] * band)
  }

  prove every at in 0..4 {
    count_above(sample.wool, high[at])
      <= count_above(sample.wool, edges[at])
      <= count_above(sample.wool, low[at])
  }

  judge_bands(bounds.fewest_above_each(sample, high), bounds.most_above_each(sample, low))
    else judge_bands(count_wider_each(sample.wool, high), count_wider_each(sample.wool, low))
}

// Takes bounds on the number of fibers above each edge.
fn judge_bands(fewest_above: [Size; 4], most_above: [Size; 4]) -> Bool? {
  claim every widths: List<Nanometers> {
    every edges: [Nanometers; 4] {
      if result == true and are_bounds(fewest_above, most_above, widths, edges) {
        thins_out(widths, edges)
      }
    }
  } by {
    bounds_decide(fewest_above, most_above, widths, edges)
  }

  (fewest, most) = (band_counts(fewest_above, most_above), band_counts(most_above, fewest_above))
  surely = is_hollow(in_favor: fewest, against: most)
  if surely == is_hollow(in_favor: most, against: fewest) { surely } else { none }
}

// The fibers above each band's start, less those above its end.
fn band_counts(above_start: [Size; 4], above_end: [Size; 4]) -> [F64; 3] {
  claim every at in 0..3 {
    identical(result[at], F64(max(above_start[at] - above_end[at + 1], 0)))
  }

  var counts = [0.0; 3]
  for at in 0..3 {
    counts[at] = F64(max(above_start[at] - above_end[at + 1], 0))
  }

  counts
}

fn band_width(curves: Pair, step: F64) -> F64 {
  unit = bands.unit_for(step)
  max(((curves[1].mean - curves[0].mean) / 2.0 / unit).round(), 1.0) * unit
}

// These are in bands, from halfway between the means.
const edge_offsets = [-1.5, -0.5, 0.5, 1.5]

fn band_edges(curves: Pair, band: F64) -> [Nanometers; 4] {
  claim every at in 0..4 { result[at] == band_edge(curves, edge_offsets[at] * band) }

  var edges = [Nanometers(0); 4]
  for at, offset in edge_offsets { edges[at] = band_edge(curves, offset * band) }
  edges
}

// A band's edge may lie beyond the widths that there can be.
fn band_edge(curves: Pair, from_center: F64) -> Nanometers {
  microns = (curves[0].mean + curves[1].mean) / 2.0 + from_center
  u32((microns * F64(nanometers_per_micron)).to_int_clamped(0, u32.max_value()))
}

fn is_hollow(in_favor: [F64; 3], against: [F64; 3]) -> Bool {
  bands.sag(in_favor, against, min_depth, min_errors)
}
