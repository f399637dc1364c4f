// Why bounds on a fit, and on the counts, can stand in for the fit and the counts themselves.
part of hollow

spec fn are_bounds(
  fewest: [Size; 4],
  most: [Size; 4],
  widths: [Nanometers],
  edges: [Nanometers; 4],
) -> Bool {
  every at in 0..4 { fewest[at] <= count_above(widths, edges[at]) <= most[at] }
}

proof fn bounds_decide(
  fewest: [Size; 4],
  most: [Size; 4],
  widths: [Nanometers],
  edges: [Nanometers; 4],
) {
  require are_bounds(fewest, most, widths, edges)
  claim if is_hollow(band_counts(fewest, most), band_counts(most, fewest)) {
    thins_out(widths, edges)
  }

  floats_rise(
    max(fewest[0] - most[1], 0),
    between(widths, edges[0], edges[1]),
    max(most[0] - fewest[1], 0),
  )
  floats_rise(
    max(fewest[1] - most[2], 0),
    between(widths, edges[1], edges[2]),
    max(most[1] - fewest[2], 0),
  )
  floats_rise(
    max(fewest[2] - most[3], 0),
    between(widths, edges[2], edges[3]),
    max(most[2] - fewest[3], 0),
  )
  worst_case_decides(band_counts(fewest, most), in_bands(widths, edges), band_counts(most, fewest))
}

proof fn floats_rise(fewest: Int, count: Int, most: Int) {
  require 0 <= fewest <= count <= most <= Size.largest()
  claim 0.0 <= F64(fewest) <= F64(count) <= F64(most) <= 1e18
}

// A hollow that's there with the least favorable counts is there with any others in their bounds.
proof fn worst_case_decides(fewest: [F64; 3], counts: [F64; 3], most: [F64; 3]) {
  require 0.0 <= fewest[0] <= counts[0] <= most[0] <= 1e18, 0.0 <= counts[1] <= most[1] <= 1e18
  require 0.0 <= fewest[2] <= counts[2] <= most[2] <= 1e18
  claim if is_hollow(fewest, most) { is_hollow(counts, counts) }

  (least_product, product) = (fewest[0] * fewest[2], counts[0] * counts[2])
  variance = counts[1] + (counts[0] + counts[2]) / 4.0
  most_variance = most[1] + (most[0] + most[2]) / 4.0
  roots_rise(least_product, product)
  roots_rise(variance, most_variance)
  prove 0.95 * least_product.sqrt() - most[1] <= 0.95 * product.sqrt() - counts[1]
  prove 2.5 * variance.sqrt() <= 2.5 * most_variance.sqrt()
}

proof fn roots_rise(less: F64, more: F64) {
  require 0.0 <= less <= more
  claim less.sqrt() <= more.sqrt() by bits
}

// Higher means never give a lower edge.
proof fn edges_rise(low: Pair, high: Pair, from_center: F64) {
  require low[0].mean <= high[0].mean, low[1].mean <= high[1].mean
  claim band_edge(low, from_center) <= band_edge(high, from_center)

  (less, more) = (low[0].mean + low[1].mean, high[0].mean + high[1].mean)
  sums_rise(low[0].mean, high[0].mean, low[1].mean)
  sums_rise(low[1].mean, high[1].mean, high[0].mean)
  scaling_keeps_order(less, more)
  scaling_keeps_order(less / 2.0 + from_center, more / 2.0 + from_center)
}

// An edge is 0 for a NaN, as it is for minus infinity, so those two come before everything.
spec fn is_at_most(less: F64, more: F64) -> Bool { less <= more or not less > -F64.infinity() }

proof fn sums_rise(less: F64, more: F64, added: F64) {
  require is_at_most(less, more)
  claim is_at_most(less + added, more + added) by bits
}

proof fn scaling_keeps_order(less: F64, more: F64) {
  require is_at_most(less, more)
  claim is_at_most(less / 2.0, more / 2.0) by bits
  claim is_at_most(less * 1000.0, more * 1000.0) by bits
}
