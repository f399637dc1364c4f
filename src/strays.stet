// Strays are widths that are more than twice the 99th percentile. One bit of straw in a scan would
// otherwise take a curve for itself, and hide a real second coat.
import ./histogram { Bin, count_fibers }

pub fn without_strays(bins: [Bin]) -> [Bin] {
  require not bins.is_empty()

  var at = bins.size - 1, to_pass = count_fibers(bins) / 100
  while bins[at].fibers <= to_pass {
    to_pass -= bins[at].fibers
    at -= 1
  }

  widest = 2.0 * bins[at].width
  bins[..bins.partition_point(bin => bin.width <= widest)]
}
