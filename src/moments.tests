import ./curve { Curve }
import ./made_up { bell, icelandic, sample }
import ./one_pass_moments

fn moments_of(bins: [Bin], curves: Pair) -> [Moments; 2] {
  var blocks = to_blocks(bins)
  accumulate(edit blocks, curves)
}

fn height(curve: Curve, width: F64) -> F64 {
  curve.share / curve.spread * (-0.5 * ((width - curve.mean) / curve.spread).powi(2)).exp()
}

// One curve's moments, a bin at a time, in 64 bits.
fn plain_moments(bins: [Bin], curve: Curve, other: Curve) -> Moments {
  var sums = Moments { fibers: 0.0, distance: 0.0, squared_distance: 0.0 }
  for bin in bins {
    width = F64(F32(bin.width))  // This is the width that a Block holds.
    own = height(curve, width)
    fibers = F64(bin.fibers) * own / (own + height(other, width))
    sums.fibers += fibers
    sums.distance += fibers * (width - curve.mean)
    sums.squared_distance += fibers * (width - curve.mean).powi(2)
  }

  sums
}

fn expect_same_as_plain(seed: Int, size: Size) {
  bins = histogram.gather(sample(seed, size, icelandic))
  curves = each(icelandic, [bell(0.01, 70.0, 0.5), bell(0.99, 30.0, 15.0)])
  for at, found in moments_of(bins, curves) {
    plain = plain_moments(bins, curves[at], curves[1 - at])
    expect (found.fibers - plain.fibers).abs() <= 1e-6 * F64(size)
    expect (found.distance - plain.distance).abs() <= 1e-5 * F64(size)
    expect (found.squared_distance - plain.squared_distance).abs() <= 1e-3 * F64(size)
  }
}

test "the moments match a plain version's, with any amount of padding" (seed: u16, size: u8) {
  expect_same_as_plain(seed, size)
}

test "the moments match for a fiber on a narrow curve's steep side" {
  expect_same_as_plain(53_365, 3)
}

test "a fiber that's very far from both curves goes whole to the broader one" {
  [fine, coarse] = moments_of(histogram.gather([4_000_000_000]), icelandic)
  expect fine.fibers < 1e-9 and (coarse.fibers - 1.0).abs() < 1e-6
}

test "the moments are exactly those of one pass" (seed: u16, size: u8) {
  bins = histogram.gather(sample(seed, size, icelandic))
  expected = one_pass_moments.accumulate(one_pass_moments.to_blocks(bins), icelandic)
  for at, found in moments_of(bins, icelandic) {
    expect found.fibers == expected[at].fibers and found.distance == expected[at].distance
    expect found.squared_distance == expected[at].squared_distance
  }
}
