test "close widths share a bin, which stands at their mean" {
  expect gather([60_000, 20_000, 20_200])
    == [Bin { width: 20.1, fibers: 2 }, Bin { width: 60.0, fibers: 1 }]
}

test "bins rise, and every fiber is near one" (widths: List<Nanometers>) {
  bins = gather(widths)
  for at in 1..bins.size { expect bins[at - 1].width < bins[at].width }
  for width in widths {
    microns = F64(width) / 1000.0
    expect bins.any(bin => (bin.width - microns).abs() <= 0.016 * microns)
  }
}
