import ./made_up { any_sample }

test "the bins bound the wool above a limit" (seed: u32, picks: [u16; 4], has_stray: Bool) {
  var widths = any_sample(seed, 300.0), limits = [Nanometers(0); 4]
  if has_stray { widths.extend([90_000, u32.max_value()]) }
  for at, pick in picks { limits[at] = widths[Int(pick / 2) % widths.size] - pick % 2 }
  limits.sort()

  prepared = Sample.new(widths)
  (fewest, most) = (prepared.fewest_above_each(limits), prepared.most_above_each(limits))
  for at, limit in limits {
    expect fewest[at] <= prepared.wool.count(width => width > limit) <= most[at]
  }
}

test "a stray is more than twice the 99th percentile" {
  wool = List.filled(198, u32(20_000))
  expect Sample.new(wool + [40_000, 41_000]).binned_fibers == 199
  expect Sample.new(wool + [41_000, 41_000]).binned_fibers == 198
  expect Sample.new(wool + [41_000, 41_000, 41_000]).binned_fibers == 201
}
