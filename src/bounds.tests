import ./made_up { any_sample }

test "the bins bound the wool above a limit" (seed: u32, picks: [u16; 4], has_debris: Bool) {
  var widths = any_sample(seed, 300.0), limits = [Nanometers(0); 4]
  if has_debris {
    widths.extend([5000, 5000, 5500, 5500, 90_000, u32.max_value()])
  }

  for at, pick in picks { limits[at] = widths[Int(pick / 2) % widths.size] - pick % 2 }
  limits.sort()

  prepared = Sample.new(widths)
  (fewest, most) = (fewest_above_each(prepared, limits), most_above_each(prepared, limits))
  for at, limit in limits {
    expect fewest[at] <= prepared.wool.count(width => width > limit) <= most[at]
  }
}
