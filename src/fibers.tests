fn plain_count_wider(widths: [Nanometers], limit: Nanometers) -> Int {
  var wider = 0
  for width in widths {
    if width > limit { wider += 1 }
  }

  wider
}

test "a fiber exactly at the limit isn't coarse" {
  expect count_wider([29_999, 30_000, 30_001], 30_000) == 1
  expect count_wider([], 30_000) == 0
}

test "the count matches a plain loop" (widths: List<Nanometers>, limit: Nanometers) {
  expect count_wider(widths, limit) == plain_count_wider(widths, limit)
}

test "the count matches a plain loop around the end of a block" {
  widths = List.filled_by(block_size + each(-1, 0, 1), at => u32(30_002 - at % 3))
  expect count_wider(widths, 30_000) == plain_count_wider(widths, 30_000)
}

test "the total can exceed the widest fiber that there can be" {
  expect total_width([u32.max_value(), 2]) == 4_294_967_297
}

test "several counts at once match a plain loop" (
  widths: List<Nanometers>,
  limits: [Nanometers; 4],
) {
  more = widths.repeat(3) + limits.list()
  for at, count in count_wider_each(more, limits) {
    expect count == plain_count_wider(more, limits[at])
  }
}

test "several counts at once go through a long sample" {
  expect count_wider_each(List.filled(block_size + 17, u32(2)), [1; 4])[3] == block_size + 17
}
