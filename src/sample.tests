import ./made_up { bell, following, rounded }

test "a stray is more than twice the 99th percentile" {
  wool = List.filled(198, u32(20_000))
  expect Sample.new(wool + [40_000, 41_000]).binned_fibers == 199
  expect Sample.new(wool + [41_000, 41_000]).binned_fibers == 198
  expect Sample.new(wool + [41_000, 41_000, 41_000]).binned_fibers == 201
}

test "specks are under 10 microns, and under 5% of the wool" {
  wool = List.filled(190, u32(30_000))
  expect Sample.new(wool + List.filled(9, each(u32(5000), u32(9999)))).binned_fibers == 190
  expect Sample.new(wool + List.filled(9, u32(10_000))).binned_fibers == 199
  expect Sample.new(wool + List.filled(10, u32(5000))).binned_fibers == 200
}

test "a coat's own tail isn't taken for specks, however its widths were rounded" {
  coat = bell(1.0, each(14.0, 19.0, 25.0), each(2.0, 3.6, 6.0))
  step = u32(each(10, 1000, 2000, 2500, 3000, 4000, 5000))
  prepared = Sample.new(rounded(following(5000, [coat]), step))
  expect prepared.binned_fibers == prepared.wool.size
}

test "a very broad population's finest fibers aren't taken for specks" {
  curves = [bell(0.8, each(17.0, 22.0), 3.0), bell(0.2, 35.0, each(15.0, 40.0))]
  prepared = Sample.new(following(5000, curves))
  expect prepared.binned_fibers == prepared.wool.size
}
