import ./made_up_fleeces { split_wool, wool }
import ./units { Weight }

test "a blend's figures are averaged by weight" {
  blend = of([0, 2], [split_wool(2, 90), wool(9, 40_000), split_wool(3, 70)])
  expect blend.rounded_mean() == 28.8 and blend.rounded_coarse_share() == 22
  expect blend.rounded_undercoat_share() == 78
}

test "a blend goes by its fleeces' printed figures, and rounds a half up" {
  expect of([0, 1], [wool(1, 20_000), wool(1, 20_005)]).rounded_mean() == 20.01
  expect of([0, 1], [wool(1.001, 20_000), wool(1, 20_014)]).rounded_mean() == 20
}

test "one fleece with no split leaves a blend without a share of undercoat" {
  fleeces = [split_wool(2, 90), wool(0.001, 20_000)]
  expect of(each([0, 1], [1, 0]), fleeces).rounded_undercoat_share() is none
}

test "the heaviest and widest fleeces don't overflow" {
  huge = wool(Weight.units(Int.max_value()), u32.max_value())
  expect of([0, 1], [huge, huge]).rounded_mean() == 4_294_967.3
}
