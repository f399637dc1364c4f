import random
import ./fleece { Fleece }
import ./made_up_fleeces { graded }
import ./names { Names }
import ./plain_report
import ./units { Weight }

const odd_names: [Str] = ["a", "Móra", "羊毛", "e\u{301}", "❤\u{fe0f}", "a long name for a sheep"]

const unblended_yarns: [Yarn] = [
  Yarn { name: "léttlopi", min_kg: 2, max_kg: 3, max_lots: 2, min_undercoat: 50 },
  Yarn { name: "lace", min_kg: 5, max_kg: 1000, max_mean: 29 },
  Yarn { name: "rug", min_kg: 1, max_kg: 50_000, max_lots: 3, min_mean: 20, max_coarse: 90 },
]

const blended_yarns: [Yarn] = [
  Yarn { name: "lopi", min_kg: 1, max_kg: 900, blend_min_undercoat: 40, blend_max_undercoat: 80 },
  Yarn {
    name: "soft",
    min_kg: 2,
    max_kg: 90,
    max_lots: 9,
    blend_max_mean: 29,
    blend_max_coarse: 50,
  },
  Yarn { name: "lace", min_kg: 5, max_kg: 1000, max_mean: 29 },
  Yarn { name: "rug", min_kg: 1, max_kg: 50_000, max_lots: 3, blend_min_mean: 35 },
]

fn random_fleece(edit rng: random.Rng) -> Fleece {
  width = u32(1 + rng.below([40_000, 1_000_000_000][rng.below(2)]))
  most = if rng.chance(0.2) { 300 } else { 3 }
  widths = List.filled(1 + rng.below(most), width) + List.filled(rng.below(most), 3 * width)
  weight = Weight.units(1 + rng.below(10.pow(rng.below(9))))
  graded(weight, widths)
}

fn expect_same_as_plain(seed: Int, count: Size, yarns: [Yarn]) {
  var rng = random.new(seed), printed = List<u8>()
  fleeces = List.filled_by(count, _ => random_fleece(edit rng))
  var names = Names.new()
  for _ in fleeces { names.push(odd_names[rng.below(odd_names.size)]) }
  plan = lots.sort_into_lots(fleeces, yarns)
  grades(Clip { fleeces, names }, 30, bytes => printed.extend(bytes))
  proposal(plan, Clip { fleeces, names }, yarns, bytes => printed.extend(bytes))
  expect printed.utf8_lossy()
    == plain_report.grades(fleeces, names, 30) + plain_report.proposal(plan, fleeces, names, yarns)
}

test "the report is the plain version's" (seed: u32) {
  expect_same_as_plain(seed, seed % 12, unblended_yarns)
  expect_same_as_plain(seed, seed % 12, blended_yarns)
}

test "columns line up across the parts of a long report" {
  expect_same_as_plain(1, 600, each(unblended_yarns, blended_yarns))
}
