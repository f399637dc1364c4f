import ./made_up_fleeces { graded, split_wool, wool }

const any_wool = Yarn { name: "lopi", min_kg: 1, max_kg: 2 }

test "the mean is compared exactly, and not as it's printed" {
  exactly_25 = Yarn { ..any_wool, min_mean: 25, max_mean: 25 }
  expect exactly_25.allows_figures(graded(1, [20_000, 30_000]))
  expect not exactly_25.allows_figures(graded(1, [20_000, each(29_999, 30_001)]))
}

test "the coarse share is compared exactly, and not as it's printed" {
  expect Yarn { ..any_wool, max_coarse: 50 }.allows_figures(graded(1, [20_000, 40_000]))
  expect not Yarn { ..any_wool, max_coarse: 33.33 }.allows_figures(graded(1, [
    20_000, 20_000, 40_000,
  ]))
}

test "a limit on the undercoat includes its ends, and takes a split" {
  split = graded(1, List.filled(300, u32(20_000)) + List.filled(100, u32(60_000)))
  expect Yarn { ..any_wool, min_undercoat: 75, max_undercoat: 75 }.allows_figures(split)
  expect not Yarn { ..any_wool, min_undercoat: 75.01 }.allows_figures(split)
  expect not Yarn { ..any_wool, max_undercoat: 74.99 }.allows_figures(split)

  unsplit = graded(1, [20_000])
  expect any_wool.allows_figures(unsplit)
  expect not Yarn { ..any_wool, min_undercoat: 0 }.allows_figures(unsplit)
  expect not Yarn { ..any_wool, max_undercoat: 100 }.allows_figures(unsplit)
}

test "a blend is compared unrounded, and its limits include their ends" {
  exactly_25 = Yarn { ..any_wool, max_kg: 9, blend_min_mean: 25, blend_max_mean: 25 }
  expect exactly_25.allows_lot(blend.of([0, 1], [wool(3, 24_000), wool(1, 28_000)]))
  expect not exactly_25.allows_lot(
    blend.of([0, 1], [wool(each(2.999, 3.001), 24_000), wool(1, 28_000)])
  )

  quarter = Yarn { ..any_wool, max_kg: 9, blend_max_coarse: 25 }
  expect quarter.allows_lot(blend.of([0, 1], [wool(3, 20_000), wool(1, 40_000)]))
  expect not quarter.allows_lot(blend.of([0, 1], [wool(2.999, 20_000), wool(1, 40_000)]))
}

test "a fleece meets blend limits alone by its printed figures" {
  exactly_26 = Yarn { ..any_wool, blend_min_mean: 26, blend_max_mean: 26 }
  expect exactly_26.allows_alone(wool(1, each(25_995, 26_004)))
  expect not exactly_26.allows_alone(wool(1, each(25_994, 26_005)))
}

test "a blend limit on the undercoat includes its ends, and takes a split" {
  split = split_wool(1, 75)
  expect Yarn { ..any_wool, blend_min_undercoat: 75, blend_max_undercoat: 75 }.allows_alone(split)
  expect not Yarn { ..any_wool, blend_min_undercoat: 75.01 }.allows_alone(split)
  expect not Yarn { ..any_wool, blend_max_undercoat: 74.99 }.allows_alone(split)
  expect not Yarn { ..any_wool, blend_min_undercoat: 0 }.allows_alone(wool(1, 20_000))
  expect not Yarn { ..any_wool, blend_max_undercoat: 100 }.allows_alone(wool(1, 20_000))
}

test "a yarn is blended if it sets any blend limit" {
  column = each("min_mean", "max_mean", "max_coarse", "min_undercoat", "max_undercoat")
  yarns = parse("yarn,min_kg,max_kg,{column},blend_{column}\na,1,2,,0\nb,1,2,0,")
  expect yarns.map(yarn => yarn.is_blended()) == [true, false]
}

test "columns come in any order, and a blank or missing one sets no limit" {
  expect parse("\u{feff}max_kg, yarn,min_kg,max_mean\r\n2, lopi,1,\r\n,,,\r\n9,\"a, b\",9,24.5\r\n")
    == [any_wool, Yarn { name: "a, b", min_kg: 9, max_kg: 9, max_mean: 24.5 }]
}

fn complaint(file: [u8]) -> Text {
  _ = parse(file) catch bad { return bad.message }
  "accepted"
}

test "a wrong heading is refused" {
  expect complaint("") == "the column \"yarn\" is missing"
  expect complaint("yarn,min_kg\n") == "the column \"max_kg\" is missing"
  expect complaint("yarn,min_kg,max_kg,max_corse\n").starts_with("the column \"max_corse\" isn't")
  expect complaint([0xff]) == "the file isn't UTF-8"
}

test "a heading with a line break in its cell doesn't lose its limit" {
  expect complaint("yarn,min_kg,max_kg,\"max_mean\n\"\nlace,1,5,22\n")
    .starts_with("the column \"max_mean\n\" isn't one of")
}

const paddings = [
  "",
  " ",
  "\t",
  "\n",
  "\r\n",
  "\u{b}",
  "\u{c}",
  "\u{a0}",
  "\u{200b}",
  "\u{feff}",
  "s",
]

test "however a heading is padded, the file is refused or keeps every limit" {
  var headings = csv.column_names<Yarn>().map(name => "{name}")
  (column, padding) = (each(0..headings.size), paddings[each(0..paddings.size)])
  row = "lopi,1,2,3,24,36,35,68,90,26,30,25,75,85"
  plain = parse("{headings.join(",")}\n{row}")
  headings[column] = each("\"{padding}{headings[column]}\"", "\"{headings[column]}{padding}\"")
  found = parse("{headings.join(",")}\n{row}") catch _ {
    expect padding is not "" | " " | "\t"
    return
  }

  expect found == plain
}

const mistakes = [
  ("a,2,1,,,,", "min_kg is above max_kg, on line 2"),
  ("a,1,2,30,20,,", "min_mean is above max_mean, on line 2"),
  ("a,1,2,,,80,70", "min_undercoat is above max_undercoat, on line 2"),
  ("a,1,2,,,,\nA,1,2,,,,", "an earlier yarn has the same name, on line 3"),
  ("a,1,2,,,,\na\u{200b},1,2,,,,", "an earlier yarn has the same name, on line 3"),
  ("a,0,2,,,,", "min_kg: must be above 0, on line 2"),
  ("a,1,2,,,101,", "min_undercoat: must be from 0 to 100, on line 2"),
  ("a,1,2,,24.005,,", "max_mean: must be a number with at most 2 decimal places, on line 2"),
  (",1,2,,,,", "yarn: can't be blank or have control characters, on line 2"),
  ("a\u{1b}[2J,1,2,,,,", "yarn: can't be blank or have control characters, on line 2"),
  ("a,1,2", "a row has a different number of cells than the header, on line 2"),
]

test "a wrong row is refused" {
  (row, message) = mistakes[each(0..mistakes.size)]
  expect complaint("yarn,min_kg,max_kg,min_mean,max_mean,min_undercoat,max_undercoat\n{row}")
    == message
}

test "a blend limit is refused like its namesake" {
  (row, message) = mistakes[each(0..mistakes.size)]
  heading =
    "yarn,min_kg,max_kg,blend_min_mean,blend_max_mean,blend_min_undercoat,blend_max_undercoat"
  var renamed = "{message}"
  for column in heading.split(',') {
    if column.strip_prefix("blend_") is some(namesake) {
      renamed = renamed.replace(namesake, column)
    }
  }

  expect complaint("{heading}\n{row}") == renamed
}
