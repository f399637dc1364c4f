import random

fn plain_parse(cells: [u8]) -> List<Nanometers> {
  var widths = List<Nanometers>()
  for cell in cells.split(',') {
    widths.push(parse_cell(cell) else fail BadWidth { position: widths.size + 1 })
  }

  widths
}

fn expect_same_as_plain(cells: [u8]) {
  plain = plain_parse(cells) catch expected {
    _ = parse(cells) catch found {
      expect found == expected
      return
    }

    panic("a bad width was accepted")
  }

  expect parse(cells) == plain
}

// A line's last bytes never reach the vector code, so these push a cell away from the end.
const filler = ",21.5".repeat(16)

test "widths may have any number of decimals, and spaces around them" {
  expect parse("21,21.5, 0021.25 ,0.001,1234.567,30.00000")
    == [21_000, 21_500, 21_250, 1, 1_234_567, 30_000]
}

test "a width that's barely over a limit stays over it" {
  expect parse("29.9999999999999999999999,30.0000000000000000000001") == [30_000, 30_001]
}

test "a width has to fit its type" {
  expect parse("4294967.295") == [u32.max_value()]
  expect parse(each("4294967.2951", "99999999999999999999")) fails BadWidth { position: 1 }
}

test "anything but a number above 0 is refused" {
  cell = each("", " ", "0", "0.0", "-1", "+1", ".", ".5", "5.", "1.2.3", "1e3", "nan", "2 1", "2µ")
  expect parse("20,{cell}{filler}") fails BadWidth { position: 2 }
  expect parse("20,{cell},21") fails BadWidth { position: 2 }
}

test "the usual shapes don't need the slow path" {
  cell: Str = each("7", "21", "1234", "9.5", "21.50", "101.25", "101.255", "1234.56")
  expect parse_short_cell("{cell}{filler}".bytes[..8], cell.size) == plain_parse(cell)[0]
}

test "every short string of digits and points is read as the plain version does" {
  size = each(0..=9)
  before: Str = each("", "20,")
  for points in 0..(1 << size) {
    cell = List.filled_by(size, at => if ((points >> at) & 1) == 1 { '.' } else { "098765432"[at] })
    expect_same_as_plain(concat([before, cell, filler]))
  }
}

test "any byte, anywhere in a cell, is read as the plain version does" {
  original: Str = each("21", "9999", "21.5", "999.999")
  before: Str = each("", "20,")
  for at in 0..original.size {
    for byte in 0..256 {
      var cells = concat([before, original, filler])
      cells[before.size + at] = u8(byte)
      expect_same_as_plain(cells)
    }
  }
}

test "long lines are read as the plain version does" (numbers: List<(u16, u16?)>, junk: List<u8>) {
  var cells = ""
  for (whole, decimals) in numbers {
    cells.add("{Int(whole) + 1}{decimals.map(digits => ".{digits}") else ""},")
  }

  expect_same_as_plain("{cells.repeat(3)}1")
  expect_same_as_plain(concat([cells, junk, filler]))
}

test "usual widths don't need the general code" {
  var widths = List<Nanometers>()
  expect usual_widths.append(edit widths, "1" + ",1.5,21.50,101.255".repeat(8)) == 113
  expect widths[..3] == [1500, 21_500, 101_255]
}

test "a cell is read the same at every place in a window" {
  cell: Str = each("1.5", "999.999", "1000.5", "1.0005", "21", "", "0.0", "1.", "1.2.3", " 1.5")
  for spaces in 0..70 {
    expect_same_as_plain("{" ".repeat(spaces)}1,{cell}{",1.5".repeat(40)}")
  }
}

fn random_digits(edit rng: random.Rng) -> Text {
  size = 1 + rng.below(3)
  rng.below(10.pow(size)).zero_pad(size)
}

test "usual widths are read as the plain version does, even if one is damaged" (seed: u32) {
  var rng = random.new(seed), cells = copy "21.5".bytes
  for _ in 0..rng.below(80) {
    cells.extend(",{random_digits(edit rng)}.{random_digits(edit rng)}")
  }

  expect_same_as_plain(cells)
  cells[rng.below(cells.size)] = ",.07 /:"[rng.below(7)]
  expect_same_as_plain(cells)
}

test "a zero is refused far along a line" {
  before = each(1020, 2100)
  expect_same_as_plain("{"21.5,".repeat(before)}0.00{filler.repeat(20)}")
}
