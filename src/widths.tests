fn plain_parse(cells: [u8]) -> List<Nanometers> {
  var widths = List<Nanometers>()
  for cell in cells.split(',') {
    widths.push(parse_cell(cell) else fail BadWidth { position: widths.size + 1 })
  }

  widths
}

fn expect_same_as_plain(cells: [u8]) {
  plain = plain_parse(cells) catch expected {
    _ = parse(cells) catch found {
      expect found == expected
      return
    }

    panic("a bad width was accepted")
  }

  expect parse(cells) == plain
}

// A line's last bytes never reach the vector code, so these push a cell away from the end.
const filler = ",21.5".repeat(16)

test "widths may have any number of decimals, and spaces around them" {
  expect parse("21,21.5, 0021.25 ,0.001,1234.567,30.00000")
    == [21_000, 21_500, 21_250, 1, 1_234_567, 30_000]
}

test "a width that's barely over a limit stays over it" {
  expect parse("29.9999999999999999999999,30.0000000000000000000001") == [30_000, 30_001]
}

test "a width has to fit its type" {
  expect parse("4294967.295") == [u32.max_value()]
  expect parse(each("4294967.2951", "99999999999999999999")) fails BadWidth { position: 1 }
}

test "anything but a number above 0 is refused" {
  cell = each("", " ", "0", "0.0", "-1", "+1", ".", ".5", "5.", "1.2.3", "1e3", "nan", "2 1", "2µ")
  expect parse("20,{cell}{filler}") fails BadWidth { position: 2 }
  expect parse("20,{cell},21") fails BadWidth { position: 2 }
}

test "the usual shapes don't need the slow path" {
  cell: Str = each("7", "21", "1234", "9.5", "21.50", "101.25", "101.255", "1234.56")
  expect parse_short_cell("{cell}{filler}".bytes.load_le64(0), cell.size) == plain_parse(cell)[0]
}

test "every short string of digits and points is read as the plain version does" {
  size = each(0..=9)
  for points in 0..(1 << size) {
    cell = List.filled_by(size, at => if ((points >> at) & 1) == 1 { '.' } else { "098765432"[at] })
    expect_same_as_plain(concat([cell, filler]))
  }
}

test "any byte, anywhere in a cell, is read as the plain version does" {
  original: Str = each("21", "9999", "21.5", "999.999")
  for at in 0..original.size {
    for byte in 0..256 {
      var cells = concat([original, filler])
      cells[at] = u8(byte)
      expect_same_as_plain(cells)
    }
  }
}

test "long lines are read as the plain version does" (numbers: List<(u16, u16?)>, junk: List<u8>) {
  var cells = ""
  for (whole, decimals) in numbers {
    cells.add("{Int(whole) + 1}{decimals.map(digits => ".{digits}") else ""},")
  }

  expect_same_as_plain("{cells.repeat(3)}1")
  expect_same_as_plain(concat([cells, junk, filler]))
}
