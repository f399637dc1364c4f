test "widths may have any number of decimals, and spaces around them" {
  expect parse("21,21.5, 0021.25 ,0.001,1234.567,30.00000")
    == [21_000, 21_500, 21_250, 1, 1_234_567, 30_000]
}

test "a width that's barely over a limit stays over it" {
  expect parse("29.9999999999999999999999,30.0000000000000000000001") == [30_000, 30_001]
}

test "a width has to fit its type" {
  expect parse("4294967.295") == [u32.max_value()]
  expect parse(each("4294967.2951", "99999999999999999999")) fails BadWidth { position: 1 }
}

test "anything but a number above 0 is refused" {
  cell = each("", " ", "0", "0.0", "-1", "+1", ".", ".5", "5.", "1.2.3", "1e3", "nan", "2 1", "2µ")
  expect parse("20,{cell},21") fails BadWidth { position: 2 }
}
