// What the fleeces' file means. None of this runs: the parsers are proved to agree with it.
part proofs/written

import ./units { Nanometers }

// The lines that start at an offset from `start` up to `end`, without their line feeds.
pub spec fn lines_between(file: [u8], start: Int, end: Int) -> [List<u8>] {
  require 0 <= start, end <= file.size
  decreases max(end - start, 0)

  if start >= end { return [] }

  later = lines_between(file, start + 1, end)
  if starts_line(file, start) { [file[start..].cut('\n').0] + later } else { later }
}

pub spec fn starts_line(file: [u8], at: Int) -> Bool { at == 0 or file.get(at - 1) == '\n' }

// Wherever a file is cut, each line is in just one of the pieces.
pub proof fn cutting_keeps_lines(file: [u8], start: Int, cut: Int, end: Int) {
  require 0 <= start <= cut <= end <= file.size
  decreases cut - start
  claim lines_between(file, start, cut) + lines_between(file, cut, end)
    == lines_between(file, start, end)

  if start < cut { cutting_keeps_lines(file, start + 1, cut, end) }
}

// A whole file has the lines that a stream of the same bytes is split into.
pub proof fn whole_file_has_all_lines(file: [u8]) {
  require file.size > 0
  claim lines_between(file, 0, file.size) == (file.strip_suffix("\n") else file).parts('\n')

  lines_are_parts(file, 0, file.size - Int(file.last() == '\n'))
}

// Other programs start a new row at a carriage return, so no cell may come after one.
pub spec fn is_one_row(line: [u8]) -> Bool { not unpadded(line).has('\r') }

// A line is passed over if it's blank or a heading.
pub spec fn is_passed_over(line: [u8]) -> Bool {
  unpadded(line).is_empty()
    or (cells_from(line, 1) is not none
      and cell_on(line, 0).trim().equals_no_case_ascii("fleece")
      and cell_on(line, 1).trim().equals_no_case_ascii("kg"))
}

// Leaves out a byte-order mark, and any empty cells at the end.
pub spec fn unpadded(line: [u8]) -> [u8] {
  cells = line.strip_prefix("\u{feff}") else line
  last = cells.find_last_where(byte => byte != ',' and not byte.is_space()) else return []
  cells[..last + 1]
}

spec fn cells_from(line: [u8], column: Int) -> [u8]? {
  if column <= 0 { unpadded(line) } else { (try cells_from(line, column - 1)).cut(',').1 }
}

pub spec fn cell_on(line: [u8], column: Int) -> [u8] {
  (cells_from(line, column) else []).cut(',').0
}

pub spec fn widths_on(line: [u8]) -> [Nanometers] {
  opaque

  widths_in(cells_from(line, 2) else [])
}

pub spec fn with_fleeces(lines: [List<u8>]) -> [List<u8>] {
  lines.filter(line => not is_passed_over(line))
}

// The width in each of the cells, which have commas between them.
pub spec fn widths_in(cells: [u8]) -> [Nanometers] { cells.parts(',').map(cell => width_in(cell)) }

// A cell has a number of microns, and any part of a nanometer is rounded up. This is 0 for a cell
// that has to be refused.
pub spec fn width_in(cell: [u8]) -> Nanometers {
  opaque

  (whole, after_point) = cell.trim().cut('.')
  decimals = after_point else ['0']
  if not (are_digits(whole) and are_digits(decimals)) { return 0 }

  width = 1000 * value_of_digits(whole, 10)
    + 100 * digit_at(decimals, 0)
    + 10 * digit_at(decimals, 1)
    + digit_at(decimals, 2)
    + Int(any at in 3..decimals.size { decimals[at] != '0' })
  if width <= 4_294_967_295 { u32(width) } else { 0 }
}

pub spec fn are_digits(text: [u8]) -> Bool {
  text.size > 0 and every byte in text { '0' <= byte <= '9' }
}

pub spec fn digit_at(digits: [u8], at: Int) -> Int {
  if 0 <= at < digits.size { Int(digits[at]) - '0' } else { 0 }
}
