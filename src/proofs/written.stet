// The same file as the readers see it: by the separators' positions, and eight bytes at a time.
part of written

// The widths that follow the commas from `at` on.
pub spec fn widths_after(cells: [u8], at: Int) -> [Nanometers] {
  opaque

  require 0 <= at <= cells.size

  widths_in(cells[at..])[1..]
}

// Takes the cell from `start` to `end` off the front.
pub proof fn first_cell(cells: [u8], start: Int, end: Int) {
  require 0 <= start <= end <= cells.size, end == cells.size or cells[end] == ','
  require every at in start..end { cells[at] != ',' }
  claim widths_in(cells[start..]) == [width_in(cells[start..end])] + widths_after(cells, start)
  claim if end == cells.size {
    widths_after(cells, start).is_empty()
  } else {
    widths_after(cells, start) == widths_in(cells[end + 1..])
  }
}

pub proof fn skip_to(cells: [u8], from: Int, to: Int) {
  require 0 <= from <= to <= cells.size, every at in from..to { cells[at] != ',' }
  claim widths_after(cells, from) == widths_after(cells, to)
}

pub spec fn byte_of(word: u64, at: Int) -> u8 {
  if 0 <= at < 8 { u8.wrap(word >> (8 * at)) } else { 0 }
}

pub proof fn loaded_bytes(text: [u8], from: Int) {
  require 0 <= from, from + 8 <= text.size
  claim every at in 0..8 { byte_of(text.load_le64(from), at) == text[from + at] }
}

// Whether a word's bytes from `start` to `end` are 1 to 4 digits, and perhaps a point and 1 to 3
// more. If there's no point, `point` is `end`.
pub spec fn is_short(word: u64, start: Int, point: Int, end: Int) -> Bool {
  0 <= start < point <= start + 4
    and end <= 8
    and (end == point or (point + 2 <= end <= point + 4 and byte_of(word, point) == '.'))
    and every at in 0..8 {
      if start <= at < end and at != point { '0' <= byte_of(word, at) <= '9' }
    }
}

pub spec fn short_width(word: u64, start: Int, point: Int, end: Int) -> Int {
  1_000_000 * digit_within(word, start, end, point - 4)
    + 100_000 * digit_within(word, start, end, point - 3)
    + 10_000 * digit_within(word, start, end, point - 2)
    + 1000 * digit_within(word, start, end, point - 1)
    + 100 * digit_within(word, start, end, point + 1)
    + 10 * digit_within(word, start, end, point + 2)
    + digit_within(word, start, end, point + 3)
}

pub spec fn digit_within(word: u64, start: Int, end: Int, at: Int) -> Int {
  if start <= at < end { byte_of(word, at) & 0x0f } else { 0 }
}

pub proof fn short_cell(text: [u8], from: Int, start: Int, point: Int, end: Int) {
  require 0 <= from, from + 8 <= text.size, is_short(text.load_le64(from), start, point, end)
  claim width_in(text[from + start..from + end])
    == short_width(text.load_le64(from), start, point, end)

  word = text.load_le64(from)
  cell = text[from + start..from + end]
  prove every at, byte in cell { byte == byte_of(word, start + at) }

  by_places(cell, point - start)
}

proof fn by_places(cell: [u8], point: Int) {
  require 1 <= point <= 4,
    cell.size == point or (point + 2 <= cell.size <= point + 4 and cell[point] == '.')
  require every at, byte in cell { at == point or '0' <= byte <= '9' }
  claim width_in(cell)
    == 1_000_000 * digit_at(cell, point - 4)
      + 100_000 * digit_at(cell, point - 3)
      + 10_000 * digit_at(cell, point - 2)
      + 1000 * digit_at(cell, point - 1)
      + 100 * digit_at(cell, point + 1)
      + 10 * digit_at(cell, point + 2)
      + digit_at(cell, point + 3)

  few_digits(cell[..point])
}

pub proof fn few_digits(digits: [u8]) {
  require are_digits(digits), digits.size <= 4
  claim value_of_digits(digits, 10)
    == 1000 * digit_at(digits, digits.size - 4)
      + 100 * digit_at(digits, digits.size - 3)
      + 10 * digit_at(digits, digits.size - 2)
      + digit_at(digits, digits.size - 1)

  if digits.size > 1 { few_digits(digits[..digits.size - 1]) }
}

pub proof fn no_lines_between(file: [u8], start: Int, end: Int) {
  require 0 < start, end <= file.size, every at in start - 1..end - 1 { file[at] != '\n' }
  decreases max(end - start, 0)
  claim lines_between(file, start, end).is_empty()

  if start < end { no_lines_between(file, start + 1, end) }
}

// Just one line starts before `end`, if that's no later than the next line's start.
pub proof fn one_line_between(file: [u8], start: Int, end: Int) {
  require 0 <= start < end <= file.size, starts_line(file, start)
  require end <= start + file[start..].find_or_end('\n') + 1
  claim lines_between(file, start, end) == [file[start..].cut('\n').0]

  no_lines_between(file, start + 1, end)
}

// `end` is where the last line ends.
proof fn lines_are_parts(file: [u8], start: Int, end: Int) {
  require 0 <= start < file.size,
    starts_line(file, start),
    end == file.size - Int(file.last() == '\n')
  decreases file.size - start
  claim lines_between(file, start, file.size) == file[start..end].parts('\n')

  size = file[start..].find_or_end('\n')
  next = min(start + size + 1, file.size)
  one_line_between(file, start, next)
  cutting_keeps_lines(file, start, next, file.size)
  if next < file.size { lines_are_parts(file, next, end) }
}
