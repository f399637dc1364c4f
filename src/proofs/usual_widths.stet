// Why a window's words are its cells' widths: each one once, and in order.
part of usual_widths

spec fn Marks.describe(self, window: [u8]) -> Bool {
  every lane, byte in window {
    has_bit(@commas, lane) == (byte == ',')
      and has_bit(@dots, lane) == (byte == '.')
      and has_bit(@digits, lane) == ('0' <= byte <= '9')
  }
}

spec fn Marks.are_apart(self) -> Bool { @commas & (@dots | @digits) == 0 }

proof fn described_marks_are_apart(marks: Marks, window: [u8]) {
  require window.size == 64, marks.describe(window)
  claim marks.are_apart()
}

// Where the 1 to 3 digits that follow a lane end.
spec fn Marks.run_end(self, lane: Int) -> Int {
  if not has_bit(@digits, lane + 2) { return lane + 2 }
  if has_bit(@digits, lane + 3) { lane + 4 } else { lane + 3 }
}

// The window's own commas, from a lane on.
spec fn Marks.commas_from(self, lane: Int) -> u64 {
  if 0 <= lane < 64 { @commas & own_lanes & (u64.max_value() <<% lane) } else { 0 }
}

// The word that starts at each of the bits.
spec fn words_at(area: [u8], starts: u64) -> [u64] {
  require area.size == reach
  decreases starts

  if starts == 0 { return [] }
  [area.load_le64(masks.first_set_bit(starts))] + words_at(area, masks.clear_first_set_bit(starts))
}

spec fn decode_each(words: [u64]) -> [Nanometers] { words.map(word => decode(word)) }

spec fn digit_or_0(bytes: u32, at: Int) -> Int {
  if (byte_of(bytes, at) & 0x10) != 0 { byte_of(bytes, at) & 0x0f } else { 0 }
}

// Whether these three lanes frame a usual cell.
spec fn Marks.have_cell(self, comma: Int, point: Int, end: Int) -> Bool {
  0 <= comma < stride
    and comma + 2 <= point <= comma + 4
    and point + 2 <= end <= point + 4
    and has_bit(@commas, comma)
    and has_bit(@dots, point)
    and has_bit(@commas, end)
    and every lane in 0..64 {
      if comma < lane < end and lane != point { has_bit(@digits, lane) }
    }
}

// The induction takes one cell at a time, from `lane` to the window's end.
proof fn reads_window(cells: [u8], at: Int, marks: Marks, lane: Int) {
  require 1 <= at, at - 1 + reach <= cells.size, marks.describe(cells[at..at + 64])
  require 0 <= lane <= stride, marks.flaws_after(marks.commas_from(lane)) == 0
  decreases stride - lane

  spec points = marks.points_after(marks.commas_from(lane))
  spec words = words_at(cells[at - 1..at - 1 + reach], points >> 2)
  claim decode_each(words) + widths_after(cells, at + stride) == widths_after(cells, at + lane)
  claim words.size == points.count_ones() and min_cell_bytes * (words.size - 1) < stride - lane

  commas = marks.commas_from(lane)
  comma = min(masks.first_set_bit(commas), stride)
  no_earlier_comma(marks, lane, comma)
  prove every place in at + lane..at + comma { not has_bit(marks.commas, place - at) }
  written.skip_to(cells, at + lane, at + comma)
  if commas == 0 {
    prove points == 0
  } else {
    point = marks.run_end(comma)
    end = marks.run_end(point)
    described_marks_are_apart(marks, cells[at..at + 64])
    first_marked_cell(marks, lane, comma, point, end)
    one_bit_fewer(points)
    reads_cell(cells, at, marks, comma, point, end)
    reads_window(cells, at, marks, min(end, stride))
    rest = words_at(cells[at - 1..at - 1 + reach], masks.clear_first_set_bit(points) >> 2)
    prove words == [cells.load_le64(at + point - 3)] + rest
  }
}

proof fn no_earlier_comma(marks: Marks, from: Int, comma: Int) {
  require 0 <= from <= stride, comma == min(masks.first_set_bit(marks.commas_from(from)), stride)
  claim from <= comma
    and every lane in 0..64 { not (from <= lane < comma and has_bit(marks.commas, lane)) } by bits
}

// If there's no flaw, the first comma starts a usual cell, and the other points are later cells'.
proof fn first_marked_cell(marks: Marks, lane: Int, comma: Int, point: Int, end: Int) {
  spec commas = marks.commas_from(lane)
  spec points = marks.points_after(commas)
  spec later = marks.commas_from(min(end, stride))

  require marks.are_apart(), 0 <= lane <= stride, commas != 0, marks.flaws_after(commas) == 0
  require comma == masks.first_set_bit(commas),
    point == marks.run_end(comma),
    end == marks.run_end(point)

  claim marks.have_cell(comma, point, end) and point == masks.first_set_bit(points)
  claim marks.points_after(later) == masks.clear_first_set_bit(points)
    and marks.flaws_after(later) == 0

  lowest_bit_is_first(commas)
  lowest_bit_is_first(points)
  prove comma < stride and commas & ~(marks.commas & own_lanes) == 0 by bits
  cells_are_independent(marks, commas)
  lone_cell(marks, comma)
  next_commas(marks, lane, comma)
  prove every other in comma + 1..end { not has_bit(marks.commas, other) } by {
    lane_is_apart(marks, other)
  }

  same_commas(marks, comma + 1, min(end, stride))
}

proof fn lane_is_apart(marks: Marks, lane: Int) {
  require marks.are_apart(), has_bit(marks.digits, lane) or has_bit(marks.dots, lane)
  claim not has_bit(marks.commas, lane) by bits
}

proof fn next_commas(marks: Marks, lane: Int, comma: Int) {
  require 0 <= lane <= stride, comma == masks.first_set_bit(marks.commas_from(lane))
  claim masks.clear_first_set_bit(marks.commas_from(lane)) == marks.commas_from(comma + 1) by bits
}

proof fn same_commas(marks: Marks, from: Int, to: Int) {
  require 0 <= from <= to <= stride, every lane in from..to { not has_bit(marks.commas, lane) }
  decreases to - from
  claim marks.commas_from(from) == marks.commas_from(to)

  if from < to {
    prove has_bit(marks.commas, from)
      or marks.commas_from(from) == marks.commas_from(from + 1) by bits
    same_commas(marks, from + 1, to)
  }
}

spec fn lowest_bit(mask: u64) -> u64 { mask & ~(mask -% 1) }

proof fn lowest_bit_is_first(mask: u64) {
  claim every lane in 0..64 {
    has_bit(lowest_bit(mask), lane) == (masks.first_set_bit(mask) == lane)
  } by bits

  claim every lane in 0..64 {
    (lowest_bit(mask) == u64(1) <<% lane) == (masks.first_set_bit(mask) == lane)
  } by bits
}

// No carry runs from one cell into the next.
proof fn cells_are_independent(marks: Marks, commas: u64) {
  spec others = masks.clear_first_set_bit(commas)

  require marks.are_apart(),
    commas & ~(marks.commas & own_lanes) == 0,
    marks.flaws_after(commas) == 0

  claim marks.flaws_after(lowest_bit(commas)) == 0 by bits
  claim marks.flaws_after(others) == 0 by bits
  claim marks.points_after(lowest_bit(commas)) == lowest_bit(marks.points_after(commas)) by bits
  claim marks.points_after(others) == masks.clear_first_set_bit(marks.points_after(commas)) by bits
}

proof fn lone_cell(marks: Marks, comma: Int) {
  spec point = marks.run_end(comma)

  require 0 <= comma < stride,
    has_bit(marks.commas, comma),
    marks.flaws_after(u64(1) <<% comma) == 0

  claim has_bit(marks.points_after(u64(1) <<% comma), point)
  claim marks.have_cell(comma, point, marks.run_end(point)) by bits

  points = marks.points_after(u64(1) <<% comma)
  prove has_bit(marks.digits, comma + 1) and not has_bit(marks.digits, point) by bits
  prove every size in 2..5 { point != comma + size or has_bit(points, comma + size) } by bits
}

proof fn one_bit_fewer(points: u64) {
  require 2 <= masks.first_set_bit(points) < 64
  claim masks.first_set_bit(points >> 2) == masks.first_set_bit(points) - 2 by bits
  claim masks.clear_first_set_bit(points >> 2) == masks.clear_first_set_bit(points) >> 2 by bits
  claim points.count_ones() == masks.clear_first_set_bit(points).count_ones() + 1
}

proof fn reads_cell(cells: [u8], at: Int, marks: Marks, comma: Int, point: Int, end: Int) {
  require 1 <= at, at - 1 + reach <= cells.size, marks.describe(cells[at..at + 64])
  require marks.have_cell(comma, point, end)
  claim widths_after(cells, at + comma)
    == [decode(cells.load_le64(at + point - 3))] + widths_after(cells, at + min(end, stride))

  prove every place in at + comma + 1..at + end {
    place == at + point or '0' <= cells[place] <= '9'
  }

  written.first_cell(cells, at + comma, at + comma)
  written.first_cell(cells, at + comma + 1, at + end)
  written.skip_to(cells, at + comma + 1, at + min(end, stride))

  from = at + point - 3
  written.loaded_bytes(cells, from)
  written.short_cell(cells, from, comma + 4 - point, 3, end + 3 - point)
  decodes_short(cells.load_le64(from), comma + 4 - point, end + 3 - point)
}

proof fn decodes_short(word: u64, start: Int, end: Int) {
  require 5 <= end <= 7, written.is_short(word, start, 3, end)
  require start == 0 or byte_of(word, start - 1) == ',', byte_of(word, end) == ','
  claim decode(word) == written.short_width(word, start, 3, end)

  (before, after) = (u32.wrap(word), u32(word >> 32))
  whole = if is_digit(before, 1) { before } else { before & 0xff_0000 }
  decimals = if is_digit(after, 1) { after } else { after & 0xff }
  prove every at in 0..3 {
    digit_or_0(whole, at) == written.digit_within(word, start, end, at)
      and digit_or_0(decimals, at) == written.digit_within(word, start, end, 4 + at)
  } by bits
}
