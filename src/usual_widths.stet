// Reads the usual kind of width with vectors. A usual width is above 0, with 1 to 3 digits on each
// side of its point. Anything else is left to src/widths.stet.
part proofs/usual_widths

import masks
import ./units { Nanometers }
import ./written { byte_of, widths_after }

// A window of 64 bytes reads the cells that follow a comma in its first `stride`. A usual cell then
// ends inside it, and no window has to wait to hear where the one before it stopped.
const stride = 56

// The shortest usual cell takes this many bytes with its comma.
const min_cell_bytes = 4
const max_window_cells = stride / min_cell_bytes

// A window's words are loaded from this many bytes, which start one before it.
const reach = 72

// Windows are read until there are this many words, and then the words are decoded together.
const enough_words = 1024
const max_words = enough_words + max_window_cells

// Appends the widths after the first comma, until it nears an unusual cell or the end. Returns the
// position that it reached. The next width to read follows the first comma from there on.
pub simd fn append(edit widths: List<Nanometers>, cells: [u8]) -> Size {
  require cells.size > 0, cells[0] != ','
  claim result <= cells.size and widths.has(0) == (old widths).has(0)
  claim widths + widths_after(cells, result) == old widths + widths_after(cells, 1)

  widths.reserve_exact(cells.size / min_cell_bytes)
  var words = [u64(0); max_words], decoded = [Nanometers(0); max_words], at: Size = 1
  loop {
    // The widths that have been read and those that are left always make up the whole line.
    invariant widths + widths_after(cells, at) == old widths + widths_after(cells, 1)

    start = at
    var count: Size = 0
    while count < enough_words and at - 1 + reach <= cells.size {
      invariant decode_each(words[..count]) + widths_after(cells, at) == widths_after(cells, start)

      area = cells[at - 1..at - 1 + reach]
      marks = mark(area[1..65])
      points = marks.find_points() else break
      proof reads_window(cells, at, marks, 0)
      spec loaded = words[..count] + words_at(area, points >> 2)
      load_words(area, points, edit words[count..count + max_window_cells])
      count += points.count_ones()
      prove words[..count] == loaded
      at += stride
    }

    if not decode_all(words[..count], edit decoded[..count]) { return start }
    widths.extend(decoded[..count])
    if count < enough_words { return at }
  }
}

// Each of these has a bit for each byte of a window.
data Marks { commas: u64, dots: u64, digits: u64 }

const own_lanes: u64 = (1 << stride) - 1

inline fn mark(window: [u8]) -> Marks {
  require window.size == 64
  claim result.describe(window)

  Marks {
    commas: masks.bitmask_x64(lane => window[lane] == ','),
    dots: masks.bitmask_x64(lane => window[lane] == '.'),
    digits: masks.bitmask_x64(lane => window[lane] -% '0' < 10),
  }
}

// Returns a bit for the point of each of the window's cells, if they all have the usual shape.
inline fn Marks.find_points(self) -> u64? {
  if @flaws_after(@commas & own_lanes) == 0 { @points_after(@commas & own_lanes) } else { none }
}

// Adding a bit at the start of a run of digits sets the bit after the run.
inline fn Marks.skip_digits(self, starts: u64) -> u64 { (@digits +% starts) & ~@digits }

inline fn Marks.points_after(self, commas: u64) -> u64 { @skip_digits(commas <<% 1) }

inline fn Marks.flaws_after(self, commas: u64) -> u64 {
  points = @points_after(commas)
  (starts, first_decimals) = (commas <<% 1, points <<% 1)
  ends = @skip_digits(first_decimals)

  two_digits = @digits & (@digits >> 1)
  four_digits = two_digits & (two_digits >> 2)
  ((starts | first_decimals) & ~@digits) | (points & ~@dots) | (ends & ~@commas) | four_digits
}

// Loads a word from 3 bytes before each point. It's quicker to load some spare ones too than to
// stop at the last. Only widths below 10 microns make cells short enough to need the last two.
inline fn load_words(area: [u8], points: u64, edit words: [u64]) {
  require area.size == reach, words.size == max_window_cells
  proved require words_at(area, points >> 2).size <= max_window_cells
  claim words_at(area, points >> 2).is_prefix_of(words)

  spec all = words_at(area, points >> 2)
  var left = points >> 2
  for cell in 0..max_window_cells {
    invariant words_at(area, left) == all[min(cell, all.size)..]
    invariant every done in 0..min(cell, all.size) { words[done] == all[done] }

    if cell == max_window_cells - 2 and left == 0 { break }
    words[cell] = area.load_le64(masks.first_set_bit(left))
    left = masks.clear_first_set_bit(left)
  }
}

// Returns false if any width is 0.
inline fn decode_all(words: [u64], edit widths: [Nanometers]) -> Bool {
  require words.size == widths.size
  claim widths == decode_each(words) and result == not widths.has(0)

  var least = u32.max_value()
  for at, word in words {
    invariant every done in 0..at { widths[done] == decode(words[done]) }
    invariant (least == 0) == widths[..at].has(0)

    widths[at] = decode(word)
    least = min(least, widths[at])
  }

  least > 0
}

// The word's fourth byte is the point, and its neighbors are digits. A comma may come beyond
// either, and then whatever is beyond that belongs to another cell.
inline fn decode(word: u64) -> Nanometers {
  (before, after) = (u32.wrap(word), u32(word >> 32))
  whole = to_number(if is_digit(before, 1) { before } else { before & 0xff_0000 })
  1000 * whole + to_number(if is_digit(after, 1) { after } else { after & 0xff })
}

// A digit has the bit 0x10, and a comma doesn't.
inline fn is_digit(bytes: u32, at: Int) -> Bool { (bytes & (0x10 << (8 * at))) != 0 }

// Reads the low three bytes as digits, and takes a comma for a 0.
inline fn to_number(bytes: u32) -> u32 {
  claim result
    == 100 * digit_or_0(bytes, 0) + 10 * digit_or_0(bytes, 1) + digit_or_0(bytes, 2) by bits

  flags = bytes & 0x10_1010
  digits = bytes & (flags -% (flags >> 4))
  (((digits & 0x0f_000f) *% ((100 << 16) + 1)) >> 16) + 10 * ((digits >> 8) & 0x0f)
}
