// Reads fiber widths, which are written in microns with commas between them.
import masks
import ./units { Nanometers, nanometers_per_micron }
import ./usual_widths
import ./written { byte_of, width_in, widths_in }

// `position` counts the widths from 1.
pub data BadWidth { position: Int }

pub fn parse(cells: [u8]) -> List<Nanometers> {
  // Each cell gives its own width, or else the first one that has none is refused.
  claim if succeeds { result == widths_in(cells) and not result.has(0) }
  claim if fails BadWidth(bad) { widths_in(cells).find(0) == bad.position - 1 }

  proof written.first_cell(cells, 0, cells.find_or_end(','))
  first = parse_cell(cells.cut(',').0) else fail BadWidth { position: 1 }
  var widths: List<Nanometers> = [first]
  reached = usual_widths.append(edit widths, cells)
  proof written.skip_to(cells, 0, 1)
  proof written.first_cell(cells, reached, reached + cells[reached..].find_or_end(','))
  if cells[reached..].cut(',').1 is some(rest) { append_any(edit widths, rest) }
  widths
}

// Finds the commas 64 bytes at a time, so that no cell has to wait for the one before it.
simd fn append_any(edit widths: List<Nanometers>, cells: [u8]) {
  claim if succeeds {
    widths == old widths + widths_in(cells) and not widths_in(cells).has(0)
  }

  claim if fails BadWidth(bad) {
    widths_in(cells).find(0) == bad.position - 1 - old widths.size
  }

  spec all = widths + widths_in(cells)
  var start: Size = 0, block: Size = 0

  // The extra 8 bytes let a whole word be loaded from any cell that ends in the block.
  while block + 64 + 8 <= cells.size {
    invariant start <= block <= cells.size and every at in start..block { cells[at] != ',' }
    invariant widths + widths_in(cells[start..]) == all
    invariant widths.size >= old widths.size and not widths[old widths.size..].has(0)

    var commas = masks.bitmask_x64(lane => cells[block + lane] == ',')
    while commas != 0 {
      invariant start <= block + 64 and every at in start..block { cells[at] != ',' }
      invariant every lane in 0..64 {
        has_bit(commas, lane) == (block + lane >= start and cells[block + lane] == ',')
      }

      invariant widths + widths_in(cells[start..]) == all
      invariant widths.size >= old widths.size and not widths[old widths.size..].has(0)

      end = block + masks.first_set_bit(commas)
      prove every at in start..end { at < block or not has_bit(commas, at - block) }
      proof written.first_cell(cells, start, end)
      width =
        parse_short_cell(cells[start..start + 8], end - start) else parse_cell(cells[start..end])
      widths.push(width else fail BadWidth { position: widths.size + 1 })
      start = end + 1
      commas = masks.clear_first_set_bit(commas)
    }

    block += 64
  }

  for cell in cells[start..].split(',') {
    invariant widths + _rest.remaining().map(left => width_in(left)) == all
    invariant widths.size >= old widths.size and not widths[old widths.size..].has(0)

    widths.push(parse_cell(cell) else fail BadWidth { position: widths.size + 1 })
  }
}

const each_byte: u64 = 0x0101_0101_0101_0101

// Reads the first `size` of eight bytes all at once, if they have the usual shape: up to 7 bytes,
// with 1 to 4 digits and perhaps a point and 1 to 3 more. Anything else is left to `parse_cell`.
inline fn parse_short_cell(bytes: [u8], size: Int) -> Nanometers? {
  require bytes.size == 8
  claim if result is some(width) {
    1 <= size <= 7 and width == width_in(bytes[..size]) and width > 0
  }

  if not 1 <= size <= 7 { return none }

  word = bytes.load_le64(0)

  // Each digit becomes its value. If a byte is over 9, it or its sum with 0x76 has the top bit set.
  digits = (word ^ ('0' * each_byte)) & ((u64(1) << (8 * size)) - 1)
  non_digits = (digits | (digits +% 0x76 * each_byte)) & (0x80 * each_byte)
  var whole_digits = size
  if non_digits != 0 {
    point = non_digits.trailing_zeros() / 8
    if not non_digits.is_power_of_two() or not 2 <= size - point <= 4 { return none }
    if u8.wrap(word >> (8 * point)) != '.' { return none }
    whole_digits = point
  }

  if not 1 <= whole_digits <= 4 { return none }

  prove written.is_short(word, 0, whole_digits, size) by bits
  proof written.short_cell(bytes, 0, 0, whole_digits, size)

  // Line the bytes up as WWWW0DDD, with a zero for the point.
  aligned = (digits <<% (8 * (4 - whole_digits))) & 0xffff_ff00_ffff_ffff
  prove every at in 0..8 {
    byte_of(aligned, at)
      == if at == 4 { 0 } else { written.digit_within(word, 0, size, whole_digits - 4 + at) }
  } by bits

  width = join_digits(aligned)
  if width == 0 { none } else { width }
}

// Joins them in pairs, and then in fours.
inline fn join_digits(digits: u64) -> Nanometers {
  proved require byte_of(digits, 4) == 0, every at in 0..8 { byte_of(digits, at) <= 9 }
  claim result == written.short_width(digits, 0, 4, 8)

  pairs = (digits *% 10 +% (digits >> 8)) & 0x00ff_00ff_00ff_00ff
  prove every at in 0..4 {
    byte_of(pairs, 2 * at) == 10 * Int(byte_of(digits, 2 * at)) + byte_of(digits, 2 * at + 1)
  } by bits

  fours = (pairs *% 100 +% (pairs >> 16)) & 0x0000_ffff_0000_ffff
  prove u16.wrap(fours) == 100 * Int(byte_of(pairs, 0)) + byte_of(pairs, 2) by bits
  prove fours >> 32 == 100 * Int(byte_of(pairs, 4)) + byte_of(pairs, 6) by bits
  u32(u16.wrap(fours)) * nanometers_per_micron + u32(fours >> 32)
}

// Any part of a nanometer is rounded up. A limit is a whole number of nanometers, so the result is
// above a limit just when the written width is.
fn parse_cell(cell: [u8]) -> Nanometers? {
  claim result != 0 and (result else 0) == width_in(cell)

  (whole, decimals) = cell.trim().cut('.')
  microns = try u32.of(try whole.parse_digits(10))
  var width = Int(microns) * nanometers_per_micron
  if decimals is some(digits) {
    if digits.is_empty() or not digits.all(digit => digit.is_digit()) { return none }
    kept = digits.first_items(3)
    proof written.few_digits(kept)
    width += (try kept.parse_digits(10)) * 10.pow(3 - kept.size)
    if digits[kept.size..].any(digit => digit != '0') { width += 1 }
  }

  if width == 0 { return none }
  u32.of(width)
}
