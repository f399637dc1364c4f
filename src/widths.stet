// Reads fiber widths, which are written in microns with commas between them.
import masks
import ./units { Nanometers, nanometers_per_micron }
import ./usual_widths

// `position` counts the widths from 1.
pub data BadWidth { position: Int }

pub fn parse(cells: [u8]) -> List<Nanometers> {
  first = parse_cell(cells.cut(',').0) else fail BadWidth { position: 1 }
  var widths: List<Nanometers> = [first]
  reached = usual_widths.append(edit widths, cells)
  if cells[reached..].cut(',').1 is some(rest) { append_any(edit widths, rest) }
  widths
}

// Finds the commas 64 bytes at a time, so that no cell has to wait for the one before it.
simd fn append_any(edit widths: List<Nanometers>, cells: [u8]) {
  var start: Size = 0, block: Size = 0

  // The extra 8 bytes let a whole word be loaded from any cell that ends in the block.
  while block + 64 + 8 <= cells.size {
    var commas = masks.bitmask_x64(lane => cells[block + lane] == ',')
    while commas != 0 {
      end = block + masks.first_set_bit(commas)
      width =
        parse_short_cell(cells.load_le64(start), end - start) else parse_cell(cells[start..end])
      widths.push(width else fail BadWidth { position: widths.size + 1 })
      start = end + 1
      commas = masks.clear_first_set_bit(commas)
    }

    block += 64
  }

  for cell in cells[start..].split(',') {
    widths.push(parse_cell(cell) else fail BadWidth { position: widths.size + 1 })
  }
}

const each_byte: u64 = 0x0101_0101_0101_0101

// Reads the first `size` bytes of `word` all at once, if they have the usual shape: up to 7 bytes,
// with 1 to 4 digits and perhaps a point and 1 to 3 more. Anything else is left to `parse_cell`.
inline fn parse_short_cell(word: u64, size: Int) -> Nanometers? {
  if not 1 <= size <= 7 { return none }

  // Each digit becomes its value. If a byte is over 9, it or its sum with 0x76 has the top bit set.
  digits = (word ^ ('0' * each_byte)) & ((u64(1) << (8 * size)) - 1)
  non_digits = (digits | (digits +% 0x76 * each_byte)) & (0x80 * each_byte)
  var whole_digits = size
  if non_digits != 0 {
    point = non_digits.trailing_zeros() / 8
    if not non_digits.is_power_of_two() or not 2 <= size - point <= 4 { return none }
    if u8.wrap(word >> (8 * point)) != '.' { return none }
    whole_digits = point
  }

  if not 1 <= whole_digits <= 4 { return none }

  // Line the bytes up as WWWW0DDD, with a zero for the point, and join them in pairs and then
  // fours.
  aligned = (digits <<% (8 * (4 - whole_digits))) & 0xffff_ff00_ffff_ffff
  pairs = (aligned *% 10 +% (aligned >> 8)) & 0x00ff_00ff_00ff_00ff
  fours = (pairs *% 100 +% (pairs >> 16)) & 0x0000_ffff_0000_ffff
  width = u32(u16.wrap(fours)) * nanometers_per_micron + u32(fours >> 32)
  if width == 0 { none } else { width }
}

// Any part of a nanometer is rounded up. A limit is a whole number of nanometers, so the result is
// above a limit just when the written width is.
fn parse_cell(cell: [u8]) -> Nanometers? {
  (whole, decimals) = cell.trim().cut('.')
  microns = try u32.of(try whole.parse_digits(10))
  var width = Int(microns) * nanometers_per_micron
  if decimals is some(digits) {
    if digits.is_empty() or not digits.all(digit => digit.is_digit()) { return none }
    kept = digits.first_items(3)
    width += (try kept.parse_digits(10)) * 10.pow(3 - kept.size)
    if digits[kept.size..].any(digit => digit != '0') { width += 1 }
  }

  if width == 0 { return none }
  u32.of(width)
}
