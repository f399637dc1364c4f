// Reads fiber widths, which are written in microns with commas between them.
import ./units { Nanometers, nanometers_per_micron }

// `position` counts the widths from 1.
pub data BadWidth { position: Int }

pub fn parse(cells: [u8]) -> List<Nanometers> {
  var widths = List<Nanometers>()
  for cell in cells.split(',') {
    widths.push(parse_cell(cell) else fail BadWidth { position: widths.size + 1 })
  }

  widths
}

// Any part of a nanometer is rounded up. A limit is a whole number of nanometers, so the result is
// above a limit just when the written width is.
fn parse_cell(cell: [u8]) -> Nanometers? {
  (whole, decimals) = cell.trim().cut('.')
  microns = try u32.of(try whole.parse_digits(10))
  var width = Int(microns) * nanometers_per_micron
  if decimals is some(digits) {
    if digits.is_empty() or not digits.all(digit => digit.is_digit()) { return none }
    kept = digits.first_items(3)
    width += (try kept.parse_digits(10)) * 10.pow(3 - kept.size)
    if digits[kept.size..].any(digit => digit != '0') { width += 1 }
  }

  if width == 0 { return none }
  u32.of(width)
}
