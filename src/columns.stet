// Prints tables as `unicode.format_table` does, without holding their cells in memory. Each row is
// described twice: once to measure the columns, and once to write it.
import io
import parallel
import unicode

const gap = 2

// A core takes this many rows at once, and this many of those parts are printed together.
const part_rows = 256
const parts_at_once = 16

// `describe` puts the cells of one row on the sheet. Their text has to be safe to print.
pub fn print(rows: Size, describe: pure fn(edit Sheet, Size), add: fn([u8]) fails io.Error) {
  parts = rows.ceil_div(part_rows)
  var widths = List<Size>()
  for found in parallel.filled_by(parts, part => fill(Sheet {}, part, rows, describe).widths) {
    widths.grow_to(found.size, 0)
    for column, width in found { widths[column] = max(widths[column], width) }
  }

  for first in 0..parts by parts_at_once {
    sheets = parallel.filled_by(min(parts_at_once, parts - first), later => {
      fill(Sheet { widths, is_writing: true }, first + later, rows, describe)
    })

    for sheet in sheets { add(sheet.bytes[..sheet.end]) }
  }
}

fn fill(take sheet: Sheet, part: Size, rows: Size, describe: pure fn(edit Sheet, Size)) -> Sheet {
  for row in part * part_rows..min((part + 1) * part_rows, rows) {
    describe(edit sheet, row)
    sheet.end_row()
  }

  sheet
}

pub type Sheet {
  widths: List<Size> = [],
  is_writing: Bool = false,
  bytes: List<u8> = [],  // Those from `end` on are spaces, so padding only has to move `end`.
  end: Size = 0,
  column: Size = 0,
  cell_width: Size = 0,  // This is what the current cell takes so far.
}

// Ends a cell that isn't its row's last.
pub inline fn Sheet.next_cell(edit self) {
  if @is_writing { @end += @widths[@column] - @cell_width + gap } else { @note_width() }
  (@column, @cell_width) = (@column + 1, 0)
}

inline fn Sheet.end_row(edit self) {
  if @is_writing { @add_simple("\n") } else { @note_width() }
  (@column, @cell_width) = (0, 0)
}

inline fn Sheet.note_width(edit self) {
  if @column == @widths.size { @widths.push(0) }
  @widths[@column] = max(@widths[@column], @cell_width)
}

pub fn Sheet.add(edit self, text: Str) {
  @add_measured(text, if text.is_ascii() { text.size } else { unicode.display_width(text) })
}

// Like `add`, but quicker, for text in which each character takes one column.
pub inline fn Sheet.add_simple(edit self, text: Str) { @add_measured(text, text.char_count()) }

inline fn Sheet.add_measured(edit self, text: Str, width: Size) {
  @cell_width += width
  if not @is_writing { return }

  start = @advance(text.size)
  @bytes[start..start + text.size].copy_from(text)
}

// Makes room for `size` more bytes, and returns where they start.
inline fn Sheet.advance(edit self, size: Size) -> Size {
  if @end + size > @bytes.size { @bytes.grow_to(@end + size + 4096, ' ') }
  replace(edit @end, @end + size)
}

// Adds a number that isn't negative, given in units of its last decimal place.
pub inline fn Sheet.add_number(edit self, units: Int, places: Size) {
  width = number_width(units, places)
  @cell_width += width
  if not @is_writing { return }

  start = @advance(width)
  edit digits = @bytes[start..start + width]
  var rest = u64(units)
  for from_end in 0..width {
    if from_end == places and places > 0 {
      digits[width - 1 - from_end] = '.'
    } else {
      digits[width - 1 - from_end] = '0' + u8(rest % 10)
      rest /= 10
    }
  }
}

pub inline fn Sheet.add_decimal<D: Decimal>(edit self, number: D) {
  @add_number(number.units, D.places)
}

// Adds a whole cell, which isn't its row's last, with a number at its right.
pub inline fn Sheet.number_cell(edit self, units: Int, places: Size) {
  if @is_writing {
    @cell_width = @widths[@column] - number_width(units, places)
    @end += @cell_width
  }

  @add_number(units, places)
  @next_cell()
}

pub inline fn Sheet.decimal_cell<D: Decimal>(edit self, number: D) {
  @number_cell(number.units, D.places)
}

// Like `number_cell`, for the heading above such cells.
pub fn Sheet.right_cell(edit self, text: Str) {
  @add(if @is_writing { unicode.pad_start(text, @widths[@column]) } else { text })
  @next_cell()
}

inline fn number_width(units: Int, places: Size) -> Size {
  max((u64(units) | 1).ilog10(), places) + 1 + Int(places > 0)
}
