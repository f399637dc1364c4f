// Reads the usual kind of width with AVX-512, about a dozen at a time. A usual width is above 0,
// with 1 to 3 digits on each side of its point. Anything else is left to src/widths.stet.
import masks
import cpu/simd512
import ./units { Nanometers }

type Window = [u8; 64]

// A window reads the cells that follow a comma in its first `stride` bytes. A usual cell then ends
// inside it, and no window has to wait to hear where the one before it stopped.
const stride = 56

// The shortest usual cell takes this many bytes with its comma, and a width fills as many lanes.
const cell_bytes = 4

// Appends the widths after the first comma, until it nears an unusual cell or the end. Returns the
// position that it reached. The next width to read follows the first comma from there on.
pub simd fn append_usual(edit widths: List<Nanometers>, cells: [u8]) -> Size {
  widths.reserve_exact(cells.size / cell_bytes)
  var at: Size = 0
  while at + 64 <= cells.size {
    var window = [u8(0); 64]
    for lane in 0..64 { window[lane] = cells[at + lane] }
    layout = find_layout(window)
    if layout.flaws != 0 { break }

    row = read_row(window, layout)
    count = layout.points.count_ones()
    if masks.bitmask_x16(lane => row[lane] == 0).trailing_zeros() < count { break }

    widths.extend(row)
    widths.truncate(widths.size - row.size + count)
    at += stride
  }

  at
}

// Each mask has a bit for each byte of a window. Without flaws, all of its cells are usual.
data Layout { wholes: u64, points: u64, decimals: u64, flaws: u64 }

inline fn find_layout(window: Window) -> Layout {
  commas = masks.bitmask_x64(lane => window[lane] == ',')
  dots = masks.bitmask_x64(lane => window[lane] == '.')
  digits = masks.bitmask_x64(lane => window[lane] -% '0' < 10)

  // Adding a bit at the start of a run of digits clears the run, and sets the bit after it.
  starts = (commas & ((1 << stride) - 1)) << 1
  past_wholes = digits +% starts
  points = past_wholes & ~digits
  first_decimals = points <<% 1
  past_decimals = digits +% first_decimals

  two_digits = digits & (digits >> 1)
  Layout {
    wholes: digits & ~past_wholes,
    points,
    decimals: digits & ~past_decimals,
    flaws: (starts | first_decimals | (past_decimals & ~commas)) & ~digits
      | (points & ~dots)
      | (two_digits & (two_digits >> 2)),
  }
}

// The lanes past the window's last cell mean nothing.
inline fn read_row(window: Window, layout: Layout) -> [Nanometers; 16] {
  var positions = [u8(0); 64], cell_of_lane = [u8(0); 64]
  for lane in 0..64 {
    positions[lane] = u8(lane)
    cell_of_lane[lane] = u8(lane / cell_bytes)
  }

  points = simd512.permute_u8x64(simd512.compress_u8x64(positions, layout.points), cell_of_lane)
  wholes = read_digits(window, layout.wholes, points, offset: -3)
  decimals = read_digits(window, layout.decimals, points, offset: 1)
  var row = [u32(0); 16]
  for cell in 0..16 {
    whole = i32(wholes[2 * cell]) * 1000 + i32(wholes[2 * cell + 1]) * 1000
    fraction = i32(decimals[2 * cell]) + i32(decimals[2 * cell + 1])
    row[cell] = u32.wrap(whole + fraction)
  }

  row
}

// Reads three digits from `offset` bytes after each point, and takes a byte that isn't `wanted`
// for a 0. Each number is the sum of two neighboring lanes of the result.
inline fn read_digits(window: Window, wanted: u64, points: Window, offset: Int) -> [i16; 32] {
  var digits = [u8(0); 64], sources = [u8(0); 64], place_values = [i8(0); 64]
  for lane in 0..64 {
    digits[lane] = if ((wanted >> lane) & 1) == 1 { window[lane] -% '0' } else { 0 }
    sources[lane] = points[lane] +% u8.wrap(offset + lane % cell_bytes)
    place_values[lane] = [i8(100), 10, 1, 0][lane % cell_bytes]
  }

  simd512.mul_add_pairs_u8x64(simd512.permute_u8x64(digits, sources), place_values)
}
