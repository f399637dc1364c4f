// Reads the lines of one piece of a file, so that each core can read a piece of its own.
import masks

// Visits each line that starts at an offset from `start` up to `end`, without its line feed.
// `fill` has to fill its buffer with the file's bytes from the offset that it's given.
pub fn each_line<E>(
  start: Size,
  end: Size,
  file_size: Size,
  buffer_size: Size,
  fill: fn(Size, edit [u8]) fails E,
  visit: fn([u8]),
) {
  require start < end <= file_size, buffer_size > 0

  // The byte before the piece is in a line of an earlier one, even if it's that line's end.
  var offset: Size = max(start - 1, 0), is_in_earlier_line = start > 0
  var buffer = List.filled(buffer_size, u8(0))
  while offset < end {
    size = min(buffer.size, file_size - offset)
    fill(offset, edit buffer[..size])
    var used: Size = 0
    while offset + used < end {
      line = first_line(buffer[used..size])
      if used + line.size == size and offset + size < file_size {
        if is_in_earlier_line { used = size }
        break
      }

      if not is_in_earlier_line { visit(line) }
      is_in_earlier_line = false
      used += line.size + 1
    }

    // A line that was cut off is read again, with more room if it filled the buffer.
    if used == 0 { buffer.grow_by(buffer.size, 0) }
    offset += used
  }
}

simd fn first_line(text: [u8]) -> [u8] {
  var at: Size = 0
  while at + 256 <= text.size {
    var found = u64(0)
    for block in 0..4 {
      found |= masks.bitmask_x64(lane => text[at + 64 * block + lane] == '\n')
    }

    if found != 0 { break }
    at += 256
  }

  text[..at + text[at..].find_or_end('\n')]
}
