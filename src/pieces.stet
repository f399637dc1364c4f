// Grades the lines of one piece of a file, so that each core can read a piece of its own.
part proofs/pieces

import io
import masks
import ./clip { Batch, Grader }
import ./units { WidthLimit }
import ./written { lines_between }

// `file_size` is what the file had when it was cut into pieces.
pub data Piece { start: Size, end: Size, file_size: Size } where start < end <= file_size

pub fn cut(file_size: Size, piece_size: Size) -> List<Piece> {
  require piece_size > 0

  // Each piece starts where the last one ended, and together they cover the file.
  claim every at, piece in result {
    piece.start == (result.get(at - 1)?.end else 0) and piece.file_size == file_size
  }

  claim (result.last()?.end else 0) == file_size

  var all = List<Piece>(), start: Size = 0
  while start < file_size {
    end = min(start + piece_size, file_size)
    all.push(Piece { start, end, file_size })
    start = end
  }

  all
}

pub data FileShrank { name: Text }

pub FileShrank is Shown {
  fn text(self) -> LogLine { "{@name}: it got shorter while it was being read" }
}

// Grades each line that starts in the piece. It fails if the file has shrunk.
pub fn grade(file: io.File, piece: Piece, buffer_size: Size, coarse_limit: WidthLimit) -> Batch {
  require buffer_size > 0
  claim never uses files except [files.read]
  claim if succeeds { result.coarse_limit == coarse_limit }

  // If the file doesn't change meanwhile, no line is dropped, repeated or cut short.
  claim every contents: List<u8> {
    if succeeds and io.holds(file.name, contents) and contents.size == piece.file_size {
      result.listing.given == lines_between(contents, piece.start, piece.end)
    }
  }

  // The byte before the piece is in a line of an earlier one, even if it's that line's end.
  var place = Place { offset: max(piece.start - 1, 0), is_in_earlier_line: piece.start > 0 }
  var grader = Grader.new(coarse_limit), buffer = List.filled(buffer_size, u8(0))
  while place.offset < piece.end {
    invariant every contents: List<u8> {
      if io.holds(file.name, contents) and contents.size == piece.file_size {
        has_reached(place, grader.listing.given, piece, contents)
      }
    }

    offset = place.offset
    size = min(buffer.size, piece.file_size - offset)
    if file.read_at(offset, edit buffer[..size]) < size { fail FileShrank { name: file.name } }
    add_lines(edit grader, edit place, buffer[..size], piece)

    // A line that was cut off is read again, with more room if it filled the buffer.
    if place.offset == offset { buffer.grow_by(buffer.size, 0) }
  }

  grader.finish()
}

// Where in the file to go on from.
data Place { offset: Size, is_in_earlier_line: Bool }

// Adds the whole lines in `part`, which is the file's bytes from `place` on, and moves past them.
fn add_lines(edit grader: Grader, edit place: Place, part: [u8], piece: Piece) {
  claim every contents: List<u8> {
    if has_reached(old place, old grader.listing.given, piece, contents)
        and appears_at(contents, part, old place.offset) {
      has_reached(place, grader.listing.given, piece, contents)
    }
  }

  (part_start, part_end) = (place.offset, place.offset + part.size)
  while place.offset < piece.end {
    line = first_line(part[place.offset - part_start..])
    is_cut_off = place.offset + line.size == part_end and part_end < piece.file_size
    prove every contents: List<u8> {
      if has_reached(place, grader.listing.given, piece, contents)
          and appears_at(contents, part, part_start) {
        can_pass(line, is_cut_off, place, grader.listing.given, piece, contents)
      }
    } by {
      passes_line(line, is_cut_off, place, grader.listing.given, piece, contents)
    }

    if is_cut_off {
      if place.is_in_earlier_line { place.offset = part_end }
      return
    }

    if not place.is_in_earlier_line { grader.add_line(line) }
    place = Place { offset: place.offset + line.size + 1, is_in_earlier_line: false }
  }
}

simd fn first_line(text: [u8]) -> [u8] {
  claim result == text.cut('\n').0

  var at: Size = 0
  while at + 256 <= text.size {
    invariant every passed in 0..at { text[passed] != '\n' }

    var found = u64(0)
    for block in 0..4 {
      found |= masks.bitmask_x64(lane => text[at + 64 * block + lane] == '\n')
    }

    if found != 0 { break }
    at += 256
  }

  text[..at + text[at..].find_or_end('\n')]
}
