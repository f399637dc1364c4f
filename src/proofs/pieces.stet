// How far through its lines the reading of a piece has got.
part of pieces

// Whether `lines` are the piece's lines that start before `place`.
spec fn has_reached(place: Place, lines: [List<u8>], piece: Piece, contents: [u8]) -> Bool {
  if place.is_in_earlier_line {
    lines.is_empty() and is_before_first_line(place.offset, piece, contents)
  } else {
    are_lines_before(place.offset, lines, piece, contents)
  }
}

spec fn is_before_first_line(offset: Int, piece: Piece, contents: [u8]) -> Bool {
  contents.size == piece.file_size
    and 0 <= piece.start - 1 <= offset <= contents.size
    and (every at in piece.start - 1..offset { contents[at] != '\n' })
    and lines_between(contents, piece.start, min(offset + 1, piece.end)).is_empty()
}

spec fn are_lines_before(offset: Int, lines: [List<u8>], piece: Piece, contents: [u8]) -> Bool {
  contents.size == piece.file_size
    and piece.start <= offset
    and (offset > contents.size or written.starts_line(contents, offset))
    and lines == lines_between(contents, piece.start, min(offset, piece.end))
}

// Whether that's still so beyond `line`.
spec fn can_pass(
  line: [u8],
  is_cut_off: Bool,
  place: Place,
  lines: [List<u8>],
  piece: Piece,
  contents: [u8],
) -> Bool {
  line_end = place.offset + line.size
  (if place.is_in_earlier_line { is_before_first_line(line_end, piece, contents) })
    and (is_cut_off
      or are_lines_before(
        line_end + 1,
        if place.is_in_earlier_line { lines } else { lines + [line] },
        piece,
        contents,
      ))
}

proof fn passes_line(
  line: [u8],
  is_cut_off: Bool,
  place: Place,
  lines: [List<u8>],
  piece: Piece,
  contents: [u8],
) {
  spec line_end = place.offset + line.size

  require has_reached(place, lines, piece, contents), place.offset < piece.end
  require appears_at(contents, line, place.offset), not line.has('\n')
  require is_cut_off or line_end == contents.size or contents[line_end] == '\n'

  claim can_pass(line, is_cut_off, place, lines, piece, contents)

  next = min(line_end + 1, piece.end)
  if place.is_in_earlier_line {
    written.no_lines_between(contents, piece.start, next)
  } else if not is_cut_off {
    written.cutting_keeps_lines(contents, piece.start, place.offset, next)
  }
}
