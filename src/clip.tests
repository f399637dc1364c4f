fn read_batches(batches: [Str]) -> Clip {
  var clip = Collector.new()
  for text in batches { clip.add(grade_batch(text, 30)) }
  clip.finish()
}

test "a line is a name, a weight and widths" {
  clip = read_batches(["Móra,2.15,20,30,40.5"])
  expect clip.names.of(0) == "Móra"
  expect clip.fleeces == [
    Fleece {
      measures: Measures {
        weight: 2.15,
        fibers: 3,
        coarse_fibers: 1,
        total_width: 90_500,
        has_wool: true,
      },
      coats: :no_split(:small_sample),
    },
  ]
}

test "a spreadsheet's heading, padding and line endings change nothing" {
  expect read_batches(["\u{feff}Fleece,kg,widths,\r\na , 1 , 20,,\r\n,,,\r\n\r\n#2,2,20,40\r\n"])
    == read_batches(["a,1,20\n#2,2,20,40\n"])
}

const mistakes: List<(Text, Problem)> = [
  ("b", :too_few_cells),
  ("b,2,,", :too_few_cells),
  ("b;2;20", :too_few_cells),
  (" ,2,20", :bad_name),
  ("\"b,2\",2,20", :bad_name),
  ("b\u{1b}[2J,2,20", :bad_name),
  ("b,0,20", :bad_weight),
  ("b,-1,20", :bad_weight),
  ("b,1.0005,20", :bad_weight),
  ("b,,20", :bad_weight),
  ("b,2,20,,21", :bad_width(2)),
  ("b,2,20\rc,2,20", :bare_return),
  (" MÓRA,2,20", :repeated_name(1)),
]

test "a mistake is refused, with its line counted across batches" {
  (line, problem) = mistakes[each(0..mistakes.size)]
  _ = read_batches(["Móra,1,20\n\n", "\n", "z,1,20\n{line}\nworse\n"]) catch bad {
    expect bad == BadLine { line: 5, problem }
    return
  }

  panic("the line was accepted")
}

test "a damaged file is refused, or else has all of its fleeces" (position: u8, byte: u8) {
  var text = copy "a,1.5,20.5,31\nb,2,19,44.25\n".bytes
  text[Int(position) % text.size] = byte
  var clip = Collector.new()
  clip.add(grade_batch(text, 30)) catch _ { return }
  expect clip.fleeces.size == 2
}

type LineEnd = lf | cr_lf | cr
data Row { is_heading: Bool, is_padded: Bool, end: LineEnd }

table line_end(end: LineEnd) -> Str {
  :lf    => "\n"
  :cr_lf => "\r\n"
  :cr    => "\r"
}

// The names are numbers, as ear tags are, so they could be mistaken for widths.
test "whatever its lines end in, a file is refused or has all of its fleeces" (rows: List<Row>) {
  var text = "", plain = ""
  for at, row in rows {
    cells: Text = if row.is_heading { "fleece,kg,widths" } else { "{101 + at},2.1,20,40" }
    text.add("{cells}{if row.is_padded { "," } else { "" }}{line_end(row.end)}")
    plain.add("{cells}\n")
  }

  clip = read_batches([text]) catch _ {
    expect rows.any(row => row.end is :cr)
    return
  }

  expect clip == read_batches([plain])
}

test "a repeated name's first line is found among blank ones" {
  expect read_batches(["a,1,20\n\nb,1,20\n", "c,1,20\n\nd,1,20\nC,1,20"]) fails BadLine {
    line: 7,
    problem: :repeated_name(4),
  }
}

test "a batch may have more fleeces than are graded at once" {
  lines = List.filled_by(fleeces_at_once + 2, id => "#{id},1,{id + 1}")
  clip = read_batches([lines.join("\n")])
  expect clip.fleeces.size == lines.size
  for id, graded in clip.fleeces {
    expect clip.names.of(id) == "#{id}" and graded.measures.total_width == 1000 * (id + 1)
  }
}
