// Reads and grades a clip, which is a season's fleeces. Each line has a fleece's name, its weight
// and its widths. Batches of lines are graded separately, and then added to the clip in order.
import unicode
import ./fleece { Fleece }
import ./forecast
import ./names { Names, Register }
import ./sample { Sample }
import ./units { Kilograms, Nanometers, Weight, WidthLimit }
import ./widths

pub type Problem =
  | too_few_cells
  | bad_name
  | bad_weight
  | bad_width(position: Int)
  | repeated_name(first_line: Int)

pub data BadLine { line: Int, problem: Problem }

pub fn BadLine.message(self) -> Text {
  reason: Text = match @problem {
    :too_few_cells => "expected a name, a weight and some widths, with commas between them"
    :bad_name => "a name must be UTF-8 text, with no double quotes or control characters"
    :bad_weight => "the weight must be a number of kilograms above 0, with at most 3 decimals"
    :bad_width(position) =>
      "width {position} must be a number of microns, above 0 and at most 4294967.295"
    :repeated_name(first_line) => "the name from line {first_line} is repeated"
  }

  "{reason}, on line {@line}"
}

// A batch doesn't know where in the file it starts, so it counts its own lines from 1.
pub type Batch {
  fleeces: List<Fleece> = [],
  names: Names,
  fleece_lines: List<Int> = [],
  lines: Int = 0,
  problem: Problem? = none,  // This is on its last line. Any lines after a problem are left out.
}

// `text` has to be whole lines.
pub fn grade_batch(text: [u8], coarse_limit: WidthLimit) -> Batch {
  var grader = Grader.new(coarse_limit)
  for line in (text.strip_suffix("\n") else text).split('\n') { grader.add_line(line) }
  grader.finish()
}

// Fleeces are fitted side by side. More of them leave fewer lanes idle, but take more memory.
const fleeces_at_once = 128

// Makes a batch from its lines. The weights and samples are of the fleeces that wait to be graded.
pub type Grader {
  coarse_limit: WidthLimit,
  batch: Batch,
  weights: List<Weight> = [],
  samples: List<Sample> = [],
}

pub fn Grader.new(coarse_limit: WidthLimit) -> Grader {
  Grader { coarse_limit, batch: Batch { names: Names.new() } }
}

pub fn Grader.add_line(edit self, line: [u8]) {
  if @batch.problem is not none { return }

  @batch.lines += 1
  found = read_line(line) catch problem {
    @batch.problem = problem
    return
  }

  Entry { name, weight, measured } = take (found else return)
  @batch.names.push(name)
  @batch.fleece_lines.push(@batch.lines)
  @weights.push(weight)
  @samples.push(Sample.new(measured))
  if @samples.size == fleeces_at_once { @grade_waiting() }
}

pub fn Grader.finish(take self) -> Batch {
  @grade_waiting()
  @batch
}

fn Grader.grade_waiting(edit self) {
  for at, expected in forecast.forecast_all(@samples) {
    @batch.fleeces.push(fleece.grade(@weights[at], @samples[at], expected, @coarse_limit))
  }

  @weights.clear()
  @samples.clear()
}

data Entry { name: Str, weight: Weight, measured: List<Nanometers> }

// Returns none for a line that's passed over.
fn read_line(line: [u8]) -> Entry? {
  cells = without_padding(line)
  if cells.is_empty() { return none }

  (name_cell, some(after_name)) = cells.cut(',') else fail Problem.too_few_cells
  (weight_cell, width_cells) = after_name.cut(',')
  if is_heading(name_cell, weight_cell) { return none }

  name = parse_name(name_cell) else fail Problem.bad_name
  weight = parse_weight(weight_cell) else fail Problem.bad_weight
  measured = widths.parse(width_cells else fail Problem.too_few_cells) catch widths.BadWidth(bad) {
    fail Problem.bad_width(bad.position)
  }

  Entry { name, weight, measured }
}

// A spreadsheet starts a file with a byte-order mark, and pads its shorter rows with empty cells.
fn without_padding(line: [u8]) -> [u8] {
  cells = line.strip_prefix("\u{feff}") else line
  last = cells.find_last_where(byte => byte != ',' and not byte.is_space()) else return cells[..0]
  cells[..last + 1]
}

fn is_heading(name_cell: [u8], weight_cell: [u8]) -> Bool {
  name_cell.trim().equals_no_case_ascii("fleece") and weight_cell.trim().equals_no_case_ascii("kg")
}

fn parse_name(cell: [u8]) -> Str? {
  name = unicode.trim(try cell.utf8())
  if name.is_empty() or name.chars.any(c => c == '"' or c.is_unsafe_to_print()) { return none }
  name
}

fn parse_weight(cell: [u8]) -> Weight? { Weight.of(try Kilograms.read(try cell.trim().utf8())) }

// A fleece and its name have the same id, which is its position.
pub data Clip { fleeces: List<Fleece>, names: Names }

// Makes a clip from its batches.
pub type Collector {
  fleeces: List<Fleece> = [],
  register: Register,
  lines: Int = 0,
  stretches: List<Stretch> = [],
}

// Fleeces on consecutive lines, from `first_id` on. Each one's line is its id plus `offset`.
data Stretch { first_id: Size, offset: Int }

pub fn Collector.new() -> Collector {
  var salt = [u8(0); 16]
  salt.copy_from(Random.bytes(16))
  Collector { register: Register.new(salt) }
}

// Room that's never used takes no memory, whereas a list that grows leaves its old space behind.
pub fn Collector.reserve(edit self, fleeces: Size) {
  @fleeces.reserve(fleeces)
  @register.reserve(fleeces)
}

pub fn Collector.add(edit self, take batch: Batch) {
  for at, graded in batch.fleeces {
    @add_fleece(graded, batch.names.of(at), @lines + batch.fleece_lines[at])
  }

  @lines += batch.lines
  if batch.problem is some(problem) { fail BadLine { line: @lines, problem } }
}

// A fleece that was listed twice could be put in two lots, so a name may only be used once.
fn Collector.add_fleece(edit self, graded: Fleece, name: Str, line: Int) {
  if @register.add(name) is some(earlier) {
    stretch = @stretches.last_where(each => each.first_id <= earlier) else panic("0 starts one")
    fail BadLine { line, problem: :repeated_name(earlier + stretch.offset) }
  }

  offset = line - @fleeces.size
  if @stretches.last()?.offset != offset {
    @stretches.push(Stretch { first_id: @fleeces.size, offset })
  }

  @fleeces.push(graded)
}

pub fn Collector.finish(take self) -> Clip {
  Clip { fleeces: @fleeces, names: @register.into_names() }
}
