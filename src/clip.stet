// Reads and grades a clip, which is a season's fleeces. Each line has a fleece's name, its weight
// and its widths. Batches of lines are graded separately, and then added to the clip in order.
import chip { Chip }
import unicode
import ./fleece { Fleece }
import ./forecast
import ./sample { Sample }
import ./units { Kilograms, Weight, WidthLimit }
import ./widths

pub type Problem =
  | too_few_cells
  | bad_name
  | bad_weight
  | bad_width(position: Int)
  | repeated_name(first_line: Int)

pub data BadLine { line: Int, problem: Problem }

pub fn BadLine.message(self) -> Text {
  reason: Text = match @problem {
    :too_few_cells => "expected a name, a weight and some widths, with commas between them"
    :bad_name => "a name must be UTF-8 text, with no double quotes or control characters"
    :bad_weight => "the weight must be a number of kilograms above 0, with at most 3 decimals"
    :bad_width(position) =>
      "width {position} must be a number of microns, above 0 and at most 4294967.295"
    :repeated_name(first_line) => "the name from line {first_line} is repeated"
  }

  "{reason}, on line {@line}"
}

type Line<T> = fleece(T) | skipped | bad(Problem)

// A fleece that's waiting to be graded. `sample` is a position in its batch's list of them.
data Label { name: Text, weight: Weight, sample: Size }

// A batch doesn't know where in the file it starts, so its problems wait to be given line numbers.
pub type Batch { lines: List<Line<Fleece>> }

// `text` has to be whole lines.
pub fn grade_batch(text: [u8], coarse_limit: WidthLimit) -> Batch {
  var grader = Grader.new(coarse_limit)
  for line in (text.strip_suffix("\n") else text).split('\n') { grader.add_line(line) }
  grader.finish()
}

// Fleeces are fitted side by side. More of them leave fewer lanes idle, but take more memory.
const fleeces_at_once = 128

// Makes a batch from its lines.
pub type Grader {
  coarse_limit: WidthLimit,
  graded: List<Line<Fleece>> = [],
  waiting: List<Line<Label>> = [],
  samples: List<Sample> = [],
}

pub fn Grader.new(coarse_limit: WidthLimit) -> Grader { Grader { coarse_limit } }

pub fn Grader.add_line(edit self, line: [u8]) {
  @waiting.push(read_line(line, edit @samples) catch problem { Line<Label>.bad(problem) })
  if @waiting.size == fleeces_at_once { @grade_waiting() }
}

pub fn Grader.finish(take self) -> Batch {
  @grade_waiting()
  Batch { lines: @graded }
}

fn Grader.grade_waiting(edit self) {
  samples = @samples.take()
  forecasts = forecast.forecast_all(samples)
  for line in @waiting.take() {
    @graded.push(match line {
      :fleece(Label { name, weight, sample }) =>
        :fleece(fleece.grade(name, weight, samples[sample], forecasts[sample], @coarse_limit))
      :skipped => :skipped
      :bad(problem) => :bad(problem)
    })
  }
}

fn read_line(line: [u8], edit samples: List<Sample>) -> Line<Label> {
  cells = without_padding(line)
  if cells.is_empty() { return :skipped }

  (name_cell, some(after_name)) = cells.cut(',') else fail Problem.too_few_cells
  (weight_cell, width_cells) = after_name.cut(',')
  if is_heading(name_cell, weight_cell) { return :skipped }

  name = parse_name(name_cell) else fail Problem.bad_name
  weight = parse_weight(weight_cell) else fail Problem.bad_weight
  measured = widths.parse(
    width_cells else fail Problem.too_few_cells,
    Chip.vector_width(),
  ) catch widths.BadWidth(bad) {
    fail Problem.bad_width(bad.position)
  }

  samples.push(Sample.new(measured))
  :fleece(Label { name, weight, sample: samples.size - 1 })
}

// A spreadsheet starts a file with a byte-order mark, and pads its shorter rows with empty cells.
fn without_padding(line: [u8]) -> [u8] {
  cells = line.strip_prefix("\u{feff}") else line
  last = cells.find_last_where(byte => byte != ',' and not byte.is_space()) else return cells[..0]
  cells[..last + 1]
}

fn is_heading(name_cell: [u8], weight_cell: [u8]) -> Bool {
  name_cell.trim().equals_no_case_ascii("fleece") and weight_cell.trim().equals_no_case_ascii("kg")
}

fn parse_name(cell: [u8]) -> Str? {
  name = unicode.trim(try cell.utf8())
  if name.is_empty() or name.chars.any(c => c == '"' or c.is_unsafe_to_print()) { return none }
  name
}

fn parse_weight(cell: [u8]) -> Weight? { Weight.of(try Kilograms.read(try cell.trim().utf8())) }

pub type Clip { pub readonly fleeces: List<Fleece>, line_by_name: Map<Text, Int>, lines: Int }

pub fn Clip.new() -> Clip { Clip { fleeces: [], line_by_name: Map(), lines: 0 } }

pub fn Clip.add(edit self, take batch: Batch) {
  for line in take batch.lines {
    @lines += 1
    match take line {
      :fleece(graded) => @add_fleece(graded)
      :skipped => {}
      :bad(problem) => fail BadLine { line: @lines, problem }
    }
  }
}

// A fleece that was listed twice could be put in two lots, so a name may only be used once.
fn Clip.add_fleece(edit self, take graded: Fleece) {
  key = unicode.name_key(graded.name)
  if @line_by_name.get(key) is some(first_line) {
    fail BadLine { line: @lines, problem: :repeated_name(first_line) }
  }

  @line_by_name[key] = @lines
  @fleeces.push(graded)
}
