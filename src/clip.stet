// Reads and grades a clip, which is a season's fleeces. Each line has a fleece's name, its weight
// and its widths. Batches of lines are graded separately, and then added to the clip in order.
import unicode
import ./coats
import ./fleece { Fleece, Measures }
import ./forecast
import ./names { Names, Register }
import ./sample { Sample }
import ./units { Kilograms, Nanometers, Weight, WidthLimit }
import ./widths
import ./written { cell_on, is_one_row, is_passed_over, unpadded, widths_on, with_fleeces }

pub type Problem =
  | bare_return
  | too_few_cells
  | bad_name
  | bad_weight
  | bad_width(position: Int)
  | repeated_name(first_line: Int)

pub data BadLine { line: Int, problem: Problem }

pub fn BadLine.message(self) -> Text {
  reason: Text = match @problem {
    :bare_return => "a line has to end in LF or CR LF, and not in CR alone"
    :too_few_cells => "expected a name, a weight and some widths, with commas between them"
    :bad_name => "a name must be UTF-8 text, with no double quotes or control characters"
    :bad_weight => "the weight must be a number of kilograms above 0, with at most 3 decimals"
    :bad_width(position) =>
      "width {position} must be a number of microns, above 0 and at most 4294967.295"
    :repeated_name(first_line) => "the name from line {first_line} is repeated"
  }

  "{reason}, on line {@line}"
}

// A proof's lists may be of any size, whereas code takes up to 2^48 items.
pub spec fn has_name(line: [u8], name: [u8]) -> Bool {
  opaque

  cell_on(line, 0).size <= 1 << 48
    and parse_name(cell_on(line, 0)) is some(found)
    and found.bytes == name
}

pub spec fn has_weight(line: [u8], weight: Weight) -> Bool {
  opaque

  cell_on(line, 1).size <= 1 << 48 and parse_weight(cell_on(line, 1)) == weight
}

pub spec fn are_measures_of(measures: Measures, line: [u8], coarse_limit: WidthLimit) -> Bool {
  measured = widths_on(line)
  has_weight(line, measures.weight)
    and not measured.has(0)
    and measures.fibers == measured.size
    and measures.total_width == measured.sum()
    and measures.coarse_fibers == measured.count(width => width > coarse_limit.units * 10)
    and measures.has_wool == measured.any(width => 5000 <= width <= 90_000)
}

// All that's kept of a batch's lines, apart from the grades. A batch doesn't know where in the file
// it starts, so it counts its own lines from 1.
pub type Listing {
  names: Names,
  fleece_lines: List<Int> = [],
  lines: Int = 0,
  problem: Problem? = none,  // This is on its last line. Any lines after a problem are left out.
  pub readonly given: ProofOnly<List<List<u8>>> = proof_only([]),
  listed: ProofOnly<List<List<u8>>> = proof_only([]),
}
  // Unless there's a problem, each line that isn't passed over is listed once, with its own name.
  claim if @problem is none { @listed == with_fleeces(@given) }
  // Nor can a line hide others that a spreadsheet would show.
  claim if @problem is none {
    every line in @given { is_one_row(line) }
  }
  claim @fleece_lines.size == @listed.size
  claim @names.all().size == @listed.size
    and every at, line in @listed { has_name(line, @names.all()[at]) }

pub type Batch {
  pub readonly coarse_limit: WidthLimit,
  pub readonly listing: Listing,
  fleeces: List<Fleece>,
}
  // Each listed line gives exactly one fleece, which has that line's weight and counts.
  claim @fleeces.size == @listing.listed.size and every at, graded in @fleeces {
    are_measures_of(graded.measures, @listing.listed[at], @coarse_limit)
  }

// `text` has to be whole lines.
pub fn grade_batch(text: [u8], coarse_limit: WidthLimit) -> Batch {
  claim result.coarse_limit == coarse_limit
  claim result.listing.given == (text.strip_suffix("\n") else text).parts('\n')

  var grader = Grader.new(coarse_limit)
  lines = text.strip_suffix("\n") else text
  for line in lines.split('\n') {
    invariant grader.listing.given + _rest.remaining() == lines.parts('\n')

    grader.add_line(line)
  }

  grader.finish()
}

// Fleeces are fitted side by side. More of them leave fewer lanes idle, but take more memory.
const fleeces_at_once = 128

// Makes a batch from its lines. The measures and samples are of the fleeces that wait to be graded.
pub type Grader {
  pub readonly coarse_limit: WidthLimit,
  pub readonly listing: Listing,
  fleeces: List<Fleece> = [],
  measures: List<Measures> = [],
  samples: List<Sample> = [],
}
  claim @measures.size == @samples.size and @fleeces.size + @samples.size == @listing.listed.size
  claim every at, graded in @fleeces {
    are_measures_of(graded.measures, @listing.listed[at], @coarse_limit)
  }
  claim every at, measures in @measures {
    are_measures_of(measures, @listing.listed[@fleeces.size + at], @coarse_limit)
  }
  claim every at, sample in @samples {
    sample.is_from(widths_on(@listing.listed[@fleeces.size + at]))
  }

pub fn Grader.new(coarse_limit: WidthLimit) -> Grader {
  Grader { coarse_limit, listing: Listing { names: Names.new() } }
}

pub fn Grader.add_line(edit self, line: [u8]) {
  claim @listing.given == old @listing.given + [line]

  Entry { weight, measured, .. } = take (@listing.add(line) else return)
  @measures.push(fleece.measure(weight, measured, @coarse_limit))
  @samples.push(Sample.new(measured))
  if @samples.size == fleeces_at_once { @grade_waiting() }
}

pub fn Grader.finish(take self) -> Batch {
  claim result.listing.given == old @listing.given and result.coarse_limit == old @coarse_limit

  @grade_waiting()
  Batch { coarse_limit: @coarse_limit, listing: @listing, fleeces: @fleeces }
}

fn Grader.grade_waiting(edit self) {
  claim @samples.is_empty()

  // Each fleece is judged by its own sample's forecast.
  claim every at, expected in forecast.forecast_all(old @samples) {
    @fleeces[old @fleeces.size + at].coats == coats.separate((old @samples)[at], expected)
  }

  for at, expected in forecast.forecast_all(@samples) {
    invariant @fleeces.size == old @fleeces.size + at

    @fleeces.push(fleece.grade(@measures[at], @samples[at], expected))
  }

  @measures.clear()
  @samples.clear()
}

// Returns the line's fleece, if there's one to grade.
fn Listing.add(edit self, line: [u8]) -> Entry? {
  from line
  claim @given == old @given + [line]
  claim @listed == if result is none { old @listed } else { old @listed + [line] }
  claim if result is some(entry) { entry.is_on(line) }

  @given = proof_only(@given + [line])
  if @problem is not none { return none }

  @lines += 1
  found = read_line(line) catch problem {
    @problem = problem
    return none
  }

  entry = try found
  @names.push(entry.name)
  @fleece_lines.push(@lines)
  @listed = proof_only(@listed + [line])
  entry
}

data Entry { name: Str, weight: Weight, measured: List<Nanometers> }

spec fn Entry.is_on(self, line: [u8]) -> Bool {
  has_name(line, @name)
    and has_weight(line, @weight)
    and @measured == widths_on(line)
    and not @measured.has(0)
}

// Returns none for a line that's passed over.
fn read_line(line: [u8]) -> Entry? {
  claim if succeeds {
    is_one_row(line) and (result is none) == is_passed_over(line)
  }

  claim if succeeds and result is some(entry) { entry.is_on(line) }

  cells = without_padding(line)
  if cells.is_empty() { return none }
  if cells.find('\r') is not none { fail Problem.bare_return }

  (name_cell, some(after_name)) = cells.cut(',') else fail Problem.too_few_cells
  (weight_cell, width_cells) = after_name.cut(',')
  if is_heading(name_cell, weight_cell) { return none }

  name = parse_name(name_cell) else fail Problem.bad_name
  weight = parse_weight(weight_cell) else fail Problem.bad_weight
  measured = widths.parse(width_cells else fail Problem.too_few_cells) catch widths.BadWidth(bad) {
    fail Problem.bad_width(bad.position)
  }

  Entry { name, weight, measured }
}

// A spreadsheet starts a file with a byte-order mark, and pads its shorter rows with empty cells.
fn without_padding(line: [u8]) -> [u8] {
  claim result == unpadded(line)

  cells = line.strip_prefix("\u{feff}") else line
  last = cells.find_last_where(byte => byte != ',' and not byte.is_space()) else return cells[..0]
  cells[..last + 1]
}

fn is_heading(name_cell: [u8], weight_cell: [u8]) -> Bool {
  name_cell.trim().equals_no_case_ascii("fleece") and weight_cell.trim().equals_no_case_ascii("kg")
}

fn parse_name(cell: [u8]) -> Str? {
  name = unicode.trim(try cell.utf8())
  if name.is_empty() or name.chars.any(c => c == '"' or c.is_unsafe_to_print()) { return none }
  name
}

fn parse_weight(cell: [u8]) -> Weight? { Weight.of(try Kilograms.read(try cell.trim().utf8())) }

// A fleece and its name have the same id, which is its position.
pub data Clip { fleeces: List<Fleece>, names: Names } where names.size() == fleeces.size

// Makes a clip from its batches.
pub type Collector {
  fleeces: List<Fleece> = [],
  register: Register,
  lines: Int = 0,
  stretches: List<Stretch> = [],
}
  claim @register.names.all().size == @fleeces.size

// Fleeces on consecutive lines, from `first_id` on. Each one's line is its id plus `offset`.
data Stretch { first_id: Size, offset: Int }

pub fn Collector.new() -> Collector {
  var salt = [u8(0); 16]
  salt.copy_from(Random.bytes(16))
  Collector { register: Register.new(salt) }
}

// Room that's never used takes no memory, whereas a list that grows leaves its old space behind.
pub fn Collector.reserve(edit self, fleeces: Size) {
  @fleeces.reserve(fleeces)
  @register.reserve(fleeces)
}

pub fn Collector.add(edit self, take batch: Batch) {
  // A line that couldn't be read stops the run. Otherwise every fleece is added, with its name.
  claim if batch.listing.problem is not none { fails }
  claim if succeeds { @fleeces == old @fleeces + batch.fleeces }
  claim if succeeds {
    @register.names.all() == (old @register.names).all() + batch.listing.names.all()
  }

  listing = batch.listing
  for at, graded in batch.fleeces {
    @add_fleece(graded, listing.names.of(at), @lines + listing.fleece_lines[at])
  }

  @lines += listing.lines
  if listing.problem is some(problem) { fail BadLine { line: @lines, problem } }
}

// A fleece that was listed twice could be put in two lots, so a name may only be used once.
fn Collector.add_fleece(edit self, graded: Fleece, name: Str, line: Int) {
  claim if succeeds {
    @fleeces == old @fleeces + [graded]
      and @register.names.all() == (old @register.names).all() + [name.bytes]
  }

  if @register.add(name) is some(earlier) {
    stretch = @stretches.last_where(each => each.first_id <= earlier) else panic("0 starts one")
    fail BadLine { line, problem: :repeated_name(earlier + stretch.offset) }
  }

  offset = line - @fleeces.size
  if @stretches.last()?.offset != offset {
    @stretches.push(Stretch { first_id: @fleeces.size, offset })
  }

  @fleeces.push(graded)
}

pub fn Collector.finish(take self) -> Clip {
  claim never panics
  claim result.fleeces == old @fleeces and result.names.all() == (old @register.names).all()

  Clip { fleeces: @fleeces, names: @register.into_names() }
}
