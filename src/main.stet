// The command line, and all of the program's input and output.
import cli
import cores
import io
import streams
import system
import ./clip { Clip, Collector }
import ./lots
import ./pieces
import ./report
import ./topping_up
import ./units { WidthLimit }
import ./yarn

// Grades two-coated fleeces. Each line of FILE, or of standard input, is a fleece's name, its
// weight in kilograms and its fibers' widths in microns, with commas between them.
data Options {
  file: cli.FileOrDash?,
  coarse: WidthLimit = 30,  // count the fibers that are wider than this as coarse
  yarns: cli.File?,         // propose lots for the yarns in this file
  top_up: Bool,             // add leftover fleeces to the lots that can take them (needs --yarns)
} where not top_up or yarns is not none, "--top-up needs --yarns"

Options is cli.Cli {
  file as "FILE", coarse as "-c --coarse MICRONS", yarns as "-y --yarns CSV"
}

type Input { reader: io.Reader, lines: streams.LineReader }

fn Input.next_batch(edit self) -> List<u8>? {
  if @lines.next(() => @reader.next()) { @lines.take_line_with_ending() } else { none }
}

// A core takes this much of the input at once. It reads a file in smaller parts, which stay in its
// cache.
const piece_bytes = 640 << 10
const read_bytes = 128 << 10

// Few fleeces have a shorter line than this. It only sets how much room is made at the start.
const short_line_bytes = 4096

// Grades on every core as the input arrives, so only a few pieces are in memory at once. Even a
// small file is read as a piece, since a Reader can't say whether its file shrank or was busy.
fn read_clip(path: Path?, coarse_limit: WidthLimit) -> Clip {
  named = path else {
    file = io.open_stdin() else return read_stream(io.stdin(), coarse_limit)
    if file.size() > 0 { return read_file(file, coarse_limit) }
    return read_stream(file.into_reader(), coarse_limit)
  }

  reader = io.reader(named)
  if (reader.size() else 0) > 0 { return read_file(io.open(named), coarse_limit) }
  read_stream(reader, coarse_limit)
}

// The cores read their pieces at the same time. Whatever the file gains meanwhile is left out.
fn read_file(file: io.File, coarse_limit: WidthLimit) -> Clip {
  size = file.size()
  var collector = Collector.new()
  collector.reserve(size / short_line_bytes)
  collected = cores.fold(
    pieces.cut(size, piece_bytes),
    :in_order,
    collector,
    piece => pieces.grade(file, piece, read_bytes, coarse_limit),
    Collector.add,
  )

  collected.finish()
}

// The cores take turns to read.
fn read_stream(take reader: io.Reader, coarse_limit: WidthLimit) -> Clip {
  lines = streams.LineReader.new_batching(system.no_limit)
  (collected, _) = cores.fold_stream(
    Input { reader, lines },
    Input.next_batch,
    :in_order,
    Collector.new(),
    text => clip.grade_batch(text, coarse_limit),
    Collector.add,
  )

  collected.finish()
}

fn complain(exit_code: u8, message: Str) -> u8 {
  io.report(exit_code, "fleece-grader: {system.unquoted_line(message)}")
}

fn run(options: Options) -> u8 {
  // The yarns come first, so that a mistake in them is found before the long work.
  yarns = if options.yarns is some(file) { yarn.parse(io.read(file.path())) } else { none }
  graded = read_clip(options.file?.path(), options.coarse)
  plan = yarns.map(targets => {
    sorted = lots.sort_into_lots(graded.fleeces, targets)
    if options.top_up { topping_up.top_up(sorted, graded.fleeces, targets) } else { sorted }
  })

  io.with_stdout(add => {
    report.grades(graded, options.coarse, add)
    if plan is some(proposed) and yarns is some(targets) {
      report.proposal(proposed, graded, targets, add)
    }
  }) catch e {
    return complain(3, "the output is incomplete: {e}")
  }

  0
}

fn main() -> u8 {
  options = cli.read<Options>("fleece-grader") catch e { return cli.report(e) }
  run(options) catch failure {
    match failure {
      clip.BadLine(bad) => complain(1, "fleeces: {bad.message()}")
      yarn.BadYarns(bad) => complain(1, "yarns: {bad.message}")
      io.Error(e) => complain(2, "{e}")
      pieces.FileShrank(e) => complain(2, "{e}")
      streams.LineTooLong(_) => panic("lines have no limit")
    }
  }
}
