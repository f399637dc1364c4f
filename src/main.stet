// The command line, and all of the program's input and output.
import cli
import cores
import io
import streams
import system
import ./clip { Clip }
import ./lots
import ./report
import ./units { WidthLimit }
import ./yarn

// Grades two-coated fleeces. Each line of FILE, or of standard input, is a fleece's name, its
// weight in kilograms and its fibers' widths in microns, with commas between them.
data Options {
  file: cli.FileOrDash?,
  coarse: WidthLimit = 30,  // count the fibers that are wider than this as coarse
  yarns: cli.File?,         // propose lots for the yarns in this file
}

Options is cli.Cli {
  file as "FILE", coarse as "-c --coarse MICRONS", yarns as "-y --yarns CSV"
}

type Input { reader: io.Reader, lines: streams.LineReader }

fn Input.next_batch(edit self) -> List<u8>? {
  if @lines.next(() => @reader.next()) { @lines.take_line_with_ending() } else { none }
}

// Grades on every core as the input arrives, so only a few batches are in memory at once.
fn read_clip(path: Path?, coarse_limit: WidthLimit) -> Clip {
  lines = streams.LineReader.new_batching(system.no_limit)
  (graded, _) = cores.fold_stream(
    Input { reader: io.reader_or_stdin(path), lines },
    Input.next_batch,
    :in_order,
    Clip.new(),
    text => clip.grade_batch(text, coarse_limit),
    Clip.add,
  )

  graded
}

fn complain(exit_code: u8, message: Str) -> u8 {
  io.report(exit_code, "fleece-grader: {system.unquoted_line(message)}")
}

fn run(options: Options) -> Text {
  // The yarns come first, so that a mistake in them is found before the long work.
  yarns = if options.yarns is some(file) { yarn.parse(io.read(file.path())) } else { none }
  graded = read_clip(options.file?.path(), options.coarse)
  grades = report.grades(graded.fleeces, options.coarse)
  targets = yarns else return grades

  plan = lots.sort_into_lots(graded.fleeces, targets)
  grades + report.proposal(plan, graded.fleeces, targets)
}

fn main() -> u8 {
  options = cli.read<Options>("fleece-grader") catch e { return cli.report(e) }
  output = run(options) catch failure {
    return match failure {
      clip.BadLine(bad) => complain(1, "fleeces: {bad.message()}")
      yarn.BadYarns(bad) => complain(1, "yarns: {bad.message}")
      io.Error(e) => complain(2, "{e}")
      streams.LineTooLong(_) => panic("lines have no limit")
    }
  }

  io.with_stdout(add => add(output)) catch e { return complain(3, "the output is incomplete: {e}") }

  0
}
