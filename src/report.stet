// The text that the command prints.
import unicode
import ./coats { Coat }
import ./fleece { Fleece }
import ./units { WidthLimit }

pub fn grades(fleeces: [Fleece], coarse_limit: WidthLimit) -> Text {
  var rows: List<List<Text>> = [
    ["fleece", "kg", "fibers", "mean µm", "coarse", "coarse %", "undercoat", "outer coat"],
  ]
  for graded in fleeces { rows.push(grade_row(graded)) }

  "{count_fleeces(fleeces.size)} graded. Fibers above {coarse_limit} µm are coarse.\n\n"
    + unicode.format_table(rows, [:left, :right, :right, :right, :right, :right])
}

fn grade_row(graded: Fleece) -> List<Text> {
  figures: List<Text> = [
    graded.name,
    "{graded.weight}",
    "{graded.fibers}",
    "{graded.rounded_mean()}",
    "{graded.coarse_fibers}",
    "{graded.rounded_coarse_share()}",
  ]
  match graded.coats {
    :split(split) => figures + [describe_coat(split.undercoat), describe_coat(split.outer_coat)]
    :no_split(doubt) => figures + ["no split: {doubt.message}"]
  }
}

fn describe_coat(coat: Coat) -> Text {
  "{coat.share.text().pad_start(5)}% at {coat.mean.to_fixed(1)} ± {coat.spread.to_fixed(1)} µm"
}

fn count_fleeces(count: Int) -> Text { count.with_noun("fleece", "fleeces") }
