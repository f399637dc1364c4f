// The plain version of src/report.stet, which makes the whole text in memory.
import unicode
import ./blend
import ./coats { Coat }
import ./fleece { Fleece }
import ./lots { Lot, Plan }
import ./names { Names }
import ./plain_blend
import ./units { Microns, WidthLimit }
import ./yarn { Yarn }

pub fn grades(fleeces: [Fleece], names: Names, coarse_limit: WidthLimit) -> Text {
  var rows: List<List<Text>> = [
    ["fleece", "kg", "fibers", "mean µm", "coarse", "coarse %", "undercoat", "outer coat"],
  ]
  for id, graded in fleeces { rows.push(grade_row(graded, names.of(id))) }

  "{count_fleeces(fleeces.size)} graded. Fibers above {coarse_limit} µm are coarse.\n\n"
    + unicode.format_table(rows, [:left, :right, :right, :right, :right, :right])
}

fn grade_row(graded: Fleece, name: Str) -> List<Text> {
  figures: List<Text> = [
    name,
    "{graded.weight()}",
    "{graded.measures.fibers}",
    "{graded.rounded_mean()}",
    "{graded.measures.coarse_fibers}",
    "{graded.rounded_coarse_share()}",
  ]
  match graded.coats {
    :split(split) => figures + [describe_coat(split.undercoat()), describe_coat(split.outer_coat())]
    :no_split(doubt) => figures + ["no split: {doubt.message}"]
  }
}

fn describe_coat(coat: Coat) -> Text {
  "{coat.share.text().pad_start(5)}% at {coat.mean} ± {coat.spread} µm"
}

// A table of lots for each yarn, under that yarn's limits, and then the fleeces that are left over.
pub fn proposal(plan: Plan, fleeces: [Fleece], names: Names, yarns: [Yarn]) -> Text {
  var text = ""
  for yarn_id, yarn in yarns {
    var rows = List<List<Text>>()
    for at, lot in plan.lots {
      if lot.yarn == yarn_id { rows.push(lot_row(at + 1, lot, fleeces, names, yarn)) }
    }

    wanted = yarn.max_lots.map(most => " of {most.with_commas()} wanted") else ""
    text.add("\n{yarn.name}: {rows.size.with_noun("lot", "lots")}{wanted}\n")
    heading: List<List<Text>> = [
      ["lot", "kg", "mean µm", "coarse %", "undercoat %"]
        + if_blended(yarn, ["blend µm", "blend coarse %", "blend undercoat %"])
        + ["fleeces"],
      limits_row(yarn),
    ]
    text.add(unicode.format_table(heading + rows, []))
  }

  text + left_over(plan.left_over, fleeces, names, yarns)
}

fn if_blended(yarn: Yarn, cells: List<Text>) -> List<Text> {
  if blend_limits(yarn).all(cell => cell == "any") { [] } else { cells }
}

fn blend_limits(yarn: Yarn) -> List<Text> {
  [
    describe_limits(yarn.blend_min_mean, yarn.blend_max_mean),
    describe_limits(none, yarn.blend_max_coarse),
    describe_limits(yarn.blend_min_undercoat, yarn.blend_max_undercoat),
  ]
}

fn limits_row(yarn: Yarn) -> List<Text> {
  [
    "limits",
    "{yarn.min_kg} to {yarn.max_kg}",
    describe_limits(yarn.min_mean, yarn.max_mean),
    describe_limits(none, yarn.max_coarse),
    describe_limits(yarn.min_undercoat, yarn.max_undercoat),
  ] + if_blended(yarn, blend_limits(yarn))
}

fn describe_limits<T: Shown + Copy>(least: T?, most: T?) -> Text {
  match (least, most) {
    (some(low), some(high)) => "{low} to {high}"
    (some(low), none) => "at least {low}"
    (none, some(high)) => "at most {high}"
    (none, none) => "any"
  }
}

fn lot_row(number: Int, lot: Lot, fleeces: [Fleece], names: Names, yarn: Yarn) -> List<Text> {
  members = lot.members.map(id => fleeces[id])
  [
    "{number}",
    "{blend.weigh(lot.members, fleeces)}",
    describe_range(members.map(member => member.rounded_mean())),
    describe_range(members.map(member => member.rounded_coarse_share())),
    describe_undercoats(members),
  ]
    + if_blended(yarn, [
      describe_average(members, member => member.rounded_mean().units),
      describe_average(members, member => member.rounded_coarse_share().units),
      describe_average(members, member => member.undercoat_share()?.units),
    ])
    + [lot.members.map(id => names.of(id)).join(", ")]
}

fn describe_average(members: [Fleece], hundredths: fn(Fleece) -> Int?) -> Text {
  var total = i128(0), grams = i128(0)
  for member in members {
    figure = hundredths(member) else return "no split"
    total += i128(figure) * member.weight().units
    grams += member.weight().units
  }

  "{Microns.units(Int(total.div_round(grams, :half_up) else panic("a lot is never empty")))}"
}

fn describe_range<T: Shown + Ordered + Copy>(values: [T]) -> Text {
  (some(low), some(high)) = (values.min(), values.max()) else panic("a lot is never empty")
  if low < high { "{low} to {high}" } else { "{low}" }
}

fn describe_undercoats(members: [Fleece]) -> Text {
  shares = members.filter_map(member => member.undercoat_share())
  if shares.is_empty() { return "no split" }

  range = describe_range(shares)
  if shares.size < members.size { "{range} or no split" } else { range }
}

fn left_over(ids: [Size], fleeces: [Fleece], names: Names, yarns: [Yarn]) -> Text {
  var rows = List<List<Text>>()
  for id in ids {
    suited = yarns.filter(yarn => plain_blend.suits(fleeces[id], yarn)).map(yarn => {
      if plain_blend.meets_blend_limits([fleeces[id]], yarn) {
        yarn.name
      } else {
        "{yarn.name} (in a blend)"
      }
    })

    rows.push([
      names.of(id),
      "suits {if suited.is_empty() { "no yarn" } else { suited.join(", ") }}",
    ])
  }

  "\n{count_fleeces(ids.size)} left over\n" + unicode.format_table(rows, [])
}

fn count_fleeces(count: Int) -> Text { count.with_noun("fleece", "fleeces") }
