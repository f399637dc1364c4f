// The text that the command prints.
import io
import ./blend { Blend }
import ./clip { Clip }
import ./coats { Coat }
import ./columns { Sheet }
import ./lots { Lot, Plan }
import ./units { Kilograms, PercentPoints, WidthLimit }
import ./yarn { Yarn }

pub fn grades(clip: Clip, coarse_limit: WidthLimit, add: fn([u8]) fails io.Error) {
  add("{count_fleeces(clip.fleeces.size)} graded. Fibers above {coarse_limit} µm are coarse.\n\n")
  columns.print(1 + clip.fleeces.size, (edit sheet, row) => {
    if row == 0 { grades_heading(edit sheet) } else { grade_row(edit sheet, clip, row - 1) }
  }, add)
}

fn grades_heading(edit sheet: Sheet) {
  sheet.add("fleece")
  sheet.next_cell()
  for heading in ["kg", "fibers", "mean µm", "coarse", "coarse %"] { sheet.right_cell(heading) }
  text_cells(edit sheet, ["undercoat", "outer coat"])
}

fn text_cells(edit sheet: Sheet, cells: [Text]) {
  for at, cell in cells {
    if at > 0 { sheet.next_cell() }
    sheet.add(cell)
  }
}

fn grade_row(edit sheet: Sheet, clip: Clip, id: Size) {
  graded = clip.fleeces[id]
  sheet.add(clip.names.of(id))
  sheet.next_cell()
  sheet.decimal_cell<Kilograms>(graded.weight())
  sheet.number_cell(graded.measures.fibers, places: 0)
  sheet.decimal_cell(graded.rounded_mean())
  sheet.number_cell(graded.measures.coarse_fibers, places: 0)
  sheet.decimal_cell<PercentPoints>(graded.rounded_coarse_share())
  match graded.coats {
    :split(split) => {
      describe_coat(edit sheet, split.undercoat())
      sheet.next_cell()
      describe_coat(edit sheet, split.outer_coat())
    }
    :no_split(doubt) => {
      sheet.add_simple("no split: ")
      sheet.add(doubt.message)
    }
  }
}

fn describe_coat(edit sheet: Sheet, coat: Coat) {
  if coat.share < 10 { sheet.add_simple(" ") }
  sheet.add_decimal<PercentPoints>(coat.share)
  sheet.add_simple("% at ")
  sheet.add_decimal(coat.mean)
  sheet.add_simple(" ± ")
  sheet.add_decimal(coat.spread)
  sheet.add_simple(" µm")
}

// A table of lots for each yarn, under that yarn's limits, and then the fleeces that are left over.
pub fn proposal(plan: Plan, clip: Clip, yarns: [Yarn], add: fn([u8]) fails io.Error) {
  for yarn_id, yarn in yarns {
    var made = List<Size>()
    for at, lot in plan.lots {
      if lot.yarn == yarn_id { made.push(at) }
    }

    wanted = yarn.max_lots.map(most => " of {most.with_commas()} wanted") else ""
    add("\n{yarn.name}: {made.size.with_noun("lot", "lots")}{wanted}\n")
    columns.print(
      2 + made.size,
      (edit sheet, row) => match row {
        0 => text_cells(edit sheet, lots_heading(yarn))
        1 => text_cells(edit sheet, limits_row(yarn))
        else => lot_row(edit sheet, made[row - 2] + 1, plan.lots[made[row - 2]], clip, yarn)
      },
      add,
    )
  }

  add("\n{count_fleeces(plan.left_over.size)} left over\n")
  columns.print(plan.left_over.size, (edit sheet, row) => {
    left_over_row(edit sheet, clip, plan.left_over[row], yarns)
  }, add)
}

fn lots_heading(yarn: Yarn) -> List<Text> {
  var cells: List<Text> = ["lot", "kg", "mean µm", "coarse %", "undercoat %"]
  if yarn.is_blended() { cells += ["blend µm", "blend coarse %", "blend undercoat %"] }
  cells + ["fleeces"]
}

fn limits_row(yarn: Yarn) -> List<Text> {
  cells: List<Text> = [
    "limits",
    "{yarn.min_kg} to {yarn.max_kg}",
    describe_limits(yarn.min_mean, yarn.max_mean),
    describe_limits(none, yarn.max_coarse),
    describe_limits(yarn.min_undercoat, yarn.max_undercoat),
  ]
  if not yarn.is_blended() { return cells }

  cells + [
    describe_limits(yarn.blend_min_mean, yarn.blend_max_mean),
    describe_limits(none, yarn.blend_max_coarse),
    describe_limits(yarn.blend_min_undercoat, yarn.blend_max_undercoat),
  ]
}

fn describe_limits<T: Shown + Copy>(least: T?, most: T?) -> Text {
  match (least, most) {
    (some(low), some(high)) => "{low} to {high}"
    (some(low), none) => "at least {low}"
    (none, some(high)) => "at most {high}"
    (none, none) => "any"
  }
}

fn lot_row(edit sheet: Sheet, number: Int, lot: Lot, clip: Clip, yarn: Yarn) {
  sheet.add_number(number, places: 0)
  sheet.next_cell()
  sheet.add_decimal(blend.weigh(lot.members, clip.fleeces))
  sheet.next_cell()
  describe_range(edit sheet, lot.members.map(id => clip.fleeces[id].rounded_mean()))
  sheet.next_cell()
  describe_range<PercentPoints>(
    edit sheet,
    lot.members.map(id => clip.fleeces[id].rounded_coarse_share()),
  )
  sheet.next_cell()
  shares = lot.members.filter_map(id => clip.fleeces[id].undercoat_share())
  if not shares.is_empty() { describe_range<PercentPoints>(edit sheet, shares) }
  if shares.size < lot.members.size {
    sheet.add(if shares.is_empty() { "no split" } else { " or no split" })
  }

  sheet.next_cell()
  if yarn.is_blended() { blend_cells(edit sheet, blend.of(lot.members, clip.fleeces)) }
  for at, id in lot.members {
    if at > 0 { sheet.add_simple(", ") }
    sheet.add(clip.names.of(id))
  }
}

fn blend_cells(edit sheet: Sheet, lot: Blend) {
  sheet.add_decimal(lot.rounded_mean())
  sheet.next_cell()
  sheet.add_decimal(lot.rounded_coarse_share())
  sheet.next_cell()
  match lot.rounded_undercoat_share() {
    some(share) => sheet.add_decimal(share)
    none => sheet.add_simple("no split")
  }

  sheet.next_cell()
}

fn describe_range<D: Decimal>(edit sheet: Sheet, values: [D]) {
  (some(low), some(high)) = (values.min(), values.max()) else panic("a lot is never empty")
  sheet.add_decimal(low)
  if low < high {
    sheet.add_simple(" to ")
    sheet.add_decimal(high)
  }
}

fn left_over_row(edit sheet: Sheet, clip: Clip, id: Size, yarns: [Yarn]) {
  graded = clip.fleeces[id]
  sheet.add(clip.names.of(id))
  sheet.next_cell()
  sheet.add_simple("suits ")
  var suits_any = false
  for yarn in yarns {
    if not yarn.suits(graded) { continue }
    if suits_any { sheet.add_simple(", ") }
    sheet.add(yarn.name)
    if yarn.is_blended() and not yarn.allows_alone(graded) { sheet.add_simple(" (in a blend)") }
    suits_any = true
  }

  if not suits_any { sheet.add_simple("no yarn") }
}

fn count_fleeces(count: Int) -> Text { count.with_noun("fleece", "fleeces") }
