// A spinner's targets for one yarn, and the file that lists them.
import csv
import ./blend { Blend }
import ./fleece { Fleece, Measures }
import ./names { key_of }
import ./units { Percent, Weight, WidthLimit }

pub type YarnName = Text where is_printable(it), "can't be blank or have control characters"

fn is_printable(name: Str) -> Bool {
  not name.is_empty() and not name.chars.any(c => c.is_unsafe_to_print())
}

// The weights and the blend limits are for a whole lot, and the rest are for each fleece in it. All
// include their ends.
pub data Yarn {
  name: YarnName,
  min_kg: Weight,
  max_kg: Weight,
  max_lots: Size? = none,
  min_mean: WidthLimit? = none,
  max_mean: WidthLimit? = none,
  max_coarse: Percent? = none,
  min_undercoat: Percent? = none,
  max_undercoat: Percent? = none,
  blend_min_mean: WidthLimit? = none,
  blend_max_mean: WidthLimit? = none,
  blend_max_coarse: Percent? = none,
  blend_min_undercoat: Percent? = none,
  blend_max_undercoat: Percent? = none,
}

Yarn is csv.Csv { name as "yarn" }

// Whether a fleece may go in a lot of this yarn. The report lists a leftover fleece's yarns by
// this.
pub fn Yarn.suits(self, fleece: Fleece) -> Bool {
  fleece.measures.has_wool
    and fleece.weight() <= @max_kg
    and @allows_figures(fleece)
    and (fleece.coats is :split(_) or not @blends_undercoat())
}

// Whether a fleece meets the limits on each fleece.
pub fn Yarn.allows_figures(self, fleece: Fleece) -> Bool {
  claim result == is_within_limits(fleece, self)

  @allows_mean(fleece.measures) and @allows_coarse(fleece.measures) and @allows_coats(fleece)
}

// What the limits mean. A limit's `units` are hundredths of a micron or of a percent.
pub spec fn is_within_limits(fleece: Fleece, yarn: Yarn) -> Bool {
  Measures { fibers, coarse_fibers, total_width, .. } = fleece.measures
  (if yarn.min_mean is some(mean) { total_width >= fibers * mean.units * 10 })
    and (if yarn.max_mean is some(mean) { total_width <= fibers * mean.units * 10 })
    and (if yarn.max_coarse is some(share) { coarse_fibers * 10_000 <= fibers * share.units })
    and (if yarn.min_undercoat is some(share) {
      fleece.coats is :split(split) and split.undercoat().share >= share
    })
    and (if yarn.max_undercoat is some(share) {
      fleece.coats is :split(split) and split.undercoat().share <= share
    })
}

fn Yarn.allows_mean(self, measures: Measures) -> Bool {
  Measures { fibers, total_width, .. } = measures
  if @min_mean is some(mean) and total_width < total_at(mean, fibers) { return false }
  if @max_mean is some(mean) and total_width > total_at(mean, fibers) { return false }
  true
}

fn total_at(mean: WidthLimit, fibers: Size) -> i128 { i128(units.to_nanometers(mean)) * fibers }

fn Yarn.allows_coarse(self, measures: Measures) -> Bool {
  share = @max_coarse else return true
  i128(measures.coarse_fibers) * 10_000 <= i128(measures.fibers) * share.units
}

// A fleece with no split has no known share of undercoat, so it meets no limit on one.
fn Yarn.allows_coats(self, fleece: Fleece) -> Bool {
  share = fleece.undercoat_share() else return @min_undercoat is none and @max_undercoat is none
  (@min_undercoat else 0) <= share <= (@max_undercoat else 100)
}

pub fn Yarn.is_blended(self) -> Bool {
  @blend_min_mean is not none
    or @blend_max_mean is not none
    or @blend_max_coarse is not none
    or @blends_undercoat()
}

pub fn Yarn.blends_undercoat(self) -> Bool {
  @blend_min_undercoat is not none or @blend_max_undercoat is not none
}

// Whether a lot meets the limits on its weight and on its blend.
pub fn Yarn.allows_lot(self, lot: Blend) -> Bool {
  @min_kg.units <= lot.grams <= @max_kg.units and @allows_blend(lot)
}

// Whether a fleece's printed figures meet the blend limits.
pub fn Yarn.allows_alone(self, fleece: Fleece) -> Bool { @allows_blend(Blend {}.plus(fleece)) }

fn Yarn.allows_blend(self, lot: Blend) -> Bool {
  if @blend_min_mean is some(mean) and lot.mean < lot.grams * mean.units { return false }
  if @blend_max_mean is some(mean) and lot.mean > lot.grams * mean.units { return false }
  if @blend_max_coarse is some(share) and lot.coarse > lot.grams * share.units { return false }

  undercoat = lot.undercoat else return not @blends_undercoat()
  if @blend_min_undercoat is some(share) and undercoat < lot.grams * share.units { return false }
  if @blend_max_undercoat is some(share) and undercoat > lot.grams * share.units { return false }
  true
}

pub data BadYarns { message: Text }

const optional_columns: [Str] = [
  "max_lots", "min_mean", "max_mean", "max_coarse", "min_undercoat", "max_undercoat",
  "blend_min_mean", "blend_max_mean", "blend_max_coarse", "blend_min_undercoat",
  "blend_max_undercoat",
]

pub fn parse(file: [u8]) -> List<Yarn> {
  text = file.utf8() else fail BadYarns { message: "the file isn't UTF-8" }
  read_rows(text) catch failure {
    match failure {
      BadYarns(bad) => fail bad
      csv.ParseError(e) => fail BadYarns { message: "{e}" }
      csv.RecordError(e) => fail BadYarns { message: "{e}" }
    }
  }
}

fn read_rows(text: Str) -> List<Yarn> {
  var rows = csv.named_reader(text, ','), yarns = List<Yarn>(), names = Set<Text>()
  check_columns(rows.names)
  while rows.next() {
    if rows.row.all(cell => cell.is_blank()) { continue }

    yarn =
      rows.decode<Yarn>(csv.RecordOptions { allow_missing: optional_columns, trim_cells: true })
    if yarn.backward_range() is some((low, high)) {
      fail BadYarns { message: "{low} is above {high}, on line {rows.line}" }
    }

    if not names.add(key_of(yarn.name)) {
      fail BadYarns { message: "an earlier yarn has the same name, on line {rows.line}" }
    }

    yarns.push(yarn)
  }

  yarns
}

// These are all that `trim_cells` removes from a heading.
const heading_padding = ascii_set(" \t")

// Most columns are optional, so a misspelled one would otherwise drop its limit without a word.
fn check_columns(padded: [Text]) {
  known = csv.column_names<Yarn>()
  headings = padded.map(cell => cell.trim_chars(heading_padding))
  for heading in headings {
    if not known.has(heading) {
      fail BadYarns { message: "the column \"{heading}\" isn't one of {known.join(", ")}" }
    }
  }

  for column in known {
    if not optional_columns.has(column) and not headings.has(column) {
      fail BadYarns { message: "the column \"{column}\" is missing" }
    }
  }
}

fn Yarn.backward_range(self) -> (Str, Str)? {
  if @min_kg > @max_kg { return ("min_kg", "max_kg") }
  if is_backward(@min_mean, @max_mean) { return ("min_mean", "max_mean") }
  if is_backward(@min_undercoat, @max_undercoat) { return ("min_undercoat", "max_undercoat") }
  if is_backward(@blend_min_mean, @blend_max_mean) { return ("blend_min_mean", "blend_max_mean") }
  if is_backward(@blend_min_undercoat, @blend_max_undercoat) {
    return ("blend_min_undercoat", "blend_max_undercoat")
  }

  none
}

fn is_backward<T: Ordered>(least: T?, most: T?) -> Bool {
  least is some(low) and most is some(high) and low > high
}
