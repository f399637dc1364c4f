// A graded fleece: all that's kept of it, apart from its name, once its fibers have been counted
// and fitted.
import ./coats { Coats }
import ./fibers
import ./forecast { Forecast }
import ./sample { Sample }
import ./units { Microns, Percent, PercentPoints, Weight, WidthLimit }

pub data Fleece {
  weight: Weight,
  fibers: Size,
  coarse_fibers: Size,
  total_width: Int,  // This is in nanometers.
  coats: Coats,
} where fibers > 0, coarse_fibers <= fibers

pub fn grade(
  weight: Weight,
  sample: Sample,
  forecast: Forecast,
  coarse_limit: WidthLimit,
) -> Fleece {
  require not sample.widths.is_empty()
  claim result.weight == weight and result.coats == coats.separate(sample, forecast)
  claim result.fibers == sample.widths.size and result.total_width == sample.widths.sum()
  claim result.coarse_fibers == sample.widths.count(width => width > coarse_limit.units * 10)

  Fleece {
    weight,
    fibers: sample.widths.size,
    coarse_fibers: fibers.count_coarse(sample.widths, units.to_nanometers(coarse_limit)),
    total_width: fibers.total_width(sample.widths),
    coats: coats.separate(sample, forecast),
  }
}

pub fn Fleece.rounded_mean(self) -> Microns {
  Microns.from_ratio(@total_width, @fibers * units.nanometers_per_micron, :half_up)
    else panic("a mean is no more than the widest fiber")
}

pub fn Fleece.rounded_coarse_share(self) -> Percent {
  PercentPoints.from_ratio(100 * @coarse_fibers, @fibers, :half_up)
    else panic("a share is at most 100%")
}

pub fn Fleece.undercoat_share(self) -> Percent? {
  if @coats is :split(split) { split.undercoat().share } else { none }
}

test "a fleece's figures are rounded to the nearest hundredth" {
  graded = grade(2.1, Sample.new([20_000, 30_010, 45_010]), :unknown, 30)
  expect graded.coarse_fibers == 2 and graded.coats == :no_split(:small_sample)
  expect graded.rounded_mean() == 31.67 and graded.rounded_coarse_share() == 66.67
}
