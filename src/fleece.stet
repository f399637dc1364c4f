// A graded fleece: all that's kept of it, apart from its name, once its fibers have been counted
// and fitted.
import ./coats { Coats }
import ./fibers
import ./forecast { Forecast }
import ./sample { Sample }
import ./units { Microns, Nanometers, Percent, PercentPoints, Weight, WidthLimit }
import ./wool { is_wool }

pub data Fleece { measures: Measures, coats: Coats }

// What's known of a fleece before its fit. These take in every width, even dust and kemp.
pub data Measures {
  weight: Weight,
  fibers: Size,
  coarse_fibers: Size,
  total_width: Int,  // This is in nanometers.
  has_wool: Bool,    // It may be all dust and kemp, as when it was measured in the wrong unit.
} where fibers > 0, coarse_fibers <= fibers, total_width >= 0

pub fn measure(weight: Weight, widths: [Nanometers], coarse_limit: WidthLimit) -> Measures {
  claim result.weight == weight
  claim result.fibers == widths.size and result.total_width == widths.sum()
  claim result.coarse_fibers == widths.count(width => width > coarse_limit.units * 10)
  claim result.has_wool == widths.any(width => 5000 <= width <= 90_000)

  Measures {
    weight,
    fibers: widths.size,
    coarse_fibers: fibers.count_wider(widths, units.to_nanometers(coarse_limit)),
    total_width: fibers.total_width(widths),
    has_wool: widths.any(is_wool),
  }
}

pub fn grade(measures: Measures, sample: Sample, forecast: Forecast) -> Fleece {
  claim result.measures == measures and result.coats == coats.separate(sample, forecast)

  Fleece { measures, coats: coats.separate(sample, forecast) }
}

pub inline fn Fleece.weight(self) -> Weight { @measures.weight }

pub fn Fleece.rounded_mean(self) -> Microns {
  Measures { fibers: count, total_width, .. } = @measures
  Microns.from_ratio(total_width, count * units.nanometers_per_micron, :half_up)
    else panic("a mean is no more than the widest fiber")
}

pub fn Fleece.rounded_coarse_share(self) -> Percent {
  PercentPoints.from_ratio(100 * @measures.coarse_fibers, @measures.fibers, :half_up)
    else panic("a share is at most 100%")
}

pub fn Fleece.undercoat_share(self) -> Percent? {
  if @coats is :split(split) { split.undercoat().share } else { none }
}

test "a fleece's figures are rounded to the nearest hundredth" {
  widths: List<Nanometers> = [20_000, 30_010, 45_010]
  graded = grade(measure(2.1, widths, 30), Sample.new(widths), :unknown)
  expect graded.measures.coarse_fibers == 2 and graded.coats == :no_split(:small_sample)
  expect graded.rounded_mean() == 31.67 and graded.rounded_coarse_share() == 66.67
}
