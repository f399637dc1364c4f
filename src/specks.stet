// Specks are a few very fine readings that stand out from the undercoat's own tail. The outer
// coat's curve would stretch to reach them, and hide a split.
import ./bands
import ./histogram { Bin, count_fibers }
import ./mixture
import ./scale { min_spread_for }
import ./units { nanometers_per_micron }
import ./wool { finest_wool }

// Specks are under this many microns, and under this share of the wool. More may be a coat.
const max_microns = 10
const max_share = 0.05

// There are more of them than a coat's tail would have, by this many standard errors.
const min_errors = 2.5

// If the outer curve's spread is over this part of its mean, they also have to be this many times
// as dense as the widths just above them would be with one more fiber.
const broad_spread = 0.25
const min_drop = 3.0

// How many of the first bins hold specks.
pub fn count_speck_bins(bins: [Bin], step: F64) -> Size {
  for limit in reverse 6..=max_microns {
    below = bins.partition_point(bin => bin.width < F64(limit))
    if below == 0 { break }

    fibers = F64(count_fibers(bins[..below]))
    if Suspects { fibers, limit: F64(limit), rest: bins[below..], step }.are_specks() {
      return below
    }
  }

  0
}

// The fibers under `limit` microns, which may be specks. `rest` has all the others.
data Suspects { fibers: F64, limit: F64, rest: [Bin], step: F64 }

fn Suspects.are_specks(self) -> Bool {
  if not (@are_few() and @stand_out()) { return false }

  // A very broad population's own end stands out too, and without it that would look more distinct.
  // Telling takes a whole fit, so the quick test comes first.
  @stop_short() or not has_broad_fit(@rest, @step)
}

fn Suspects.are_few(self) -> Bool { @fibers < max_share * (@fibers + F64(count_fibers(@rest))) }

// The suspects are the first of three bands.
fn Suspects.stand_out(self) -> Bool {
  middle = @fibers_in_next(@units_spanned())
  last = @fibers_in_next(2.0 * @units_spanned()) - middle

  // Specks that lie far below the wool have an empty last band, and stand out all the same.
  counts = [@fibers, middle, max(last, @fibers)]
  bands.sag(counts, counts, depth: 0.0, errors: min_errors)
}

fn Suspects.stop_short(self) -> Bool {
  @fibers > min_drop * @units_spanned() * (@fibers_in_next(1.0) + 1.0)
}

// How many of the bands' units it takes to reach from the finest wool to the limit.
fn Suspects.units_spanned(self) -> F64 {
  ((@limit - F64(finest_wool / nanometers_per_micron)) / bands.unit_for(@step)).ceil()
}

// The fibers within this many units above the limit.
fn Suspects.fibers_in_next(self, unit_count: F64) -> F64 {
  end = @limit + unit_count * bands.unit_for(@step)
  F64(count_fibers(@rest[..@rest.partition_point(bin => bin.width < end)]))
}

fn has_broad_fit(bins: [Bin], step: F64) -> Bool {
  mixture.fit_two(bins, min_spread_for(step)) is some(fit)
    and fit.coarse.spread > broad_spread * fit.coarse.mean
}
