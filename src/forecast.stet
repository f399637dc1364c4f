// Says what fitting a sample would find, from a rehearsal of the fit. If it estimates that a
// rounding error could change that, it leaves the sample to the real fit.
import ./curve { Curve, Pair, Range }
import ./evidence { evidence_from, min_evidence }
import ./mixture { is_same_fit, starting_shares }
import ./rehearsal { Ending, Start }
import ./sample { Sample }
import ./sketch { Sketch }

pub type Forecast =
  | one_population      // No start leads to enough evidence for two curves.
  | first_start(Range)  // The first start's fit has enough, and the other starts end at it too.
  | unknown

// Returns a forecast for each sample. It's quickest with dozens of them.
pub fn forecast_all(samples: [Sample]) -> List<Forecast> {
  // Each forecast is in its own sample's place.
  claim result.size == samples.size and every at, found in result {
    found is :unknown or any conclude(sample, _, _) returned concluded {
      identical(sample, samples[at]) and identical(concluded, found)
    }
  }

  // Each sketch has three starts in a row, and is concluded with the sample that it was made from.
  claim before rehearsal.run_all(outlines, runs) {
    runs.size == 3 * outlines.size and every at, run in runs { run.sketch == at / 3 }
  }

  claim before conclude(sample, sketch, _) { identical(sketch, Sketch.new(sample.bins)) }

  var rehearsed = List<Size>(), sketches = List<Sketch>(), starts = List<Start>()
  for at, sample in samples {
    invariant rehearsed.size == sketches.size and every number, from in rehearsed {
      from < at
        and samples[from].bins.size >= 2
        and identical(sketches[number], Sketch.new(samples[from].bins))
    }

    if sample.bins.size < 2 { continue }

    sketch = Sketch.new(sample.bins)
    if not can_rehearse(sketch, sample) { continue }

    for curves in starting_curves(sample, sketch) {
      starts.push(Start { sketch: sketches.size, curves, min_spread: sample.min_spread() })
    }

    rehearsed.push(at)
    sketches.push(sketch)
  }

  endings = rehearsal.run_all(sketches, starts)
  var forecasts = List.filled(samples.size, Forecast.unknown)
  for number, at in rehearsed {
    forecasts[at] =
      conclude(samples[at], sketches[number], endings.chunk(number, starting_shares.size))
  }

  forecasts
}

// A sketch's 32-bit logarithms would be too rough for widths that are nearly equal, or nearly 0.
// And a symmetrical sample can leave a run balanced, for rounding errors alone to tip.
fn can_rehearse(sketch: Sketch, sample: Sample) -> Bool {
  sketch.variance.sqrt() > 0.01 * sketch.center
    and sample.bins[0].width > 0.001 * sketch.center
    and sketch.skewness().abs() > 1e-3
}

// Makes the cuts that `mixture.starting_curves` does, all in one pass over the bins.
fn starting_curves(sample: Sample, sketch: Sketch) -> List<Pair> {
  claim result.size == starting_shares.size

  (bins, all_fibers) = (sample.bins, F64(sample.binned_fibers))
  var starts = List<Pair>(), cut: Size = 0, fibers = 0.0, distance = 0.0, squares = 0.0
  for share in starting_shares {
    while cut < bins.size - 1 and fibers < share * all_fibers {
      (count, from_center) = (F64(bins[cut].fibers), bins[cut].width - sketch.center)
      fibers += count
      distance += count * from_center
      squares += count * from_center * from_center
      cut += 1
    }

    above = [all_fibers - fibers, -distance, all_fibers * sketch.variance - squares]
    starts.push([
      to_curve([fibers, distance, squares], sample, sketch),
      to_curve(above, sample, sketch),
    ])
  }

  starts
}

// The curve for some of the fibers, given their moments about the center.
fn to_curve(moments: [F64; 3], sample: Sample, sketch: Sketch) -> Curve {
  [fibers, distance, squares] = moments
  shift = distance / fibers
  Curve {
    share: fibers / F64(sample.binned_fibers),
    mean: sketch.center + shift,
    spread: max(squares / fibers - shift * shift, sample.min_spread().powi(2)).sqrt(),
  }
}

// A run isn't trusted if it may have strayed this many microns from the real one, or if it was
// still moving this far in a round when it ran out of them.
const max_drift = 0.01
const max_last_movement = 0.02

// Nor is one that rounding may have tipped toward another fit. One that can lead to a split is held
// to less, which costs little, since distinct coats seldom slow down before they settle.
const max_tipping = 1.5e-3
const max_tipping_for_split = 2e-4

fn is_trusted(ending: Ending) -> Bool {
  ending.drift < max_drift and ending.movement < max_last_movement and ending.tipping < max_tipping
}

fn conclude(sample: Sample, sketch: Sketch, endings: [Ending]) -> Forecast {
  // A rehearsal only speaks for the real fit if its evidence is more than 4 from the threshold.
  claim if result is :first_start(_) { rehearsed_evidence(sample, sketch, endings[0]) > 14.0 }
  claim if result is :one_population {
    every ending in endings { rehearsed_evidence(sample, sketch, ending) < 6.0 }
  }

  if not endings.all(is_trusted) { return :unknown }

  // No round lowers the likelihood, so a real run that stopped sooner would have less evidence.
  (fibers, baseline) = (sample.binned_fibers, sketch.one_population_score(sample.min_spread()))
  margin = 4.0 + 1e-4 * F64(fibers)
  first = evidence_from(F64(fibers) * (sketch.score(endings[0].latest) - baseline), fibers)
  prove margin >= 4.0 and identical(first, rehearsed_evidence(sample, sketch, endings[0]))
  prove min_evidence + margin >= 14.0
  if first > min_evidence + margin {
    range = common_range(endings) else return :unknown
    return :first_start(range)
  }

  var most = first
  for at, ending in endings[1..] {
    invariant every done in endings[..at + 1] {
      if most < 6.0 { rehearsed_evidence(sample, sketch, done) < 6.0 }
    }

    most = max(most, evidence_from(F64(fibers) * (sketch.score(ending.latest) - baseline), fibers))
  }

  if most < min_evidence - margin { :one_population } else { :unknown }
}

spec fn rehearsed_evidence(sample: Sample, sketch: Sketch, ending: Ending) -> F64 {
  fibers = F64(sample.binned_fibers)
  gain = fibers * (sketch.score(ending.latest) - sketch.one_population_score(sample.min_spread()))
  2.0 * gain - 3.0 * fibers.ln()
}

// Where the first run ends, with the fine curve first, if all the others count as the same fit.
fn common_range(endings: [Ending]) -> Range? {
  first = try settled_range(endings[0])
  for ending in endings[1..] {
    other = try settled_range(ending)
    if not (is_same_fit(first.low, other.high) and is_same_fit(first.high, other.low)) {
      return none
    }
  }

  if first.high[0].mean < first.low[1].mean { first } else { none }
}

// Where the real run ends.
fn settled_range(ending: Ending) -> Range? {
  if not (ending.has_settled and ending.tipping < max_tipping_for_split) { return none }

  (earliest, latest) = (try ending.earliest, ending.latest)

  // A small error in a narrow curve shifts fibers that are far out on a broad one.
  (narrow, broad) =
    (min(latest[0].spread, latest[1].spread), max(latest[0].spread, latest[1].spread))
  drift = ending.drift * max(broad / (3.0 * narrow), 1.0)
  share_drift = 0.15 * drift / broad + 1e-6
  var range = Range { low: latest, high: latest }
  for at in 0..2 {
    (a, b) = (earliest[at], latest[at])
    range.low[at] = Curve {
      share: min(a.share, b.share) - share_drift,
      mean: min(a.mean, b.mean) - drift,
      spread: min(a.spread, b.spread) - drift,
    }

    range.high[at] = Curve {
      share: max(a.share, b.share) + share_drift,
      mean: max(a.mean, b.mean) + drift,
      spread: max(a.spread, b.spread) + drift,
    }
  }

  range
}
