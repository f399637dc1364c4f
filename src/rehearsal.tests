import ./made_up { bell, icelandic, sample }
import ./histogram
import ./mixture { movement }

const fleeces = [
  icelandic,
  [bell(0.2, 19.0, 3.0), bell(0.8, 45.0, 11.0)],
  [bell(0.6, 24.0, 5.0), bell(0.4, 42.0, 8.0)],
]

test "each run ends where the real one does, with fewer runs than lanes or more" {
  var sketches = List<Sketch>(), starts = List<Start>(), real = List<Pair>()
  for at in 0..each(0, 1, 7) {
    bins = histogram.gather(sample(10 * at, 1000, fleeces[at % fleeces.size]))
    sketches.push(Sketch.new(bins))
    for share in mixture.starting_shares {
      curves = mixture.starting_curves(bins, 1000, share, 0.5)
      starts.push(Start { sketch: at, curves, min_spread: 0.5 })
      real.push(mixture.settle(bins, curves, 0.5))
    }
  }

  endings = run_all(sketches, starts)
  expect endings.size == real.size
  for at, ending in endings {
    earliest = ending.earliest else panic("distinct coats settle")
    expect ending.has_settled and ending.drift < 0.005
    expect movement(real[at], ending.latest) <= movement(earliest, ending.latest) + ending.drift
  }
}
