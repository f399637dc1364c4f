// Runs the same rounds as src/mixture.stet, from the same starts, in cheaper arithmetic. So the two
// differ only by errors the size of rounding, and this keeps an estimate of how large those are.
//
// Many runs go side by side, one in each lane, so that moving their curves takes one pass.
import masks
import ./curve { Curve, Pair }
import ./expansion { Expansions }
import ./mixture { max_rounds, settled_movement }
import ./sketch { Row, Sketch, lanes, square, sum_each, zeros }

// `sketch` is a position in a list of them.
pub data Start { sketch: Size, curves: Pair, min_spread: F64 }

pub data Ending {
  earliest: Pair?,  // These are from the first round at which the real run might have settled.
  latest: Pair,
  has_settled: Bool,  // The real run would have settled by the latest round.
  movement: F64,      // This is the latest round's, in microns.
  drift: F64,         // This is all the rounds' rounding errors added up, in microns.
  // A run that slows and then speeds up has passed a point of balance, where rounding may decide
  // which way it goes. This is then a round's error as a fraction of its least movement, or else 0.
  tipping: F64,
}

// Errors average out over many rounds, but one round's can be this many times the usual size.
const worst_round_errors = F32(10)

// Returns an ending for each start.
pub simd fn run_all(sketches: [Sketch], starts: [Start]) -> List<Ending> {
  claim result.size == starts.size

  var endings = starts.map(start => {
    Ending {
      earliest: none,
      latest: start.curves,
      has_settled: false,
      movement: 0.0,
      drift: 0.0,
      tipping: 0.0,
    }
  })

  // A sample with one coat has the least variance and takes the most rounds. Those go first, so
  // that they don't end up running alone.
  var waiting = List.filled_by(starts.size, run => Size(run))
  waiting.sort_by(run => -sketches[starts[run].sketch].variance)

  var runs = Runs {}, run_in = [Size(0); lanes], busy = u16(0)
  var accumulator = Accumulator { expansions: Expansions.new() }
  while busy != 0 or not waiting.is_empty() {
    while ~busy != 0 and waiting.pop() is some(run) {
      lane = masks.first_set_bit(~busy)
      run_in[lane] = run
      runs.begin(lane, sketches[starts[run].sketch], starts[run])
      accumulator.begin(lane, starts[run].sketch)
      busy |= 1 << lane
    }

    log_odds = runs.log_odds()
    runs.refit(accumulator.moments(runs, log_odds, sketches, busy))
    for_each_lane(busy & runs.take_nearly_settled(), lane => {
      endings[run_in[lane]].earliest = runs.curves_in(lane, sketches[accumulator.sketch_in[lane]])
    })

    settled = runs.settled()
    ended = busy & (settled | masks.bitmask_x16(lane => runs.rounds[lane] == F32(max_rounds)))
    for_each_lane(ended, lane => {
      edit ending = endings[run_in[lane]]
      ending.latest = runs.curves_in(lane, sketches[accumulator.sketch_in[lane]])
      ending.has_settled = ((settled >> lane) & 1) == 1
      ending.tipping = F64(runs.tipping[lane])
      ending.movement = F64(runs.movement[lane])
      ending.drift = F64(runs.drift[lane] + worst_round_errors * runs.noise[lane])
    })

    busy &= ~ended
  }

  endings
}

// Finds each round's moments, from the bins or from an expansion.
type Accumulator {
  sketch_in: [Size; lanes] = [0; lanes],
  sums: [[Row; lanes]; 3] = [[zeros; lanes]; 3],
  expansions: Expansions,
  expanded: u16 = 0,  // This has a bit for each lane whose expansion is of its current run.
}

inline fn Accumulator.begin(edit self, lane: masks.Lane16, sketch: Size) {
  @sketch_in[lane] = sketch
  @expanded &= ~(1 << lane)
}

inline fn Accumulator.moments(
  edit self,
  runs: Runs,
  log_odds: [Row; 3],
  sketches: [Sketch],
  busy: u16,
) -> [Row; 3] {
  stale = busy & ~(@expanded & runs.can_ignore(@expansions.errors_at(log_odds)))
  fast = stale & ~runs.slow()
  @expanded = busy & ~fast
  for_each_lane(stale & @expanded, lane => {
    @expansions.restart(lane, sketches[@sketch_in[lane]], lane_of(log_odds, lane))
  })

  for_each_lane(fast, lane => {
    rows = sketches[@sketch_in[lane]].accumulate(lane_of(log_odds, lane))
    for power in 0..3 { @sums[power][lane] = rows[power] }
  })

  var moments = @expansions.moments_at(log_odds)
  if fast != 0 {
    for power in 0..3 {
      summed = sum_each(@sums[power])
      for lane in 0..lanes {
        moments[power][lane] = if ((fast >> lane) & 1) == 1 {
          summed[lane]
        } else {
          moments[power][lane]
        }
      }
    }
  }

  moments
}

inline fn lane_of(rows: [Row; 3], lane: masks.Lane16) -> [F32; 3] {
  [rows[0][lane], rows[1][lane], rows[2][lane]]
}

inline fn for_each_lane(mask: u16, visit: fn(masks.Lane16)) {
  var left = u64(mask)
  while left != 0 {
    visit(masks.first_set_bit(left))
    left = masks.clear_first_set_bit(left)
  }
}

// One curve of each run. The means are measured from the sketches' centers.
type Curves { share: Row = zeros, mean: Row = zeros, spread: Row = zeros }

// Only the curve with the smaller share has its moments accumulated. The other gets what's left.
type Runs {
  smaller: Curves = Curves {},
  larger: Curves = Curves {},
  is_smaller_second: u16 = 0,  // These two have a bit for each lane.
  was_nearly_settled: u16 = 0,
  sample_variance: Row = zeros,
  min_variance: Row = zeros,
  rounds: Row = zeros,
  movement: Row = zeros,
  noise: Row = zeros,  // This is the latest round's rounding error, in microns.
  drift: Row = zeros,
  center: Row = zeros,
  slowest: Row = zeros,  // This is the least movement so far.
  tipping: Row = zeros,
}

inline fn Runs.begin(edit self, lane: masks.Lane16, sketch: Sketch, start: Start) {
  @smaller.set(lane, start.curves[0], sketch)
  @larger.set(lane, start.curves[1], sketch)
  @is_smaller_second &= ~(1 << lane)
  @was_nearly_settled &= ~(1 << lane)
  @center[lane] = F32(sketch.center)
  @sample_variance[lane] = F32(sketch.variance)
  @min_variance[lane] = F32(start.min_spread * start.min_spread)
  (@rounds[lane], @drift[lane], @movement[lane]) = (0.0, 0.0, F32.infinity())
  (@slowest[lane], @tipping[lane]) = (F32.infinity(), 0.0)
}

inline fn Curves.set(edit self, lane: masks.Lane16, curve: Curve, sketch: Sketch) {
  @share[lane] = F32(curve.share)
  @mean[lane] = F32(curve.mean - sketch.center)
  @spread[lane] = F32(curve.spread)
}

inline fn Curves.get(self, lane: masks.Lane16, sketch: Sketch) -> Curve {
  mean = F64(@mean[lane]) + sketch.center
  Curve { share: F64(@share[lane]), mean, spread: F64(@spread[lane]) }
}

// The curves come in the order that they started in.
inline fn Runs.curves_in(self, lane: masks.Lane16, sketch: Sketch) -> Pair {
  (smaller, larger) = (@smaller.get(lane, sketch), @larger.get(lane, sketch))
  if ((@is_smaller_second >> lane) & 1) == 1 { [larger, smaller] } else { [smaller, larger] }
}

const log2_e = F32(1.442_695)

// The quadratic that `Sketch.accumulate` takes, for the curve that's now the smaller.
inline fn Runs.log_odds(edit self) -> [Row; 3] {
  overtaken = masks.bitmask_x16(lane => @smaller.share[lane] > @larger.share[lane])
  if overtaken != 0 {
    @is_smaller_second ^= overtaken
    swap_lanes(edit @smaller.share, edit @larger.share, overtaken)
    swap_lanes(edit @smaller.mean, edit @larger.mean, overtaken)
    swap_lanes(edit @smaller.spread, edit @larger.spread, overtaken)
  }

  var terms = [zeros; 3]
  for lane in 0..lanes {
    (mean_a, mean_b) = (@smaller.mean[lane], @larger.mean[lane])
    (spread_a, spread_b) = (@smaller.spread[lane], @larger.spread[lane])
    falloff_a = 0.5 * log2_e / (spread_a * spread_a)
    falloff_b = 0.5 * log2_e / (spread_b * spread_b)
    peak_ratio = (@larger.share[lane] * spread_a) / (@smaller.share[lane] * spread_b)
    terms[0][lane] =
      log2_e * peak_ratio.ln() + (falloff_a * mean_a * mean_a - falloff_b * mean_b * mean_b)
    terms[1][lane] = 2.0 * (falloff_b * mean_b - falloff_a * mean_a)
    terms[2][lane] = falloff_a - falloff_b
  }

  terms
}

inline fn swap_lanes(edit first: Row, edit second: Row, mask: u16) {
  for lane in 0..lanes {
    (a, b, is_swapped) = (first[lane], second[lane], ((mask >> lane) & 1) == 1)
    first[lane] = if is_swapped { b } else { a }
    second[lane] = if is_swapped { a } else { b }
  }
}

// `moments` are the smaller curves'.
inline fn Runs.refit(edit self, moments: [Row; 3]) {
  for lane in 0..lanes {
    own = [moments[0][lane], moments[1][lane], moments[2][lane]]
    rest = [1.0 - own[0], -own[1], @sample_variance[lane] - own[2]]
    @movement[lane] = max(
      @smaller.refit(lane, own, @min_variance[lane]),
      @larger.refit(lane, rest, @min_variance[lane]),
    )

    // Precision is lost where a spread or a logarithm of odds is a small difference of large terms,
    // and where the real run rounds a mean to 32 bits.
    (mean_a, per_spread_a) = (@smaller.mean[lane], 1.0 / @smaller.spread[lane])
    (mean_b, per_spread_b) = (@larger.mean[lane], 1.0 / @larger.spread[lane])
    in_spreads = own[2] / own[0] * per_spread_a + @sample_variance[lane] / rest[0] * per_spread_b
    in_odds = 0.25 * (mean_a - mean_b).abs()
      * (square(mean_a * per_spread_a) + square(mean_b * per_spread_b))
    in_means = @center[lane] + mean_a.abs()
    @noise[lane] = 0.5 * F32.epsilon() * (in_spreads + in_odds + in_means)
    @drift[lane] += @noise[lane]
    @rounds[lane] += 1.0

    @slowest[lane] = min(@slowest[lane], @movement[lane])
    has_sped_up = @movement[lane] > @slowest[lane] + movement_errors * @noise[lane]
    @tipping[lane] =
      max(@tipping[lane], if has_sped_up { @noise[lane] / @slowest[lane] } else { 0.0 })
  }
}

// Returns how far the curve moved.
inline fn Curves.refit(edit self, lane: masks.Lane16, moments: [F32; 3], min_variance: F32) -> F32 {
  mean = moments[1] / moments[0]
  spread = max(mean.mul_add(-mean, moments[2] / moments[0]), min_variance).sqrt()
  movement = max((mean - @mean[lane]).abs(), (spread - @spread[lane]).abs())
  (@share[lane], @mean[lane], @spread[lane]) = (moments[0], mean, spread)
  movement
}

// The runs in which these errors in the moments would move the curves less than rounding does.
inline fn Runs.can_ignore(self, errors: [Row; 2]) -> u16 {
  masks.bitmask_x16(lane => {
    spread = min(@smaller.spread[lane], @larger.spread[lane])
    error = errors[0][lane] * (square(spread) + square(@smaller.mean[lane])) + errors[1][lane]
    error < @noise[lane] * @smaller.share[lane] * spread
  })
}

// The runs that move so little that an expansion would last long enough to pay for itself.
inline fn Runs.slow(self) -> u16 {
  masks.bitmask_x16(
    lane => @movement[lane] < 0.008 * min(@smaller.spread[lane], @larger.spread[lane])
  )
}

// A movement is a difference of two rounds, so it has the errors of both.
const movement_errors = F32(2)

inline fn Runs.settled(self) -> u16 {
  masks.bitmask_x16(
    lane => @movement[lane] + movement_errors * @noise[lane] < F32(settled_movement)
  )
}

// The runs that have just moved little enough, for the first time, that the real one might stop.
inline fn Runs.take_nearly_settled(edit self) -> u16 {
  slow = masks.bitmask_x16(lane => {
    @movement[lane] - movement_errors * @noise[lane] < F32(settled_movement)
  })

  slow & ~replace(edit @was_nearly_settled, @was_nearly_settled | slow)
}
