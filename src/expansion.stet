// Most rounds move the curves very little. Their moments can then be found from those of an earlier
// round, by a Taylor series in the change of the log odds, without visiting the bins again.
import masks
import ./sketch { Row, Sketch, lanes, sum_each, zeros }

// One series for each lane. `first`, `second` and `third` are moments of the terms of those orders.
pub type Expansions {
  origin: [Row; 3] = [zeros; 3],  // These are the log odds that the series start from.
  moments: [Row; 3] = [zeros; 3],
  first: [Row; 11] = [zeros; 11],
  second: [Row; 7] = [zeros; 7],
  third: [Row; 9] = [zeros; 9],
}

pub fn Expansions.new() -> Expansions { Expansions {} }

pub inline fn Expansions.restart(
  edit self,
  lane: masks.Lane16,
  sketch: Sketch,
  log_odds: [F32; 3],
) {
  var rows = [zeros; lanes]
  sketch.each_bin(log_odds, (at, width, fibers, part) => {
    add_powers<0, 3>(edit rows, at, fibers * part, width)
    add_powers<3, 11>(edit rows, at, fibers * part.mul_add(-part, part), width)
  })

  low = sum_each(rows)
  rows = [zeros; lanes]
  sketch.each_bin(log_odds, (at, width, fibers, part) => {
    slope = part.mul_add(-part, part)
    add_powers<0, 7>(edit rows, at, fibers * slope * (0.5 - part), width)
    add_powers<7, 9>(edit rows, at, fibers * slope * (1.0 / 6.0 - slope), width)
  })

  high = sum_each(rows)
  for power in 0..3 { @origin[power][lane] = log_odds[power] }
  for power in 0..3 { @moments[power][lane] = low[power] }
  for power in 0..11 { @first[power][lane] = low[3 + power] }
  for power in 0..7 { @second[power][lane] = high[power] }
  for power in 0..9 { @third[power][lane] = high[7 + power] }
}

// Adds the weight times each power of the width to `count` rows.
inline fn add_powers<from, count>(
  edit rows: [Row; lanes],
  at: masks.Lane16,
  weight: F32,
  width: F32,
) {
  var raised = F32(1)
  for power in 0..count {
    rows[from + power][at] = weight.mul_add(raised, rows[from + power][at])
    raised *= width
  }
}

// What `Sketch.accumulate` would add up to.
pub inline fn Expansions.moments_at(self, log_odds: [Row; 3]) -> [Row; 3] {
  change = @change_to(log_odds)
  squared = multiply<3, 3, 5>(change, change)
  cubed = multiply<5, 3, 7>(squared, change)
  var moments = [zeros; 3]
  for power in 0..3 {
    first = weigh(change, @first, power)
    second = weigh(squared, @second, power)
    third = weigh(cubed, @third, power)
    for lane in 0..lanes {
      moments[power][lane] = @moments[power][lane] + (first[lane] + second[lane] + third[lane])
    }
  }

  moments
}

// Bounds on the next terms of the series for the powers 0 and 2. They can use `first`, since the
// logistic function's fourth derivative is never larger than its first.
pub inline fn Expansions.errors_at(self, log_odds: [Row; 3]) -> [Row; 2] {
  change = @change_to(log_odds)
  squared = multiply<3, 3, 5>(change, change)
  fourth = multiply<5, 5, 9>(squared, squared)
  var errors = [weigh(fourth, @first, 0), weigh(fourth, @first, 2)]
  for at in 0..2 {
    for lane in 0..lanes { errors[at][lane] = errors[at][lane].abs() * (1.0 / 24.0) }
  }

  errors
}

const ln_2 = F32(0.693_147_2)

// The change in the natural logarithm of the odds in favor, as a quadratic in the width.
inline fn Expansions.change_to(self, log_odds: [Row; 3]) -> [Row; 3] {
  var change = [zeros; 3]
  for power in 0..3 {
    for lane in 0..lanes {
      change[power][lane] = ln_2 * (@origin[power][lane] - log_odds[power][lane])
    }
  }

  change
}

// Multiplies two polynomials in each lane.
inline fn multiply<m, n, terms>(a: [Row; m], b: [Row; n]) -> [Row; terms] {
  var product = [zeros; terms]
  for i in 0..m {
    for j in 0..n {
      for lane in 0..lanes {
        product[i + j][lane] = a[i][lane].mul_add(b[j][lane], product[i + j][lane])
      }
    }
  }

  product
}

// The sum over the bins of a polynomial times a power of the width, given the bins' moments.
inline fn weigh<m, n>(polynomial: [Row; m], moments: [Row; n], power: Int) -> Row {
  var sum = zeros
  for term in 0..m {
    for lane in 0..lanes {
      sum[lane] = polynomial[term][lane].mul_add(moments[term + power][lane], sum[lane])
    }
  }

  sum
}
