// The test of three equal bands of widths, side by side, which finds both hollows and specks.

// The bands have to span the same number of the scale's steps, so each is a whole number of these
// units wide. The usual small steps divide a micron.
pub fn unit_for(step: F64) -> F64 {
  if step > 0.5 { step } else { 1.0 }
}

// Under any log-concave hump, the middle band holds at least the geometric mean of the other two.
// This is whether it falls short of that by the fraction `depth`, with `errors` standard errors to
// spare. It takes the counts twice: for where more fibers favor a sag, and where they don't.
pub inline fn sag(in_favor: [F64; 3], against: [F64; 3], depth: F64, errors: F64) -> Bool {
  shortfall = (1.0 - depth) * (in_favor[0] * in_favor[2]).sqrt() - against[1]
  standard_error = (against[1] + (against[0] + against[2]) / 4.0).sqrt()
  shortfall > errors * standard_error
}
