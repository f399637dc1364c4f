// The units of measurements and limits. All are exact, so no limit is ever compared with a float.

// A measured fiber's width. It's narrow so that a vector holds many of them.
pub type Nanometers = u32

// A width as people type and read it.
pub type Microns = Decimal(2)

// A fitted width, as it's reported.
pub type RoughMicrons = Decimal(1)

pub type Kilograms = Decimal(3)
pub type Weight = Kilograms where it > 0, "must be above 0"

pub type PercentPoints = Decimal(2)
pub type Percent = PercentPoints where 0 <= it <= 100, "must be from 0 to 100"

// The upper end is the most that fits in Nanometers.
pub type WidthLimit = Microns where 0 <= it <= 4_294_967.29, "must be from 0 to 4294967.29"

pub const nanometers_per_micron = 1000

pub fn to_nanometers(limit: WidthLimit) -> Nanometers { u32(limit.units * 10) }

expect to_nanometers(30.25) == 30_250
expect to_nanometers(4_294_967.29) == 4_294_967_290

pub fn round_to_nanometers(microns: F64) -> Int {
  (microns * F64(nanometers_per_micron)).round().to_int() else panic("a width is finite")
}

// Rounds to the nearest tenth, and a tie upward.
pub fn round_microns(microns: F64) -> RoughMicrons {
  var tenths = (microns * 10.0).round()

  // The product was rounded too, which may have made a tie of a width that's just below one.
  if microns.mul_add(10.0, 0.5 - tenths) < 0.0 { tenths -= 1.0 }
  RoughMicrons.units(tenths.to_int() else panic("a fitted width is finite"))
}

test "a width is rounded as `to_fixed` does it, even beside a tie" (twentieths: u16) {
  near = F64(twentieths) / 20.0
  for microns in [near, near.nextafter(0.0), near.nextafter(1e9)] {
    expect round_microns(microns).text() == microns.to_fixed(1)
  }
}
