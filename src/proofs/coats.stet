// Why kemp can't raise a share of undercoat.
part of coats

// For the same fit, more kemp never gives more undercoat.
pub proof fn kemp_lowers_share(share: F64, fitted: Size, less_kemp: Size, more_kemp: Size) {
  require 0.0 <= share <= 1.0, fitted > 0, less_kemp <= more_kemp
  claim if undercoat_share(share, fitted, less_kemp) returns before
      and undercoat_share(share, fitted, more_kemp) returns after {
    after <= before
  }

  (fewer, more) = (F64(fitted + less_kemp), F64(fitted + more_kemp))
  prove 0.0 < F64(fitted) <= fewer <= more
  (lower, higher) = (F64(fitted) / more, F64(fitted) / fewer)
  rounding_keeps_order(share * lower * 10_000.0, share * higher * 10_000.0)
}

proof fn rounding_keeps_order(less: F64, more: F64) {
  require 0.0 <= less <= more <= 10_000.0
  claim if less.round().to_int(0, 10_000) is some(low)
      and more.round().to_int(0, 10_000) is some(high) {
    low <= high
  }

  prove less.round() <= more.round()
}
