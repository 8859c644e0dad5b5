// Lemmas which say that rounding never reverses an order.

pub proof fn conversion_keeps_order(low: Int, high: Int) {
  require Int.min_value() <= low <= high <= Int.max_value()
  claim F32(low) <= F32(high)
  claim if 0 <= low and high <= 1_000_000_000 { 0.0 <= F32(low) and F32(high) <= 2e9 }
}

pub proof fn line_rises(base: F32, slope: F32, near: F32, far: F32) {
  require 0.0 <= base <= 1e20, 0.0 <= slope, slope.is_finite(), 0.0 <= near <= far <= 2e9
  claim base <= base + slope * near <= base + slope * far
}

pub proof fn line_falls(base: F32, slope: F32, near: F32, far: F32) {
  require 0.0 <= base <= 1e20, slope <= 0.0, slope.is_finite(), 0.0 <= near <= far <= 2e9
  claim base >= base + slope * near >= base + slope * far
}

pub proof fn product_keeps_order(low: F32, high: F32, factor: F32) {
  require 0.0 <= low <= high <= 1e30, 0.0 <= factor <= 1e30
  claim 0.0 <= low * factor <= high * factor
}

pub proof fn truncation_keeps_order(low: F32, high: F32) {
  require low <= high
  claim low.to_int_clamped(0, 1_000_000_000) <= high.to_int_clamped(0, 1_000_000_000)
}

pub proof fn difference_keeps_order(low: F32, high: F32, less: F32, more: F32) {
  require low <= high <= 1e15, 0.0 <= less <= more, low - more >= 0.0
  claim low - more <= high - less <= 1e16
}

pub proof fn sum_keeps_order(low: F32, high: F32, less: F32, more: F32) {
  require 0.0 <= low <= high <= 1e35, 0.0 <= less <= more <= 1e35
  claim 0.0 <= low + less <= high + more
}
