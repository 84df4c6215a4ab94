// What a share of the trials says about the true odds.

// How many standard errors a 95% interval reaches on each side.
const z = 1.959_963_984_540_054

pub data Share { count: Size, total: Size } where count <= total, total > 0

// The 95% Wilson score interval. Unlike the usual "plus or minus", it stays within 0 to 1, and
// doesn't shrink to nothing when none or all of the trials count.
pub fn Share.interval(self) -> (F64, F64) {
  (count, total) = (F64(@count), F64(@total))
  middle = count + z * z / 2.0
  reach = z * (count * (total - count) / total + z * z / 4.0).sqrt()
  ((middle - reach) / (total + z * z), (middle + reach) / (total + z * z))
}

// To a tenth of a percent, but only 0% or 100% if it's none or all of the trials.
pub fn Share.percent(self) -> Text {
  if @count == 0 { return "0%" }
  if @count == @total { return "100%" }
  tenths = @count.mul_div(1000, @total, :half_up) else panic("it's at most 1,000")
  if tenths == 0 { "<0.1%" } else if tenths == 1000 { ">99.9%" } else { "{with_point(tenths)}%" }
}

// The interval in percent, rounded outward so that it never looks narrower than it is.
pub fn Share.range(self) -> Text {
  (low, high) = @interval()

  // The ends are 0 and 1 exactly for none and all, but a float can overshoot by its last bit.
  low_tenths = (low * 1000.0).floor().to_int_clamped(0, 1000)
  high_tenths = (high * 1000.0).ceil().to_int_clamped(0, 1000)
  "{with_point(low_tenths)}-{with_point(high_tenths)}%"
}

fn with_point(tenths: Int) -> Text { "{tenths / 10}.{tenths % 10}" }
