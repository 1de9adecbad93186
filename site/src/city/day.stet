// The rhythm of a day: the clock, how many riders are out, and how hot it is.
import ../rules/pack { Temperature, degree }

// Minutes since the midnight that began day 1.
pub type Minute = Size

pub const minutes_a_day = 24 * 60

pub fn day_number(now: Minute) -> Int { now / minutes_a_day + 1 }

pub fn hour_of(now: Minute) -> Size { now % minutes_a_day / 60 }

pub fn clock_text(now: Minute) -> Text { "{hour_of(now).zero_pad(2)}:{(now % 60).zero_pad(2)}" }

pub const rush_starts = 17 * 60
pub const rush_ends = 20 * 60

pub fn is_rush(now: Minute) -> Bool { rush_starts <= now % minutes_a_day < rush_ends }

// Each of these has a value for every hour, from midnight.
const riders_out = [
  8, 4, 3, 3, 3, 5, 12, 30, 42, 30, 28, 44, 48, 34, 26, 28, 42, 82, 96, 88, 56, 36, 24, 14,
]

const degrees_below_peak = [7, 7, 8, 8, 8, 8, 7, 6, 5, 4, 3, 2, 1, 0, 0, 0, 0, 1, 2, 3, 4, 5, 6, 6]

// The value on a straight line between two hours, times `scale`.
fn at_minute(hourly: [Int], now: Minute, scale: Int) -> Int {
  (before, after) = (hourly[hour_of(now)], hourly[hour_of(now + 60)])
  before * scale + (after - before) * scale * (now % 60) / 60
}

pub fn percent_riding(now: Minute) -> Int { at_minute(riders_out, now, 1) }

// The share of a day's riding that's done in the `hours` from now.
pub fn share_of_riding(now: Minute, hours: Size) -> F64 {
  var done = 0
  for hour in 0..hours { done += at_minute(riders_out, now + hour * 60 + 30, 100) }
  F64(done) / F64(riders_out.sum() * 100)
}

pub table Weather | label: Str | peak_degrees: Int {
  mild            | "Mild"     | 24
  summer          | "Summer"   | 32
  heatwave        | "Heatwave" | 38
}

pub fn Weather.air(self, now: Minute) -> Temperature {
  @peak_degrees * degree - at_minute(degrees_below_peak, now, degree)
}
