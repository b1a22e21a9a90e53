// A count lasts ten minutes, in five periods of two.

pub const period_count = 5
pub const period_seconds = 120
pub const count_seconds = 600

// A time within the count, measured from its start.
pub type Second = Int where 0 <= it < count_seconds
pub type Period = Int where 0 <= it < period_count

pub fn period_of(second: Second) -> Period {
  claim result * 120 <= second < (result + 1) * 120

  second / period_seconds
}

// The minutes that a period covers, such as "2–4".
pub fn minutes_of(period: Period) -> Text { "{period * 2}–{period * 2 + 2}" }

pub fn clock_text(seconds: Int) -> Text { "{seconds / 60}:{(seconds % 60).zero_pad(2)}" }

// The seconds in a time such as "1:55". A phone's number keys have no colon, so "1.55" and "155"
// are read as that too.
pub fn parse_clock(typed: Str) -> Int? {
  text = typed.trim().replace(".", ":")
  (before, after) = text.cut(':')
  if after is some(seconds) and seconds.size != 2 { return none }
  number = try "{before}{after else ""}".parse_digits(10)
  if number % 100 < 60 { number / 100 * 60 + number % 100 } else { none }
}

expect period_of(119) == 0 and period_of(120) == 1 and period_of(599) == 4
expect minutes_of(4) == "8–10"
expect clock_text(65) == "1:05" and clock_text(600) == "10:00"
