// Time is counted in whole hours from the start of a run.

pub const week_hours = 168
pub const run_weeks = 4
pub const run_hours = run_weeks * week_hours

pub fn day(hour: Size) -> Int { hour / 24 + 1 }

pub fn stamp(hour: Size) -> Text { "Day {day(hour)}, {(hour % 24).zero_pad(2)}:00" }

pub fn span(hours: Int) -> Text {
  if hours < 48 { "{hours} h" } else { "{hours / 24} d" }
}

expect stamp(0) == "Day 1, 00:00" and stamp(57) == "Day 3, 09:00"
expect span(47) == "47 h" and span(48) == "2 d" and span(95) == "3 d"
