// The arithmetic that the charts share.

// Maps hours across a drawing, and amounts up it.
pub data Frame { width: F64, height: F64, hours: Int, low: F64 = 0.0, high: F64 }

pub fn Frame.x(self, hour: Int) -> F64 { (F64(hour) / F64(@hours) * @width).round_to(1) }

pub fn Frame.y(self, amount: Int) -> F64 {
  ((@high - F64(amount)) / (@high - @low) * @height).round_to(1)
}

// The `points` of a polyline through an amount for each hour, starting at `first_hour`.
pub fn Frame.points(self, amounts: [Size], first_hour: Int = 0) -> Text {
  List.filled_by(amounts.size, i => "{@x(first_hour + i)},{@y(amounts[i])}").join(" ")
}

// How much of `whole` this is, from 0 to 100, for the length of a bar.
pub fn percent(part: Int, whole: Int) -> F64 {
  if whole <= 0 { return 0.0 }
  (F64(part) / F64(whole) * 100.0).clamp(0.0, 100.0).round_to(1)
}

expect Frame { width: 100.0, height: 50.0, hours: 4, low: 100.0, high: 200.0 }.points(
  [100, 150, 200],
  first_hour: 2,
) == "50,50 75,25 100,0"

expect percent(1, 8) == 12.5 and percent(9, 8) == 100.0 and percent(1, 0) == 0.0
