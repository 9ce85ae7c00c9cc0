import ./field { FieldNumber }
import ./wells { Well }

test "an engineer who applies the advice at every stop is never left with a bad overload" (
  number: FieldNumber,
  is_automatic: Bool,
  locks: [Bool; 8],
) {
  var trial = Run(number)
  trial.obey(:apply_advice)
  trial.obey(:auto_valves(is_automatic))
  for well in Well.all { trial.obey(:set_locked(well, locks[Int(well)])) }

  for _ in 0..120 {
    trial.pass_hour()
    (flow, limits) = (trial.desk.forecast(), trial.desk.limits)
    if so_far(trial).any(it => it.hour == trial.hour() and it.needs_engineer(trial)) {
      trial.obey(:apply_advice)
    } else {
      // The clock runs on. An overload is let pass below 3%, and the estimates are rounded.
      expect flow.gas * 100 < limits.gas * 104 and flow.water * 100 < limits.water * 104
    }
  }
}
