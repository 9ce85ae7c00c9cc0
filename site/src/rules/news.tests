import ./field { FieldNumber }
import ./optimum { Limits }
import ./run { Order }
import ./run_helpers { Move, play, steps_of, take_step }
import ./wells { Well }

test "an engineer who applies the advice at every stop is never left with a bad overload" (
  number: FieldNumber,
  is_automatic: Bool,
  locks: [Bool; 8],
) {
  var trial = Run(number)
  trial.obey(:apply_advice)
  trial.obey(:auto_valves(is_automatic))
  for well in Well.all { trial.obey(:set_locked(well, locks[Int(well)])) }

  for _ in 0..120 {
    trial.pass_hour()
    (flow, limits) = (trial.desk.forecast(), trial.desk.limits)
    if so_far(trial).any(it => it.hour == trial.hour() and it.needs_engineer(trial)) {
      trial.obey(:apply_advice)
    } else {
      // The clock runs on. An overload is let pass below 3%, and the estimates are rounded.
      expect flow.gas * 100 < limits.gas * 104 and flow.water * 100 < limits.water * 104
    }
  }
}

// Readings of gas and water, against limits of 1,000. The valves never move.
fn readings(loads: [(Size, Size)]) -> List<Hour> {
  loads.map(((gas, water)) => Hour {
    truth: [],
    believed: [],
    valves: [],
    in_tank: none,
    limits: Limits { gas: 1000, water: 1000 },
    measured: Mix { gas, water },
    sold: 0,
  })
}

fn hours_of_water_news(loads: [Size]) -> List<Int> {
  overloads(readings(loads.map(it => (0, it))), :water).map(it => it.hour)
}

test "one unit over for six readings is news, and a reading at the limit starts the count again" {
  five = List<Size>.filled(5, 1001)
  expect hours_of_water_news(five) == [] and hours_of_water_news(five + [1001]) == [6]
  expect hours_of_water_news(five + [1000] + five + [1001]) == [12]
}

test "a bad overload is told at once and every six hours, and never twice in an hour" {
  expect hours_of_water_news(List<Size>.filled(14, 1030)) == [1, 7, 13]
  expect hours_of_water_news(List<Size>.filled(5, 1029) + [1030]) == [6]
}

test "news of the gas doesn't stand in for news of the water" {
  history = readings(List<(Size, Size)>.filled(2, (1000, 1001)) + List.filled(7, (1100, 1001)))
  expect (overloads(history, :gas) + overloads(history, :water)).map(it => (it.hour, it.text)) == [
    (3, "Gas is over its limit, and oil is being spoiled."),
    (9, "Gas has been over its limit for 7 h, and oil is being spoiled."),
    (6, "Water has been over its limit for 6 h, and oil is being spoiled."),
  ]
}

// This looks back from each hour, where the code keeps counts as it goes.
test "whatever the engineer does, a long overload is told just when it's due, with its length" (
  number: FieldNumber,
  moves: List<Move>,
) {
  trial = play(number, steps_of(moves, longest: 23))
  for fluid in [Fluid.gas, Fluid.water] {
    told = so_far(trial).filter(it => it.topic == :overload and it.text.starts_with(fluid.label))
    is_over =
      trial.history.map(it => it.measured.amount(fluid) > (it.limits.for_fluid(fluid) else 0))
    for hour in 1..=trial.hour() {
      stretch = hour - 1 - (is_over[..hour].find_last_where(it => not it) else -1)
      recent = told.filter(it => hour - 6 < it.hour <= hour)
      reminders = recent.filter(it => it.hour == hour and it.text.contains("has been"))
      expect reminders.map(it => it.text)
        == if stretch >= 6 and recent.size == reminders.size {
          ["{fluid.label} has been over its limit for {stretch} h, and oil is being spoiled."]
        } else {
          []
        }
    }
  }
}

test "with nothing queued, a result needs the engineer, unless both kinds of advice are on Auto" {
  (valves, tests, is_needed) =
    each((false, false, true), (false, true, true), (true, false, true), (true, true, false))
  var trial = Run(8)
  trial.obey(:auto_valves(valves))
  trial.obey(:auto_tests(tests))
  expect Item { hour: 0, topic: :result, text: "" }.needs_engineer(trial) == is_needed
}

test "each deck report points at the well and the fluid that it names" (number: FieldNumber) {
  for item in deck_reports(Run(number)) {
    (well, suspect) = item.points_at else panic("{item.text} points at nothing")
    expect item.text.contains(" {well.label}'s ") and item.text.ends_with(" {suspect.name}.")
  }
}

test "a report is closed by a test that counts later than it, but not by one in the same hour" {
  var trial = Run(8)
  trial.obey(:start_test(:curlew))
  for _ in 0..8 { trial.pass_hour() }
  report = Item { hour: 8, topic: :deck_report, text: "", points_at: (Well.curlew, Suspect.gas) }
  expect report.is_open_lead(trial) and not Item { ..report, hour: 7 }.is_open_lead(trial)

  trial.obey(:set_suspected(:curlew, :water, true))
  expect report.is_open_lead(trial)
  trial.obey(:set_suspected(:curlew, :gas, true))
  expect not report.is_open_lead(trial)
}

test "a result needs no engineer if the valves are on Auto and a queued test has just gone in" {
  (valves, has_room, is_needed) =
    each((true, true, false), (false, true, true), (true, false, true))
  var trial = Run(8)
  if not has_room {
    for well in [Well.brant, Well.curlew, Well.dunlin, Well.eider, Well.gannet] {
      trial.obey(:set_locked(well, true))
    }
  }

  trial.obey(:auto_valves(valves))
  trial.obey(:start_test(:curlew))
  trial.obey(:set_queued(:fulmar, true))
  for _ in 0..8 { trial.pass_hour() }
  expect trial.desk.manifold.is_testing(:fulmar) == has_room
  expect so_far(trial).filter(it => it.topic == :result).map(it => it.needs_engineer(trial))
    == [is_needed]
}

test "wells that run out of time together are each dropped with news, which needs nobody" {
  var trial = Run(8)
  for _ in 0..653 { trial.pass_hour() }
  trial.obey(:start_test(:eider))
  for well in [Well.fulmar, Well.gannet, Well.auk] { trial.obey(:set_queued(well, true)) }
  while not trial.is_over() { trial.pass_hour() }

  lost = so_far(trial).filter(it => it.topic == :lost_test)
  expect lost.map(it => (it.hour, it.text)) == [
    (662, "Auk's queued test was dropped, because it's too late to help."),
    (662, "Fulmar's queued test was dropped, because it's too late to help."),
    (656, "Gannet's queued test was dropped, because it's too late to help."),
  ]
  expect not lost.any(it => it.needs_engineer(trial))
}

// The overload warnings that are due between two states of a run, if the engineer didn't start a
// test directly.
fn warnings_due(before: Run, after: Run) -> List<(Int, Text)> {
  well = after.desk.manifold.test?.well else return []
  if after.has_auto_valves { return [] }
  if after.desk.manifold.opening(well) <= before.desk.manifold.opening(well) { return [] }

  (flow, limits) = (after.desk.forecast(), after.desk.limits)
  [("gas", flow.gas, limits.gas), ("water", flow.water, limits.water)].filter_map(it => {
    (name, load, limit) = it
    if load * 100 <= limit * 102 { return none }
    shown = (load * 100 + limit - 1) / limit
    (after.hour(), "Opening {well.label} for its test puts {name} at {shown}% of its limit.")
  })
}

test "whatever the engineer does, a valve that's opened for them brings a warning if it overloads, and only then" (
  number: FieldNumber,
  has_auto_tests: Bool,
  moves: List<(Order, Well, u8)>,
) {
  each_queued_first: List<Move> = moves.flat_map(((order, well, wait)) => [
    (Order.auto_tests(has_auto_tests), u8(0)),
    (Order.set_queued(well, true), u8(0)),
    (order, wait),
  ])

  var trial = Run(number), due = List<(Int, Text)>()
  for step in steps_of(each_queued_first, most: 24, longest: 23) {
    before = copy trial
    take_step(edit trial, step)
    if step is not :give(:start_test(_)) { due.append(warnings_due(before, trial)) }
  }

  told = so_far(trial).filter(it => it.text.starts_with("Opening")).reversed()
  expect told.map(it => (it.hour, it.text)) == due and told.all(it => it.needs_engineer(trial))
}
