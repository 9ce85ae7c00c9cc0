fn on_automatic(number: FieldNumber) -> Run {
  var trial = Run(number)
  trial.obey(:auto_valves(true))
  trial.obey(:auto_tests(true))
  trial
}

test "a run stops after four weeks, and takes no more orders" {
  var trial = on_automatic(8)
  for _ in 0..700 { trial.pass_hour() }
  expect trial.hour() == 672 and trial.desk.hour() == 672

  valves = trial.desk.manifold.valves
  for well in Well.all { trial.obey(:set_valve(well, 7)) }
  expect trial.desk.manifold.valves == valves
}

test "on automatic, the tank is never idle and no test is spoiled" (number: FieldNumber) {
  var trial = on_automatic(number)
  for _ in 0..100 { trial.pass_hour() }
  expect trial.history.all(it => it.in_tank is not none)
  expect trial.desk.tests.size >= 5 and trial.desk.tests.all(it => it.outcome is :counted(_, _))
}

test "a valve that's moved by hand is locked against the automatic ones, until it's released" {
  var trial = Run(8)
  trial.obey(:auto_valves(true))
  well =
    Well.all.first_where(it => trial.desk.manifold.opening(it) == 100) else panic("none is open")
  trial.obey(:set_valve(well, 12))
  trial.pass_hour()
  expect trial.desk.manifold.opening(well) == 12
  trial.obey(:set_locked(well, false))
  expect trial.desk.manifold.opening(well) == 100
}

// This checks the three rules from the run's own record, and not from the types that keep them.
test "whatever the engineer does, the rules hold" (number: FieldNumber, moves: List<(Order, u8)>) {
  var trial = Run(number)
  for (order, hours) in moves[..min(moves.size, 25)] {
    trial.obey(order)
    for _ in 0..hours % 12 { trial.pass_hour() }

    advised =
      fluids.combined_flow(fluids.streams(trial.desk.potentials(), trial.desk.advice().valves()))
    limits = trial.field.limits(trial.hour())
    expect advised.gas <= limits.gas and advised.water <= limits.water
  }

  for fluid in fluids.Fluid.all {
    expect trial.desk.ledger.shares.sum(it => it.amount(fluid))
      == trial.history.sum(it => it.measured.amount(fluid))
  }

  for well in Well.all {
    tested_at = trial.desk.estimates[Int(well)].tested_at
    if tested_at < 0 { continue }
    settling = trial.history[tested_at - well.settling_hours..tested_at]
    expect settling.all(it => it.in_tank?.well == well)
    expect settling.all(it => it.valves[Int(well)] == settling[0].valves[Int(well)])
  }
}

test "after each hour, the estimates explain the meters" (number: FieldNumber) {
  var trial = on_automatic(number)
  for _ in 0..100 {
    trial.pass_hour()
    hour = trial.history[trial.hour() - 1]
    explained = fluids.combined_flow(fluids.streams(trial.desk.potentials(), hour.valves))

    // Each of the eight estimates is rounded by up to half a unit, and then their sum is.
    expect fluids.Fluid.all.all(it => (explained.amount(it) - hour.measured.amount(it)).abs() <= 5)
  }
}

test "the automatic valves never move a locked one, even over a limit" {
  var trial = Run(8)
  trial.obey(:auto_valves(true))
  for well in Well.all { trial.obey(:set_valve(well, 100)) }
  trial.pass_hour()
  expect trial.desk.manifold.valves.all(it => it == 100)
  expect trial.desk.advice().valves().any(it => it < 100)
}

test "with all of field 8's valves locked wide open, the advice keeps the best wells" {
  var trial = Run(8)
  for well in Well.all {
    trial.obey(:set_valve(well, 100))
    trial.obey(:set_locked(well, true))
  }

  // About 1,741 would fit. Cutting back the last wells in the list would give 1,633.
  expect 1735 <= trial.desk.advice().flow().oil <= 1741
}
