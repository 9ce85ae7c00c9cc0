import ./next_test
import ./run_helpers { Move, after, both_on_auto, locking, queueing, run_to, steps_of, take_step }

test "a run stops after four weeks, and takes no more orders" {
  var trial = after(both_on_auto)
  for _ in 0..700 { trial.pass_hour() }
  expect trial.hour() == 672 and trial.desk.hour() == 672

  valves = trial.desk.manifold.valves
  for well in Well.all { trial.obey(:set_valve(well, 7)) }
  expect trial.desk.manifold.valves == valves
}

test "on automatic, the tank is never idle and no test is spoiled" (number: FieldNumber) {
  var trial = after(both_on_auto, field: number)
  for _ in 0..100 { trial.pass_hour() }
  expect trial.history.all(it => it.in_tank is not none)
  expect trial.desk.tests.size >= 5 and trial.desk.tests.all(it => it.outcome is :counted(_, _))
}

test "a valve that's moved by hand is locked against the automatic ones, until it's released" {
  var trial = Run(8)
  trial.obey(:auto_valves(true))
  well =
    Well.all.first_where(it => trial.desk.manifold.opening(it) == 100) else panic("none is open")
  trial.obey(:set_valve(well, 12))
  trial.pass_hour()
  expect trial.desk.manifold.opening(well) == 12
  trial.obey(:set_locked(well, false))
  expect trial.desk.manifold.opening(well) == 100
}

// This checks the three rules from the run's own record, and not from the types that keep them.
test "whatever the engineer does, the rules hold" (number: FieldNumber, moves: List<Move>) {
  var trial = Run(number)
  for step in steps_of(moves, most: 25) {
    take_step(edit trial, step)
    advised =
      fluids.combined_flow(fluids.streams(trial.desk.potentials(), trial.desk.advice().valves()))
    limits = trial.field.limits(trial.hour())
    expect advised.gas <= limits.gas and advised.water <= limits.water
  }

  for fluid in fluids.Fluid.all {
    expect trial.desk.ledger.shares.sum(it => it.amount(fluid))
      == trial.history.sum(it => it.measured.amount(fluid))
  }

  for well in Well.all {
    tested_at = trial.desk.estimates[Int(well)].tested_at
    if tested_at < 0 { continue }
    settling = trial.history[tested_at - well.settling_hours..tested_at]
    expect settling.all(it => it.in_tank?.well == well)
    expect settling.all(it => it.valves[Int(well)] == settling[0].valves[Int(well)])
  }
}

test "after each hour, the estimates explain the meters" (number: FieldNumber) {
  var trial = after(both_on_auto, field: number)
  for _ in 0..100 {
    trial.pass_hour()
    hour = trial.history[trial.hour() - 1]
    explained = fluids.combined_flow(fluids.streams(trial.desk.potentials(), hour.valves))

    // Each of the eight estimates is rounded by up to half a unit, and then their sum is.
    expect fluids.Fluid.all.all(it => (explained.amount(it) - hour.measured.amount(it)).abs() <= 5)
  }
}

test "the automatic valves never move a locked one, even over a limit" {
  var trial = Run(8)
  trial.obey(:auto_valves(true))
  for well in Well.all { trial.obey(:set_valve(well, 100)) }
  trial.pass_hour()
  expect trial.desk.manifold.valves.all(it => it == 100)
  expect trial.desk.advice().valves().any(it => it < 100)
}

test "with all of field 8's valves locked wide open, the advice keeps the best wells" {
  var trial = Run(8)
  for well in Well.all {
    trial.obey(:set_valve(well, 100))
    trial.obey(:set_locked(well, true))
  }

  // About 1,741 would fit. Cutting back the last wells in the list would give 1,633.
  expect 1735 <= trial.desk.advice().flow().oil <= 1741
}

test "while the held valves alone break a limit, the automatic ones add nothing to it" (
  number: FieldNumber,
  free: Well,
  other_free: Well,
) {
  var trial = Run(number)
  trial.obey(:auto_valves(true))
  for well in Well.all {
    if well != free and well != other_free { trial.obey(:set_valve(well, 100)) }
  }

  for _ in 0..3 {
    (flow, limits) = (trial.desk.forecast(), trial.desk.limits)
    is_over = flow.gas > limits.gas or flow.water > limits.water
    expect trial.desk.has_to_cut_back() == is_over
    if is_over {
      expect [free, other_free].all(it => trial.desk.manifold.opening(it) == 0)
    }

    trial.pass_hour()
  }
}

// The claims say that the desk's advice works around the held valves, and not that it's any good.
test "whatever the engineer does, the advice is the planner's for just the locked and tested valves" (
  number: FieldNumber,
  moves: List<Move>,
) {
  var trial = Run(number), has_steps = false
  for step in steps_of(moves) {
    take_step(edit trial, step)
    if step is :give(:set_steps(is_on)) { has_steps = is_on }

    var held = List<Opening?>.filled(well_count, none)
    for well in trial.desk.locked { held[Int(well)] = trial.desk.manifold.valves[Int(well)] }
    if trial.desk.manifold.test is some(test) { held[Int(test.well)] = test.opening }
    estimated = trial.desk.estimates.map(it => it.potential)
    tested: Size? = trial.desk.manifold.test.map(it => Int(it.well))
    fine = plan.recommend(estimated, trial.field.limits(trial.hour()), held, tested: tested)
    expect trial.desk.advice() == if has_steps { fine.in_steps(held) } else { fine }
  }
}

test "automatic tests take the best well that can be tested without opening a locked valve or breaking a limit" (
  number: FieldNumber,
  locks: [Bool; 8],
) {
  var trial = Run(number)
  for well in Well.all { trial.obey(:set_locked(well, locks[Int(well)])) }
  best = next_test.rank(trial.desk.estimates, trial.desk.limits, 0).first_where(it => {
    if locks[Int(it.well)] { return trial.desk.manifold.opening(it.well) >= 30 }

    // The engineer could start this one by hand. Would the advice then have to cut a valve back?
    var by_hand = copy trial
    by_hand.obey(:start_test(it.well))
    not by_hand.desk.has_to_cut_back()
  })

  trial.obey(:auto_tests(true))
  expect trial.desk.manifold.test?.well == best?.well
}

test "automatic tests don't open a shut well that the locked ones leave no room for" {
  var trial = Run(2)
  trial.obey(:auto_valves(true))
  for well in Well.all {
    if trial.desk.manifold.opening(well) >= 30 { trial.obey(:set_locked(well, true)) }
  }

  trial.obey(:auto_tests(true))
  (flow, limits) = (trial.desk.forecast(), trial.desk.limits)
  expect flow.gas <= limits.gas and flow.water <= limits.water
  expect trial.desk.manifold.test is not none
}

test "on automatic, a valve that made way for one test is put right before its own" {
  var trial = Run(8)
  trial.obey(:auto_valves(true))
  trial.obey(:start_test(:fulmar))
  expect trial.desk.manifold.opening(:eider) == 56
  trial.obey(:start_test(:eider))
  expect trial.desk.manifold.opening(:eider) == 100
}

// The claims would allow all of a reading to go to one open well.
test "whatever the engineer does, each well is credited in proportion to its estimated flow" (
  number: FieldNumber,
  moves: List<Move>,
) {
  var trial = Run(number)
  for step in steps_of(moves, shortest: 1, longest: 12) {
    take_step(edit trial, step)
    if step is not :pass_hour { continue }

    hour = trial.history[trial.hour() - 1]
    for fluid in fluids.Fluid.all {
      flows =
        List.filled_by(8, i => trial.desk.estimates[i].potential.amount(fluid) * hour.valves[i])
      for i, share in trial.desk.meters.shares {
        exact = F64(hour.measured.amount(fluid) * flows[i]) / F64(max(flows.sum(), 1))
        expect F64(share.amount(fluid)).is_near(exact, 1.0)
      }
    }
  }
}

// Auk was locked at 10%, and has been in the tank for three of its ten hours.
fn testing_locked_auk() -> Run {
  var trial = after([:set_valve(:auk, 10), :set_locked(:auk, true), :start_test(:auk)])
  for _ in 0..3 { trial.pass_hour() }
  trial
}

// Where Auk's valve stands once its test is over, and how that test ended.
fn auk_after(orders: [Order]) -> (Opening, Text) {
  var trial = testing_locked_auk()
  for order in orders { trial.obey(order) }
  while trial.desk.tests.is_empty() { trial.pass_hour() }
  ending = match trial.desk.tests[0].outcome {
    :counted(_, _) => "counted"
    :spoiled => "spoiled"
    :stopped => "stopped"
  }

  (trial.desk.manifold.opening(:auk), ending)
}

test "a locked valve goes back when its test counts, is stopped or gives way" {
  expect auk_after([]) == (10, "counted")
  expect auk_after([:stop_test]) == (10, "stopped")
  expect auk_after([:start_test(:curlew)]) == (10, "stopped")

  // None of these moves the valve, or unlocks it.
  expect auk_after([:start_test(:auk), :set_locked(:brant, false)]) == (10, "counted")
  expect auk_after([:auto_valves(true), :set_valve(:auk, 30)]) == (10, "counted")
}

test "a locked valve doesn't go back if its test was spoiled, or if it has been unlocked since" {
  expect auk_after([:set_valve(:auk, 50)]) == (50, "spoiled")
  expect auk_after([:set_valve(:auk, 50), :start_test(:auk), :stop_test]) == (50, "spoiled")
  expect auk_after([:set_locked(:auk, false), :set_locked(:auk, true)]) == (30, "counted")
}

test "a valve that's first locked during its test doesn't go back" {
  var trial = after([:start_test(:auk), :set_locked(:auk, true), :stop_test])
  expect trial.desk.manifold.opening(:auk) == 30
}

test "a valve goes back even if its test counts as the run ends" {
  var trial = Run(8)
  for _ in 0..662 { trial.pass_hour() }
  trial.obey(:set_locked(:auk, true))
  trial.obey(:start_test(:auk))
  for _ in 0..10 { trial.pass_hour() }
  expect trial.is_over() and trial.desk.manifold.opening(:auk) == 0
}

test "a suspicion outlasts a stopped or spoiled test, and another well's that counts" {
  var trial = after([
    :set_suspected(:curlew, :gas, true),
    :set_suspected(:curlew, :water, true),
    :start_test(:curlew),
    :stop_test,
    :start_test(:curlew),
    :set_valve(:curlew, 90),
    :start_test(:auk),
  ])
  for _ in 0..10 { trial.pass_hour() }
  trial.obey(:start_test(:curlew))
  for _ in 0..8 {
    expect Suspect.all.all(it => trial.desk.suspects(:curlew, it))
    trial.pass_hour()
  }

  expect not Suspect.all.any(it => trial.desk.suspects(:curlew, it))
}

test "a suspicion ends as its well's test counts, before that hour's reading is reconciled" {
  var plain = Run(8)
  plain.obey(:start_test(:curlew))
  for _ in 0..7 { plain.pass_hour() }

  var suspicious = copy plain
  suspicious.obey(:set_suspected(:curlew, :gas, true))
  plain.pass_hour()
  suspicious.pass_hour()
  expect suspicious.desk == plain.desk
}

test "a well isn't queued twice, or while it's in the tank, and testing it takes it off the queue" {
  var trial = after(queueing([:curlew, :auk, :eider, :curlew, :auk]))
  expect trial.desk.manifold.is_testing(:curlew) and trial.desk.queue == [Well.auk, Well.eider]
  trial.obey(:start_test(:eider))
  expect trial.desk.manifold.is_testing(:eider) and trial.desk.queue == [Well.auk]
  expect trial.desk.tests.map(it => it.test.well) == [Well.curlew]
}

// Heron is locked shut and queued, and Curlew has been in the tank for three hours.
fn heron_behind_curlew() -> Run {
  var trial = after([
    :set_locked(:heron, true), :auto_valves(true), :start_test(:curlew), :set_queued(:heron, true),
  ])
  run_to(edit trial, 3)
  trial
}

test "a queued well goes in as a test is stopped, and its locked valve goes back afterward" {
  var trial = heron_behind_curlew()
  trial.obey(:stop_test)
  expect trial.desk.manifold.test == Test { well: :heron, started: 3, opening: 30 }
  run_to(edit trial, 14)
  expect trial.desk.manifold.opening(:heron) == 30
  trial.pass_hour()
  expect trial.desk.manifold.opening(:heron) == 0
}

test "after a spoiled test, neither a slider nor the advice starts a queued one, but a reading does" {
  var trial = heron_behind_curlew()
  for order in [Order.set_valve(:curlew, 50), Order.set_valve(:curlew, 40), Order.apply_advice] {
    trial.obey(order)
    expect trial.desk.manifold.test is none and trial.desk.tests[0].outcome == :spoiled
  }

  trial.pass_hour()
  expect trial.desk.manifold.test == Test { well: :heron, started: 4, opening: 30 }
}

test "a well stays queued while another is tested instead" {
  var trial = heron_behind_curlew()
  trial.obey(:start_test(:auk))
  run_to(edit trial, 12)
  expect trial.desk.queue == [Well.heron]
  trial.pass_hour()
  expect trial.desk.queue.is_empty() and trial.desk.manifold.is_testing(:heron)
}

test "the queue comes before Auto's pick, unless it's waiting for room" {
  var trial = heron_behind_curlew()
  trial.obey(:set_valve(:curlew, 50))
  trial.obey(:auto_tests(true))
  expect trial.desk.manifold.is_testing(:heron)

  trial = after(locking([:brant, :curlew, :dunlin, :eider, :gannet]) + queueing([:fulmar]))
  trial.obey(:auto_tests(true))
  expect trial.desk.queue == [Well.fulmar] and trial.desk.manifold.test is not none
}

test "if the locked valves break a limit, only a well that's locked at 30% or more can go" {
  var trial = after([Order.set_valve(:auk, 29), Order.set_valve(:heron, 30)] + locking(Well.all))
  for order in queueing([:auk, :heron]) { trial.obey(order) }
  expect trial.desk.has_to_cut_back()
  expect trial.desk.manifold.is_testing(:heron) and trial.desk.queue == [Well.auk]
}

test "on automatic, a queued well's valve is put right before its test holds it" {
  var trial = after([:auto_valves(true), :start_test(:fulmar), :set_queued(:eider, true)])
  expect trial.desk.manifold.opening(:eider) == 56
  trial.obey(:stop_test)
  expect trial.desk.manifold.test == Test { well: :eider, started: 0, opening: 100 }
}

// The model is an engineer who keeps the list on paper, and orders each test by hand.
test "a queue does just what ordering its tests by hand would" (
  number: FieldNumber,
  is_near_the_end: Bool,
  locks: [Bool; 8],
  moves: List<(Order, Well, u8)>,
) {
  var played = Run(number), list = List<Well>()
  if is_near_the_end { run_to(edit played, 630) }
  for well in Well.all { played.obey(:set_locked(well, locks[Int(well)])) }

  var by_hand = copy played
  each_queued_first: List<Move> =
    moves.flat_map(((order, well, wait)) => [(Order.set_queued(well, true), u8(0)), (order, wait)])
  for step in steps_of(each_queued_first, most: 24) {
    if step is :give(:auto_tests(_)) { continue }
    take_step(edit played, step)
    if step is :give(:set_queued(well, false) | :start_test(well)) { list.retain(it => it != well) }
    if step is :give(:set_queued(well, true)) and not list.has(well) {
      if by_hand.desk.manifold.test?.well != well { list.push(well) }
    }

    if step is not :give(:set_queued(_, _)) { take_step(edit by_hand, step) }
    if step is not :give(:set_valve(_, _) | :apply_advice) { work_through(edit list, edit by_hand) }
    expect played.desk.queue == list and played.desk.manifold == by_hand.desk.manifold
  }
}

fn work_through(edit list: List<Well>, edit by_hand: Run) {
  list.retain(it => by_hand.hour() + it.settling_hours <= 27 * 24 + 23)
  if by_hand.desk.manifold.test is not none { return }
  next = list.first_where(well => {
    if by_hand.desk.locked.has(well) and by_hand.desk.manifold.opening(well) >= 30 { return true }
    var tried = copy by_hand
    tried.obey(:start_test(well))
    not tried.desk.has_to_cut_back()
  }) else return

  by_hand.obey(:start_test(next))
  list.retain(it => it != next)
}

test "a suspicion that's left at the end of a run is frozen, and nothing can be queued" {
  var trial = after([:set_suspected(:auk, :gas, true)])
  run_to(edit trial, 672)
  finished = copy trial
  for order in [Order.set_suspected(:auk, :gas, false), Order.set_queued(:curlew, true)] {
    trial.obey(order)
  }

  expect trial == finished and trial.desk.suspects(:auk, :gas)
}

test "on automatic in steps, the valves are on steps and within the limits in every hour of a run" {
  var trial =
    after([:set_steps(true), :auto_valves(true), :auto_tests(true)], field: each(1, 5, 10))
  run_to(edit trial, 672)
  for hour in trial.history {
    flow = fluids.combined_flow(fluids.streams(hour.believed, hour.valves))
    expect flow.gas <= hour.limits.gas and flow.water <= hour.limits.water
    expect hour.valves.all(it => it % 5 == 0)
  }
}

test "the steps' switch changes no ranking, and moves only the valves that are on Auto" (
  number: FieldNumber,
  moves: List<Move>,
) {
  var trial = Run(number)
  for step in steps_of(moves, shortest: 1, longest: 12) {
    take_step(edit trial, step)
    if step is not :pass_hour { continue }

    var switched = copy trial
    switched.obey(:set_steps(not trial.desk.advises_in_steps))
    expect switched.desk.prospects() == trial.desk.prospects()
    expect switched.desk.manifold.test == trial.desk.manifold.test
    for well in Well.all {
      is_automatic = trial.has_auto_valves and not trial.desk.is_held(well)
      wanted = if is_automatic {
        switched.desk.advice().valves()
      } else {
        trial.desk.manifold.valves
      }

      expect switched.desk.manifold.opening(well) == wanted[Int(well)]
    }

    switched.obey(:set_steps(trial.desk.advises_in_steps))
    expect switched == trial
  }
}

test "the queue is checked after the steps' switch, but Auto doesn't pick" {
  var trial = after([:start_test(:curlew), :set_queued(:heron, true), :set_valve(:curlew, 50)])
  trial.obey(:set_steps(true))
  expect trial.desk.manifold.test == Test { well: :heron, started: 0, opening: 30 }

  expect after([:auto_tests(true), :stop_test, :set_steps(true)]).desk.manifold.test is none
}

test "the steps' switch is frozen when the run is over" {
  is_on = each(false, true)
  var trial = after([:set_steps(is_on)])
  run_to(edit trial, 672)
  trial.obey(:set_steps(not is_on))
  expect trial.desk.advises_in_steps == is_on
}
