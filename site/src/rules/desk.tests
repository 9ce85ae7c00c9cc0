const typical = Mix { oil: 300, gas: 100, water: 500 }
const limits = Limits { gas: 9000, water: 2100 }
const as_expected = Mix { oil: 1200, gas: 400, water: 2000 }

// There are eight wells that seem alike, and the first four are open.
fn handed_over() -> Desk {
  believed = List.filled(8, Estimate.handed_over(typical, 96))
  Desk(believed, [100, 100, 100, 100, 0, 0, 0, 0], limits, as_expected)
}

fn run_for(edit desk: Desk, hours: Int, measured: Mix, in_tank: Mix) {
  for _ in 0..hours { desk.pass_hour(measured, limits, _ => in_tank) }
}

fn water(desk: Desk) -> List<Size> { desk.potentials().map(it => it.water) }

test "extra water is spread over the open wells, until a test finds the culprit" {
  var desk = handed_over()
  wetter = Mix { ..as_expected, water: 2400 }
  desk.start_test(:curlew)
  run_for(edit desk, 7, wetter, Mix { ..typical, water: 900 })
  expect water(desk) == [600, 600, 600, 600, 500, 500, 500, 500]

  // The estimates now add up to 300 too much. The three old tests give up 99.5 each, and the new
  // 1.4.
  run_for(edit desk, 1, wetter, Mix { ..typical, water: 900 })
  expect water(desk) == [500, 500, 899, 500, 500, 500, 500, 500]
  expect desk.advice().valves()[2] == 0
  expect desk.ledger.measured == Mix { oil: 9600, gas: 3200, water: 19_200 }
  expect desk.tests.map(it => it.outcome)
    == [Outcome.counted(Mix { ..typical, water: 900 }, Mix { ..typical, water: 600 })]
}

test "a spoiled test changes no estimate" {
  var desk = handed_over()
  desk.start_test(:curlew)
  run_for(edit desk, 7, as_expected, Mix {})
  desk.set_valve(:curlew, 90)
  desk.set_valve(:curlew, 100)
  run_for(edit desk, 20, as_expected, Mix {})
  expect desk.estimates.all(it => it.tested == typical and it.tested_at == -96)
  expect desk.tests.map(it => (it.ended, it.outcome)) == [(7, Outcome.spoiled)]
}

test "asking for the same test twice doesn't restart it, and another well's stops it" {
  var desk = handed_over()
  desk.start_test(:auk)
  run_for(edit desk, 2, as_expected, Mix {})
  desk.start_test(:auk)
  expect desk.manifold.test?.started == 0 and desk.tests.is_empty()
  desk.start_test(:brant)
  expect desk.manifold.is_testing(:brant) and desk.tests[0].outcome == :stopped
}

test "the advice leaves alone the well in the tank, and a locked one" {
  var desk = handed_over()
  desk.start_test(:heron)
  desk.set_locked(:auk, true)
  desk.set_valve(:auk, 10)
  desk.apply_advice(moves_held: true)
  expect desk.manifold.opening(:heron) == 30 and desk.manifold.opening(:auk) == 10
  expect desk.manifold.is_testing(:heron) and desk.forecast().water == 2075
}

test "locked valves that break a limit are only cut back when that's allowed" {
  var desk = handed_over()
  desk.set_valve(:eider, 100)
  for well in Well.all[..5] { desk.set_locked(well, true) }
  desk.apply_advice(moves_held: false)
  expect desk.forecast().water == 2500
  desk.apply_advice(moves_held: true)
  expect desk.forecast().water == 2100
}

test "no test is suggested that would open a locked valve" {
  var desk = handed_over()
  for well in Well.all { desk.set_locked(well, true) }
  desk.start_test(:auk)
  expect desk.prospects().map(it => Int(it.well)).sorted() == [1, 2, 3]
}

test "the next test is given the room that a locked valve will leave when it goes back" {
  var desk = handed_over()
  desk.set_valve(:dunlin, 80)
  for well in Well.all[..5] { desk.set_locked(well, true) }

  // The locked valves take 1,900 of the 2,100 of water, and a test of a shut well takes 150.
  desk.start_test(:eider)
  expect desk.prospects().any(it => it.well == :heron)
  desk.start_test(:heron)
  expect desk.manifold.opening(:eider) == 0 and not desk.has_to_cut_back()
}
