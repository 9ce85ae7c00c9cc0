import ./field { Field }
import ./journal { RunHour }
import ./manifold { Test }
import ./run_helpers { Move, Step, after, both_on_auto, play, steps_of, take_step }
import ./wells { Well }

fn wells_making(auk: Mix, brant: Mix) -> List<Mix> { [auk, brant] + List.filled(6, Mix {}) }

// Auk is thought to be the better well, but its oil has halved. There's room for one of the two, so
// the advice is Auk at 99%. That sells 198 barrels, where Brant would have sold 300, or 297 at 99%.
fn mistaken_hour(sold: Size) -> Hour {
  brant = Mix { oil: 300, water: 1000 }
  Hour {
    truth: wells_making(Mix { oil: 200, water: 1000 }, brant),
    believed: wells_making(Mix { oil: 400, water: 1000 }, brant),
    valves: [99, 0, 0, 0, 0, 0, 0, 0],
    in_tank: none,
    limits: Limits { gas: 100, water: 1000 },
    measured: Mix {},
    sold,
  }
}

fn costs(looked_back: Review) -> List<Int> { Cause.all.map(it => total(looked_back.days).cost(it)) }

test "following mistaken advice is the estimates' cost, apart from what any advice keeps spare" {
  expect costs(compare([mistaken_hour(198)], [mistaken_hour(198)])) == [99, 0, 3, 0]
}

test "estimates that are exactly right cost nothing" {
  // Auk really makes 400, and the advice keeps 1% of that spare.
  known = Hour { ..mistaken_hour(396), truth: mistaken_hour(0).believed }
  expect total(compare([known], [known]).days).cost(:estimates) == 0
}

test "exact estimates cost nothing in any hour of any field, whichever well is in the tank" (
  number: FieldNumber,
  hour: RunHour,
  tested: Well?,
  opening: Opening,
) {
  site = Field(number)
  (truth, limits) = (site.potentials(hour), site.limits(hour))
  in_tank = tested.map(well => Test { well, started: hour, opening: max(opening, 30) })
  held = Well.all.map(well => if well == tested { in_tank?.opening } else { none })
  advice = plan.recommend(truth, limits, held)
  (valves, measured) = (advice.valves(), advice.flow())
  known = Hour { truth, believed: truth, valves, in_tank, limits, measured, sold: measured.oil }
  expect total(compare([known], [known]).days).cost(:estimates) == 0
}

test "an engineer who guesses right wins back what the estimates cost" {
  expect costs(compare([mistaken_hour(300)], [mistaken_hour(198)])) == [99, 0, 3, -102]
}

test "what the console expected to give up for a test is put down to testing" {
  // With Brant held at 30%, Auk gets 69%. That's expected to sell 366 and not 396, and sells 228.
  testing = Hour {
    ..mistaken_hour(228),
    valves: [69, 30, 0, 0, 0, 0, 0, 0],
    in_tank: Test { well: :brant, started: 0, opening: 30 },
  }

  expect costs(compare([mistaken_hour(90)], [testing])) == [39, 30, 3, 138]
}

test "hours are added up by day, and the cost is pinned on the misjudged well" {
  wider = List.filled(30, Hour {
    ..mistaken_hour(0),
    valves: [100, 18, 0, 0, 0, 0, 0, 0],
    limits: Limits { gas: 100, water: 1200 },
  })

  looked_back = compare(wider, wider)
  expect looked_back.days.map(it => it.best) == [340 * 24, 340 * 6]

  // Brant was advised at 18%, and each hour it could have made 100 barrels more than Auk did.
  expect looked_back.misjudged == [0, 82 * 30, 0, 0, 0, 0, 0, 0]
}

test "an engineer who does nothing isn't credited for advice that was never corrected" {
  var idle = Run(8)
  for _ in 0..168 { idle.pass_hour() }
  [estimates, testing, _, engineer] =
    costs(review(8, idle.history)) else panic("there are four causes")
  expect testing == 0 and engineer > estimates > 0
}

test "on automatic, nothing is put down to the engineer, and nothing beats the best" (
  number: FieldNumber,
) {
  var trial = after(both_on_auto, field: number)
  for _ in 0..48 { trial.pass_hour() }

  for hour in trial.history {
    tally = total(compare([hour], [hour]).days)
    expect tally.best >= tally.sold and Cause.all.all(it => tally.cost(it) >= 0)
  }

  whole = review(number, trial.history)
  expect whole.days.all(it => it.cost(:engineer) == 0)
  expect whole.misjudged.sum() <= whole.days.sum(it => it.best - it.followed)
}

test "the run that follows the advice has the same tests" (number: FieldNumber, moves: List<Move>) {
  trial = play(number, steps_of(moves))
  expect with_advice_followed(number, trial.history)
      .map(it => (it.in_tank?.well, it.in_tank?.started))
    == trial.history.map(it => (it.in_tank?.well, it.in_tank?.started))
}

test "whatever the engineer does, hindsight has the oil that was sold, and that's not above the best" (
  number: FieldNumber,
  moves: List<Move>,
) {
  trial = play(number, steps_of(moves))
  days = review(number, trial.history).days
  expect total(days).sold == trial.sold()
  expect days.all(it => it.sold <= it.best)
  for cause in [Cause.estimates, Cause.testing, Cause.headroom] {
    expect days.all(it => it.cost(cause) >= 0)
  }
}

test "an engineer who leaves the valves to Auto, without steps, is never blamed for them, whatever is tested or suspected" (
  number: FieldNumber,
  moves: List<Move>,
) {
  steps = steps_of(moves, most: 25, longest: 5).filter(it => {
    it is not :give(:set_valve(_, _) | :set_locked(_, _) | :auto_valves(_) | :set_steps(true))
  })

  trial = play(number, [Step.give(:auto_valves(true))] + steps)
  expect with_advice_followed(number, trial.history).map(it => it.valves)
    == trial.history.map(it => it.valves)
  expect review(number, trial.history).days.all(it => it.cost(:engineer) == 0)
}

test "what's pinned on each well depends on the tests and suspicions, and never on the engineer's valves" (
  number: FieldNumber,
  moves: List<Move>,
) {
  var played = Run(number), only_tested = Run(number)
  for step in steps_of(moves) {
    if step is :pass_hour {
      in_tank = played.desk.manifold.test
      if in_tank is none or in_tank?.started == played.hour() { only_tested.obey(:stop_test) }
      if in_tank is some(test) { only_tested.obey(:start_test(test.well)) }
    }

    take_step(edit played, step)
    if step is :pass_hour | :give(:set_suspected(_, _, _)) { take_step(edit only_tested, step) }
  }

  (one, other) = (review(number, played.history), review(number, only_tested.history))
  expect one.misjudged == other.misjudged and costs(one)[0] == costs(other)[0]
}

test "a suspicion changes what the estimates cost, but not one that's withdrawn within the hour" {
  sayings: List<List<Bool>> = [[], [true, false], [true]]
  reviews = sayings.map(said => {
    var trial = Run(8)
    trial.obey(:start_test(:heron))
    for is_suspected in said { trial.obey(:set_suspected(:heron, :gas, is_suspected)) }
    for _ in 0..24 { trial.pass_hour() }
    review(8, trial.history)
  })

  expect reviews[1] == reviews[0]
  expect costs(reviews[2])[0] != costs(reviews[0])[0]
    and reviews[2].misjudged != reviews[0].misjudged
}

test "all that the steps cost or gain is put down to the engineer" (number: FieldNumber) {
  [fine, stepped] = [false, true].map(has_steps => {
    var trial = Run(number)
    trial.obey(:set_steps(has_steps))
    trial.obey(:auto_valves(true))
    trial.obey(:start_test(:heron))
    for _ in 0..24 { trial.pass_hour() }
    review(number, trial.history)
  }) else panic("there are two runs")

  expect stepped.misjudged == fine.misjudged
  expect costs(stepped) == costs(fine)[..3] + [total(fine.days).sold - total(stepped.days).sold]
}
