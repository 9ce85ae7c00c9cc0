import ./manifold { Test }
import ./optimum { Limits }
import ./run { Run }
import ./field

fn wells_making(auk: Mix, brant: Mix) -> List<Mix> { [auk, brant] + List.filled(6, Mix {}) }

// Auk is thought to be the better well, but its oil has halved. There's room for one of the two.
fn mistaken_hour(auk: Opening, brant: Opening, sold: Size, in_tank: Test? = none) -> Hour {
  brant_rate = Mix { oil: 300, water: 1000 }
  Hour {
    truth: wells_making(Mix { oil: 200, water: 1000 }, brant_rate),
    believed: wells_making(Mix { oil: 400, water: 1000 }, brant_rate),
    valves: [auk, brant, 0, 0, 0, 0, 0, 0],
    in_tank,
    limits: Limits { gas: 100, water: 1000 },
    measured: Mix {},
    sold,
  }
}

fn costs(hours: [Hour]) -> List<Int> { Cause.all.map(it => total(review(hours).days).cost(it)) }

test "following mistaken advice is all the estimates' cost" {
  // The advice is Auk at 99%, which sells 198 barrels where Brant would have sold 300.
  expect costs([mistaken_hour(99, 0, 198)]) == [102, 0, 0]
}

test "an engineer who guesses right wins back what the estimates cost" {
  expect costs([mistaken_hour(0, 100, 300)]) == [102, 0, -102]
}

test "what a test's valve changes is put down to testing" {
  // With Brant held at 30%, the advice is Auk at 69%. That sells 90 + 138.
  brant_test = Test { well: :brant, started: 0, opening: 30 }
  expect costs([mistaken_hour(0, 30, 90, in_tank: brant_test)]) == [102, -30, 138]
}

test "hours are added up by day, and the cost is pinned on the misjudged well" {
  wider = Hour { ..mistaken_hour(0, 0, 0), limits: Limits { gas: 100, water: 1200 } }
  looked_back = review(List.filled(30, wider))
  expect looked_back.days.map(it => it.best) == [340 * 24, 340 * 6]

  // Brant was advised at 18%, and each hour it could have made 100 barrels more than Auk did.
  expect looked_back.misjudged == [0, 82 * 30, 0, 0, 0, 0, 0, 0]
}

test "on automatic, nothing is put down to the engineer, and nothing beats the best" (
  number: field.FieldNumber,
) {
  var trial = Run(number)
  trial.obey(:auto_valves(true))
  trial.obey(:auto_tests(true))
  for _ in 0..48 { trial.pass_hour() }

  for hour in trial.history {
    tally = total(review([hour]).days)
    expect tally.cost(:engineer) == 0 and tally.best >= max(tally.sold, tally.advised)
  }

  whole = review(trial.history)
  expect whole.misjudged.sum() <= total(whole.days).cost(:estimates)
}
