// Looks back at a stretch of a run with the truth in hand, and says where the missing oil went.
import ./fluids { Mix, Opening }
import ./run { Hour }
import ./wells { Well, well_count }
import ./optimum
import ./plant
import ./plan

// Four figures for the oil, each a step further from perfect knowledge than the one before. They're
// what the best settings would have sold, what the advice would have if no valve were held, what it
// would have with the tested well's valve held, and what was really sold.
pub data Tally { best: Int = 0, advised: Int = 0, around_tests: Int = 0, sold: Int = 0 }

pub table Cause | label: Str {
  estimates     | "Outdated estimates"
  testing       | "Valves held for tests"
  engineer      | "Your own settings"
}

// A negative cost is a gain, as when the engineer guesses better than the console.
pub fn Tally.cost(self, cause: Cause) -> Int {
  match cause {
    :estimates => @best - @advised
    :testing => @advised - @around_tests
    :engineer => @around_tests - @sold
  }
}

pub proof fn every_missing_barrel_has_one_cause(tally: Tally) {
  claim tally.sold + tally.cost(:estimates) + tally.cost(:testing) + tally.cost(:engineer)
    == tally.best
}

pub fn total(tallies: [Tally]) -> Tally {
  Tally {
    best: tallies.sum(it => it.best),
    advised: tallies.sum(it => it.advised),
    around_tests: tallies.sum(it => it.around_tests),
    sold: tallies.sum(it => it.sold),
  }
}

// `days` has a Tally for each day. `misjudged` has, for each well, the part of the estimates' cost
// that came from advising the wrong opening for it.
pub data Review { days: List<Tally>, misjudged: List<Int> }

pub fn review(hours: [Hour]) -> Review {
  var tallies = List<Tally>(), misjudged = List.filled(well_count, 0.0)
  for hour in hours {
    best = optimum.solve(hour.truth, hour.limits)
    advice = advice_in(hour, holds_tested: false)
    tallies.push(Tally {
      best: best.oil.round().to_int_clamped(),
      advised: plant.sales(hour.truth, advice, hour.limits),
      around_tests: plant.sales(hour.truth, advice_in(hour, holds_tested: true), hour.limits),
      sold: hour.sold,
    })

    for well, truth in hour.truth {
      misjudged[well] += regret(best.prices.margin(truth), advice[well])
    }
  }

  Review {
    days: tallies.chunks(24).map(day => total(day)),
    misjudged: misjudged.map(it => it.round().to_int_clamped()),
  }
}

fn advice_in(hour: Hour, holds_tested: Bool) -> List<Opening> {
  held = Well.all.map(well => {
    if holds_tested and hour.in_tank?.well == well { some(hour.valves[Int(well)]) } else { none }
  })

  plan.recommend(hour.believed, hour.limits, held).valves()
}

// The oil that's lost by opening a well that doesn't earn its handling, or shutting one that does.
fn regret(margin: F64, opening: Opening) -> F64 { max(margin, 0.0) - margin * F64(opening) / 100.0 }
