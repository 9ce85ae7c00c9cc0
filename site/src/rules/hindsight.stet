// Looks back at a stretch of a run with the truth in hand, and says where the missing oil went.
import ./estimates { Suspect }
import ./field { FieldNumber }
import ./fluids { Mix, Opening }
import ./optimum { Limits }
import ./plan
import ./plant
import ./run { Hour, Run }
import ./wells { Well, well_count }

// `best` is the oil from the best settings with every well known, `followed` is what following the
// advice would have sold, and `sold` is what really was. Two parts of the first gap aren't the
// estimates' fault. The console knew that it was `given_up` to hold a valve still for a test, or it
// would have been `kept_spare` even with every well known.
pub data Tally { best: Int, given_up: Int, kept_spare: Int, followed: Int, sold: Int }

pub table Cause | label: Str {
  estimates     | "Outdated estimates"
  testing       | "Valves held for tests"
  headroom      | "Kept spare below the limits"
  engineer      | "Your own settings"
}

// A negative cost is a gain, as when the engineer guesses better than the console.
pub fn Tally.cost(self, cause: Cause) -> Int {
  match cause {
    :estimates => @best - @followed - @given_up - @kept_spare
    :testing => @given_up
    :headroom => @kept_spare
    :engineer => @followed - @sold
  }
}

pub proof fn every_missing_barrel_has_one_cause(tally: Tally) {
  claim tally.sold
      + tally.cost(:estimates)
      + tally.cost(:testing)
      + tally.cost(:headroom)
      + tally.cost(:engineer)
    == tally.best
}

pub fn total(tallies: [Tally]) -> Tally {
  Tally {
    best: tallies.sum(it => it.best),
    given_up: tallies.sum(it => it.given_up),
    kept_spare: tallies.sum(it => it.kept_spare),
    followed: tallies.sum(it => it.followed),
    sold: tallies.sum(it => it.sold),
  }
}

// `days` has a Tally for each day. `misjudged` has, for each well, the oil that following the
// advice would have lost by having that well at the wrong opening.
pub data Review { days: List<Tally>, misjudged: List<Int> }

pub fn review(number: FieldNumber, played: [Hour]) -> Review {
  compare(played, with_advice_followed(number, played))
}

// Runs the field again on automatic valves, with the same tests and suspicions at the same times.
// Advice that was ignored can't be judged as it stood, since the meters would have corrected it
// within the hour.
fn with_advice_followed(number: FieldNumber, played: [Hour]) -> List<Hour> {
  var twin = Run(number)
  twin.obey(:auto_valves(true))
  for hour in played {
    if hour.in_tank?.started != twin.desk.manifold.test?.started {
      twin.obey(:stop_test)
      if hour.in_tank is some(test) { twin.obey(:start_test(test.well)) }
    }

    for well in Well.all {
      for suspect in Suspect.all {
        was_suspected = hour.suspected[Int(well)].has(suspect)
        if was_suspected != twin.desk.suspects(well, suspect) {
          twin.obey(:set_suspected(well, suspect, was_suspected))
        }
      }
    }

    twin.pass_hour()
  }

  twin.history
}

fn compare(played: [Hour], guided: [Hour]) -> Review {
  var tallies = List<Tally>(), misjudged = List.filled(well_count, 0.0)
  for i, hour in guided {
    perfect = optimum.solve(hour.truth, hour.limits)
    best = perfect.oil.round().to_int_clamped()

    // Where the valves turned out to be lucky, these can't have cost more than went missing.
    given_up = min(expected_cost_of_test(hour), best - hour.sold)
    kept_spare = min(best - advised_oil(hour.truth, hour.limits), best - hour.sold - given_up)
    tallies.push(Tally { best, given_up, kept_spare, followed: hour.sold, sold: played[i].sold })

    for well, truth in hour.truth {
      misjudged[well] += regret(perfect.prices.margin(truth), hour.valves[well])
    }
  }

  Review {
    days: tallies.chunks(24).map(day => total(day)),
    misjudged: misjudged.map(it => it.round().to_int_clamped()),
  }
}

// How much more the console would have expected to sell with no valve held.
fn expected_cost_of_test(hour: Hour) -> Int {
  if hour.in_tank is none { return 0 }
  unheld = advised_oil(hour.believed, hour.limits)
  max(unheld - plant.sales(hour.believed, hour.valves, hour.limits), 0)
}

// What the advice would get from these wells, with no valve held.
fn advised_oil(potentials: [Mix], limits: Limits) -> Size {
  plan.recommend(potentials, limits, List<Opening?>.filled(well_count, none)).flow().oil
}

// The oil that's lost by opening a well that doesn't earn its handling, or shutting one that does.
fn regret(margin: F64, opening: Opening) -> F64 { max(margin, 0.0) - margin * F64(opening) / 100.0 }
