// A run of four weeks. It feeds the desk from the field an hour at a time, and records both sides.
import json { Json }
import ./calendar { run_hours }
import ./desk { Desk }
import ./estimates { Estimate, Suspect }
import ./field { Field, FieldNumber }
import ./fluids { Mix, Opening }
import ./manifold { Test, least_test_opening }
import ./optimum { Limits }
import ./plan
import ./plant
import ./wells { Well, well_count }

// Everything that the engineer can tell the console to do.
pub type Order =
  | set_valve(Well, Opening)
  | set_locked(Well, Bool)
  | apply_advice
  | start_test(Well)
  | stop_test
  | auto_valves(Bool)
  | auto_tests(Bool)
  | set_suspected(Well, Suspect, Bool)
  | set_queued(Well, Bool)

pub Order is Json

// `believed`, `suspected` and `in_tank` are as they stood when the hour began.
pub data Hour {
  truth: List<Mix>,
  believed: List<Mix>,
  suspected: List<List<Suspect>> = [],
  valves: List<Opening>,
  in_tank: Test?,
  limits: Limits,
  measured: Mix,
  sold: Size,
}

pub type Run {
  pub readonly field: Field,
  pub readonly desk: Desk,
  pub readonly history: List<Hour> = [],
  pub readonly has_auto_valves: Bool = false,
  pub readonly has_auto_tests: Bool = false,
}
  // The ledger's totals, which its shares add up to, are the sum of the recorded hours.
  claim @desk.ledger.measured.oil == @history.sum(it => it.measured.oil)
  claim @desk.ledger.measured.gas == @history.sum(it => it.measured.gas)
  claim @desk.ledger.measured.water == @history.sum(it => it.measured.water)
  claim if @history.last() is some(hour) { @desk.meters.measured == hour.measured }
  // A well that was shut is credited with nothing.
  claim if @history.last() is some(hour) {
    every i, opening in hour.valves { opening > 0 or @desk.meters.shares.get(i) == Mix {} }
  }
  // Tests are judged by the openings that the wells really flowed through.
  claim @desk.manifold.past.size == @history.size <= run_hours
  claim every i, hour in @history { @desk.manifold.past[i] == hour.valves }
  // The advice goes by the limits of the hour that's about to pass.
  claim @desk.limits == @field.limits(@history.size)
  claim every pub method { identical(@field, old @field) }
  claim every pub method except [pass_hour] {
    @history == old @history and @desk.knows_the_same_as(old @desk)
  }

// Whether this is a true record of that hour, in the field and at the desk.
spec fn Hour.is_true_to(self, before: Run) -> Bool {
  @truth == before.field.potentials(before.hour())
    and @limits == before.field.limits(before.hour())
    and @believed == before.desk.potentials()
    and @suspected == before.desk.estimates.map(it => it.suspected)
    and @valves == before.desk.manifold.valves
    and @in_tank == before.desk.manifold.test
    and @measured == fluids.combined_flow(fluids.streams(@truth, @valves))
    and @sold == plant.saleable_oil(@measured, @limits)
}

// The last shift set the valves by their old tests alone, without looking at the meters.
pub fn Run.new(number: FieldNumber) -> Run {
  site = Field(number)
  handed_over = List.filled_by(well_count, i => {
    age = site.handover_ages[i]
    Estimate.handed_over(site.potentials(-age)[i], age)
  })

  unheld = List<Opening?>.filled(well_count, none)
  valves = plan.recommend(handed_over.map(it => it.tested), site.limits(0), unheld).valves()
  measured = fluids.combined_flow(fluids.streams(site.potentials(-1), valves))
  Run { desk: Desk(handed_over, valves, site.limits(0), measured), field: site }
}

pub fn Run.hour(self) -> Size { @history.size }

pub fn Run.is_over(self) -> Bool {
  // Most claims below say nothing of a run that's over, so it mustn't end early.
  claim result == (@history.size == run_hours)

  @hour() >= run_hours
}

pub fn Run.sold(self) -> Int { @history.sum(it => it.sold) }

spec fn Order.moves_tested_valve(self, desk: Desk) -> Bool {
  test = desk.manifold.test else return false
  match self {
    :set_valve(well, opening) => well == test.well and opening != test.opening
    :apply_advice => desk.advised(test.well) != test.opening
    else => false
  }
}

// What an order does to the tank and the list of tests. Nothing that Auto does can end a test.
spec fn Order.has_done_to_tank(self, before: Desk, after: Desk) -> Bool {
  if @moves_tested_valve(before) {
    return after.manifold.test is none and after.has_listed_test(before, :spoiled)
  }

  match self {
    :stop_test => after.manifold.test is none and after.has_listed_test(before, :stopped)
    :start_test(well) if not before.manifold.is_testing(well) => after.manifold.is_testing(well)
      and after.manifold.test?.started == after.hour()
      and after.has_listed_test(before, :stopped)
    :auto_tests(true) if before.manifold.test is none => after.tests == before.tests
    else => after.has_kept_test(before)
  }
}

spec fn Order.may_move(self, well: Well) -> Bool {
  match self {
    :set_valve(named, _) | :start_test(named) => named == well
    :apply_advice => true
    else => false
  }
}

// Where an order that isn't about this valve leaves it. It goes back if its test has been stopped.
spec fn Order.leaves_valve_at(self, before: Desk, well: Well) -> Opening {
  match self {
    :stop_test => before.opening_after_test(well)
    :start_test(named) if not before.manifold.is_testing(named) => before.opening_after_test(well)
    else => before.manifold.opening(well)
  }
}

// Auto never moves a locked valve. With just the tests on Auto, it only opens the one that it
// tests.
spec fn Run.lets_auto_move(self, well: Well) -> Bool {
  not @desk.locked.has(well)
    and (@has_auto_valves or @has_auto_tests and @desk.manifold.is_testing(well))
}

pub fn Run.obey(edit self, order: Order) {
  claim if old @is_over() {
    identical(self, old self)
  } else {
    order.has_done_to_tank(old @desk, @desk)
  }

  // The advice never costs a test whose valve fits by itself.
  claim if order is :apply_advice and (old @desk).tested_valve_fits() {
    @desk.has_kept_test(old @desk)
  }

  // A valve goes where it's told. On Auto, one that isn't held then follows the newest advice.
  claim if not @is_over() and order is :set_valve(well, opening) {
    @desk.manifold.opening(well) == opening
  }

  // A test opens its valve no further than it needs to, unless that valve was Auto's to set.
  claim if not @is_over() and order is :start_test(well) {
    @has_auto_valves and not @desk.locked.has(well)
      or @desk.manifold.opening(well) == max((old @desk).manifold.opening(well), least_test_opening)
  }

  claim if not @is_over() and order is :apply_advice {
    every well: Well {
      if not @has_auto_valves or @desk.is_held(well) {
        @desk.manifold.opening(well) == (old @desk).advised(well)
      }
    }
  }

  claim if not @is_over() and @has_auto_valves { @desk.has_free_valves_as_advised() }
  claim if not @is_over() and @has_auto_valves and @desk.held_valves_fit() { @desk.valves_fit() }

  // A test that Auto starts is never what makes the held valves break a limit.
  claim if order is :auto_tests(_) and old @desk.manifold.test is none {
    @desk.had_room_for_new_test()
  }

  claim if not @is_over() {
    every well: Well {
      order.may_move(well)
        or @lets_auto_move(well)
        or @desk.manifold.opening(well) == order.leaves_valve_at(old @desk, well)
    }
  }

  // A valve is to go back only to where it stood before a test that the engineer ordered, and only
  // if it was locked then, and has been ever since.
  claim if not @is_over() and @desk.manifold.test is some(test) {
    @desk.goes_back_to == match order {
      :start_test(well) if not (old @desk).manifold.is_testing(well) =>
        (old @desk).would_go_back_to(well)
      :set_locked(well, false) if well == test.well => none
      else => old @desk.goes_back_to
    }
  }

  claim @has_auto_valves == old @has_auto_valves or order == :auto_valves(@has_auto_valves)
  claim @has_auto_tests == old @has_auto_tests or order == :auto_tests(@has_auto_tests)

  // Only the engineer locks or unlocks a valve. On Auto, moving one locks it.
  claim if not @is_over() {
    every well: Well {
      @desk.locked.has(well) == match order {
        :set_locked(named, is_locked) if named == well => is_locked
        :set_valve(named, _) if named == well and @has_auto_valves => true
        else => (old @desk).locked.has(well)
      }
    }
  }

  if @is_over() { return }
  match order {
    :set_valve(well, opening) => {
      @desk.set_valve(well, opening)

      // Otherwise the automatic valves would put it straight back.
      if @has_auto_valves { @desk.set_locked(well, true) }
    }
    :set_locked(well, is_locked) => @desk.set_locked(well, is_locked)
    :apply_advice => @desk.apply_advice(moves_held: true)
    :start_test(well) => if not @desk.manifold.is_testing(well) {
      // This well may have made way for the last test, so it's put right before it's held.
      @desk.stop_test()
      @follow_advice()
      @desk.start_test(well)
    }
    :stop_test => @desk.stop_test()
    :auto_valves(is_on) => @has_auto_valves = is_on
    :auto_tests(is_on) => @has_auto_tests = is_on
    :set_suspected(well, suspect, is_suspected) => @desk.set_suspected(well, suspect, is_suspected)
    :set_queued(well, is_queued) => @desk.set_queued(well, is_queued)
  }

  @follow_advice()

  // A test that began while a slider was being dragged could be spoiled by its next move.
  if order is not (:set_valve(_, _) | :apply_advice) { @start_queued_test() }
  if order is :auto_tests(_) { @keep_tank_busy() }
}

pub fn Run.pass_hour(edit self) {
  claim if old @is_over() {
    identical(self, old self)
  } else {
    @history.last() is some(last)
      and @history == old @history + [last]
      and last.is_true_to(old self)
  }

  // A test goes on until it has settled, and then what the tank read of that well is taken.
  claim if not old @is_over() {
    match old @desk.manifold.test {
      some(test) if test.due() == @hour() => @desk.has_counted(
        old @desk,
        test,
        @field.tank_reading(test.well, test.opening, old @hour()),
      )
      some(_) => @desk.has_kept_test(old @desk)
      none => @desk.tests == old @desk.tests
    }
  }

  claim every well: Well {
    (old @desk).manifold.is_testing(well) and (old @desk).manifold.test?.due() == @hour()
      or @desk.estimates[Int(well)].has_same_test((old @desk).estimates[Int(well)])
  }

  claim if not @is_over() and @has_auto_valves { @desk.has_free_valves_as_advised() }
  claim if not @is_over() and @has_auto_valves and @desk.held_valves_fit() { @desk.valves_fit() }
  claim old @is_over() or @desk.had_room_for_new_test()

  // A locked valve that was opened for its test goes back as that test counts, and not before.
  spec has_counted = not old @is_over() and (old @desk).manifold.test?.due() == (old @hour()) + 1
  claim every well: Well {
    @lets_auto_move(well)
      or @desk.manifold.opening(well)
        == if has_counted {
          (old @desk).opening_after_test(well)
        } else {
          (old @desk).manifold.opening(well)
        }
  }

  claim @desk.goes_back_to == if has_counted { none } else { old @desk.goes_back_to }

  claim @desk.locked == old @desk.locked
  claim @has_auto_valves == old @has_auto_valves and @has_auto_tests == old @has_auto_tests

  if @is_over() { return }
  hour = @hour()
  truth = @field.potentials(hour)
  measured = fluids.combined_flow(fluids.streams(truth, @desk.manifold.valves))
  prove @desk.manifold.valves.any(it => it > 0) or measured == Mix {}
  @history.push(Hour {
    truth,
    believed: @desk.potentials(),
    suspected: @desk.estimates.map(it => it.suspected),
    valves: @desk.manifold.valves,
    in_tank: @desk.manifold.test,
    limits: @desk.limits,
    measured,
    sold: plant.saleable_oil(measured, @desk.limits),
  })

  @desk.pass_hour(
    measured,
    @field.limits(hour + 1),
    it => @field.tank_reading(it.well, it.opening, hour),
  )
  if @is_over() { return }

  // A test holds its valve for hours, so the valve is put right before the test begins.
  @follow_advice()
  @start_queued_test()
  @keep_tank_busy()
}

fn Run.follow_advice(edit self) {
  if @has_auto_valves { @desk.apply_advice(moves_held: false) }
}

fn Run.start_queued_test(edit self) {
  if @desk.manifold.test is not none { return }
  well = @desk.queue.first_where(it => not @desk.has_to_wait(it)) else return
  @desk.start_test(well)
  @follow_advice()
}

fn Run.keep_tank_busy(edit self) {
  claim if old @desk.manifold.test is none { @desk.had_room_for_new_test() }

  if not @has_auto_tests or @desk.manifold.test is not none { return }
  best = @desk.prospects().first() else return
  @desk.start_test(best.well)
  @follow_advice()
}
