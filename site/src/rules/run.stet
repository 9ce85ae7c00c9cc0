// A run of four weeks. It feeds the desk from the field an hour at a time, and records both sides.
import json { Json }
import ./calendar { run_hours }
import ./desk { Desk, Dropped, is_in_time }
import ./estimates { Estimate, Suspect }
import ./field { Field, FieldNumber }
import ./fluids { Fluid, Mix, Opening }
import ./manifold { Test, least_test_opening }
import ./optimum { Limits }
import ./plan
import ./plant
import ./wells { Well, well_count }

// Everything that the engineer can tell the console to do.
pub type Order =
  | set_valve(Well, Opening)
  | set_locked(Well, Bool)
  | apply_advice
  | start_test(Well)
  | stop_test
  | auto_valves(Bool)
  | auto_tests(Bool)
  | set_suspected(Well, Suspect, Bool)
  | set_queued(Well, Bool)
  | set_steps(Bool)

pub Order is Json

// `believed`, `suspected` and `in_tank` are as they stood when the hour began.
pub data Hour {
  truth: List<Mix>,
  believed: List<Mix>,
  suspected: List<List<Suspect>> = [],
  valves: List<Opening>,
  in_tank: Test?,
  limits: Limits,
  measured: Mix,
  sold: Size,
}

// Auto or the queue opened this well for a test, which took a fluid to this percent of its limit,
// by the estimates. `tests_ended` is how many tests had been listed by then.
pub data OverloadWarning { hour: Size, well: Well, fluid: Fluid, percent: Int, tests_ended: Size }

const warning_percent = 103

pub type Run {
  pub readonly field: Field,
  pub readonly desk: Desk,
  pub readonly history: List<Hour> = [],
  pub readonly warnings: List<OverloadWarning> = [],
  pub readonly has_auto_valves: Bool = false,
  pub readonly has_auto_tests: Bool = false,
}
  // The ledger's totals, which its shares add up to, are the sum of the recorded hours.
  claim @desk.ledger.measured.oil == @history.sum(it => it.measured.oil)
  claim @desk.ledger.measured.gas == @history.sum(it => it.measured.gas)
  claim @desk.ledger.measured.water == @history.sum(it => it.measured.water)
  claim if @history.last() is some(hour) { @desk.meters.measured == hour.measured }
  // A well that was shut is credited with nothing.
  claim if @history.last() is some(hour) {
    every i, opening in hour.valves { opening > 0 or @desk.meters.shares.get(i) == Mix {} }
  }
  // Tests are judged by the openings that the wells really flowed through.
  claim @desk.manifold.past.size == @history.size <= run_hours
  claim every i, hour in @history { @desk.manifold.past[i] == hour.valves }
  // The advice goes by the limits of the hour that's about to pass.
  claim @desk.limits == @field.limits(@history.size)
  claim every it in @warnings { it.hour <= @history.size }
  claim every pub method { identical(@field, old @field) }
  claim every pub method except [pass_hour] {
    @history == old @history and @desk.knows_the_same_as(old @desk)
  }

// Whether this is a true record of that hour, in the field and at the desk.
spec fn Hour.is_true_to(self, before: Run) -> Bool {
  @truth == before.field.potentials(before.hour())
    and @limits == before.field.limits(before.hour())
    and @believed == before.desk.potentials()
    and @suspected == before.desk.estimates.map(it => it.suspected)
    and @valves == before.desk.manifold.valves
    and @in_tank == before.desk.manifold.test
    and @measured == fluids.combined_flow(fluids.streams(@truth, @valves))
    and @sold == plant.saleable_oil(@measured, @limits)
}

// The last shift set the valves by their old tests alone, without looking at the meters.
pub fn Run.new(number: FieldNumber) -> Run {
  claim not result.desk.advises_in_steps

  site = Field(number)
  handed_over = List.filled_by(well_count, i => {
    age = site.handover_ages[i]
    Estimate.handed_over(site.potentials(-age)[i], age)
  })

  unheld = List<Opening?>.filled(well_count, none)
  valves = plan.recommend(handed_over.map(it => it.tested), site.limits(0), unheld).valves()
  measured = fluids.combined_flow(fluids.streams(site.potentials(-1), valves))
  Run { desk: Desk(handed_over, valves, site.limits(0), measured), field: site }
}

pub fn Run.hour(self) -> Size { @history.size }

pub fn Run.is_over(self) -> Bool {
  // Most claims below say nothing of a run that's over, so it mustn't end early.
  claim result == (@history.size == run_hours)

  @hour() >= run_hours
}

pub fn Run.sold(self) -> Int { @history.sum(it => it.sold) }

spec fn Order.moves_tested_valve(self, desk: Desk) -> Bool {
  test = desk.manifold.test else return false
  match self {
    :set_valve(well, opening) => well == test.well and opening != test.opening
    :apply_advice => desk.advised(test.well) != test.opening
    else => false
  }
}

// The queue as an order leaves it, before any well goes from there into the tank.
spec fn Order.leaves_queue(self, before: Desk) -> [Well] {
  match self {
    :set_queued(well, true) if before.can_queue(well) => before.queue + [well]
    :set_queued(well, false) | :start_test(well) => before.queue.filter(it => it != well)
    else => before.queue
  }
}

// What an order does to the tank and the list of tests. Neither Auto nor the queue can end a test.
spec fn Order.has_done_to_tank(self, before: Desk, after: Desk) -> Bool {
  if @moves_tested_valve(before) {
    return after.manifold.test is none and after.has_listed_test(before, :spoiled)
  }

  is_empty_but_for_queue = after.manifold.test is none
    or after.taken_from(@leaves_queue(before)) is not none
      and after.manifold.test?.started == after.hour()
  match self {
    :set_valve(_, _) | :apply_advice => after.has_kept_test(before)
    :stop_test => is_empty_but_for_queue and after.has_listed_test(before, :stopped)
    :start_test(well) if not before.manifold.is_testing(well) => after.manifold.is_testing(well)
      and after.manifold.test?.started == after.hour()
      and after.has_listed_test(before, :stopped)
    :auto_tests(true) if before.manifold.test is none => after.tests == before.tests
    _ if before.manifold.test is none => is_empty_but_for_queue and after.tests == before.tests
    else => after.has_kept_test(before)
  }
}

spec fn Order.may_move(self, well: Well) -> Bool {
  match self {
    :set_valve(named, _) | :start_test(named) => named == well
    :apply_advice => true
    else => false
  }
}

// Where an order that isn't about this valve leaves it. It goes back if its test has been stopped.
spec fn Order.leaves_valve_at(self, before: Desk, well: Well) -> Opening {
  match self {
    :stop_test => before.opening_after_test(well)
    :start_test(named) if not before.manifold.is_testing(named) => before.opening_after_test(well)
    else => before.manifold.opening(well)
  }
}

// The test that's now in the tank, if any, isn't what makes the held valves break a limit. Either
// they're within the limits, or its valve was locked where it stands.
spec fn Run.had_room_for_test(self, before: Run) -> Bool {
  test = @desk.manifold.test else return true
  @desk.held_valves_fit()
    or @desk.locked.has(test.well) and test.opening == before.desk.manifold.opening(test.well)
}

// Auto never moves a locked valve. With just the tests on Auto, it only opens the one that it
// tests.
spec fn Run.lets_auto_move(self, well: Well) -> Bool {
  not @desk.locked.has(well)
    and (@has_auto_valves or @has_auto_tests and @desk.manifold.is_testing(well))
}

// Warnings have been added just if a test has opened its valve since, with the valves off Auto.
spec fn Run.has_warned_since(self, before: Run) -> Bool {
  if not @has_auto_valves
      and @desk.manifold.test is some(test)
      and before.desk.manifold.opening(test.well) < test.opening {
    @warnings == before.warnings + warnings_of(@desk, test.well)
  } else {
    @warnings == before.warnings
  }
}

pub fn Run.obey(edit self, order: Order) {
  claim if old @is_over() {
    identical(self, old self)
  } else {
    order.has_done_to_tank(old @desk, @desk)
  }

  // The advice never costs a test whose valve fits by itself.
  claim if order is :apply_advice and (old @desk).tested_valve_fits() {
    @desk.has_kept_test(old @desk)
  }

  // A valve goes where it's told. On Auto, one that isn't held then follows the newest advice.
  claim if not @is_over() and order is :set_valve(well, opening) {
    @desk.manifold.opening(well) == opening
  }

  // A test opens its valve no further than it needs to, unless that valve was Auto's to set.
  claim if not @is_over() and order is :start_test(well) {
    @has_auto_valves and not @desk.locked.has(well)
      or @desk.manifold.opening(well) == max((old @desk).manifold.opening(well), least_test_opening)
  }

  claim if not @is_over() and order is :apply_advice {
    every well: Well {
      if not @has_auto_valves or @desk.is_held(well) {
        @desk.manifold.opening(well) == (old @desk).advised(well)
      }
    }
  }

  claim if not @is_over() and @has_auto_valves { @desk.has_free_valves_as_advised() }
  claim if not @is_over() and @has_auto_valves and @desk.held_valves_fit() { @desk.valves_fit() }

  // A test that Auto starts is never what makes the held valves break a limit.
  claim if order is :auto_tests(_) and old @desk.manifold.test is none {
    @had_room_for_test(old self)
  }

  // The engineer is warned of any test but one that they start directly.
  claim if order is :start_test(_) {
    @warnings == old @warnings
  } else {
    @has_warned_since(old self)
  }

  // A well leaves the queue only when the engineer says so, or for the tank. The rest keep their
  // order.
  spec queued = order.leaves_queue(old @desk)
  claim @is_over() or @desk.queue == queued.filter(it => not @desk.manifold.is_testing(it))
  claim @desk.dropped == old @desk.dropped
  claim @is_over() or order is :set_valve(_, _) | :apply_advice or @desk.keeps_nobody_waiting()

  // A queued test is never what makes the held valves break a limit, and never starts too late.
  claim if not @is_over() and @desk.taken_from(queued) is some(well) {
    @had_room_for_test(old self) and is_in_time(well, @hour())
  }

  claim if not @is_over() {
    every well: Well {
      order.may_move(well)
        or @lets_auto_move(well)
        or @desk.manifold.opening(well) == max(
          order.leaves_valve_at(old @desk, well),
          if @desk.taken_from(queued) == well { least_test_opening } else { 0 },
        )
    }
  }

  // A valve is to go back only to where it stood before a test that the engineer ordered or
  // queued, and only if it was locked then, and has been ever since.
  claim if not @is_over() and @desk.manifold.test is some(test) {
    @desk.goes_back_to == match order {
      _ if @desk.taken_from(queued) is some(well) => {
        earlier = (old @desk).manifold.opening(well)
        if @desk.locked.has(well) and earlier < least_test_opening { some(earlier) } else { none }
      }
      :start_test(well) if not (old @desk).manifold.is_testing(well) =>
        (old @desk).would_go_back_to(well)
      :set_locked(well, false) if well == test.well => none
      else => old @desk.goes_back_to
    }
  }

  claim @has_auto_valves == old @has_auto_valves or order == :auto_valves(@has_auto_valves)
  claim @has_auto_tests == old @has_auto_tests or order == :auto_tests(@has_auto_tests)
  claim @desk.advises_in_steps
    == if not @is_over() and order is :set_steps(is_on) {
      is_on
    } else {
      old @desk.advises_in_steps
    }

  // Only the engineer locks or unlocks a valve. On Auto, moving one locks it.
  claim if not @is_over() {
    every well: Well {
      @desk.locked.has(well) == match order {
        :set_locked(named, is_locked) if named == well => is_locked
        :set_valve(named, _) if named == well and @has_auto_valves => true
        else => (old @desk).locked.has(well)
      }
    }
  }

  // Only the engineer suspects a well, or withdraws that.
  claim if not @is_over() {
    every well: Well {
      every suspect: Suspect {
        @desk.suspects(well, suspect) == match order {
          :set_suspected(named, it, is_suspected) if named == well and it == suspect => is_suspected
          else => (old @desk).suspects(well, suspect)
        }
      }
    }
  }

  if @is_over() { return }
  match order {
    :set_valve(well, opening) => {
      @desk.set_valve(well, opening)

      // Otherwise the automatic valves would put it straight back.
      if @has_auto_valves { @desk.set_locked(well, true) }
    }
    :set_locked(well, is_locked) => @desk.set_locked(well, is_locked)
    :apply_advice => @desk.apply_advice(moves_held: true)
    :start_test(well) => if not @desk.manifold.is_testing(well) {
      // This well may have made way for the last test, so it's put right before it's held.
      @desk.stop_test()
      @follow_advice()
      @desk.start_test(well)
    }
    :stop_test => @desk.stop_test()
    :auto_valves(is_on) => @has_auto_valves = is_on
    :auto_tests(is_on) => @has_auto_tests = is_on
    :set_suspected(well, suspect, is_suspected) => @desk.set_suspected(well, suspect, is_suspected)
    :set_queued(well, is_queued) => @desk.set_queued(well, is_queued)
    :set_steps(is_on) => @desk.set_steps(is_on)
  }

  @follow_advice()

  // A test that began while a slider was being dragged could be spoiled by its next move.
  if order is :set_valve(_, _) | :apply_advice { return }

  // A queued well wasn't in the tank, so if it's locked, this order hasn't moved it.
  prove every well in @desk.queue {
    not @desk.locked.has(well) or @desk.manifold.opening(well) == (old @desk).manifold.opening(well)
  }

  @keep_tank_busy(may_pick: order is :auto_tests(true))
}

pub fn Run.pass_hour(edit self) {
  claim if old @is_over() {
    identical(self, old self)
  } else {
    @history.last() is some(last)
      and @history == old @history + [last]
      and last.is_true_to(old self)
  }

  // A test goes on until it has settled, and then what the tank read of that well is taken.
  claim if not old @is_over() {
    match old @desk.manifold.test {
      some(test) if test.due() == @hour() => @desk.has_taken_result(
        old @desk,
        test,
        @field.tank_reading(test.well, test.opening, old @hour()),
      )
      some(_) => @desk.has_kept_test(old @desk)
      none => @desk.tests == old @desk.tests
    }
  }

  claim every well: Well {
    well == (old @desk).well_due_at(@hour())
      or @desk.estimates[Int(well)].has_same_test((old @desk).estimates[Int(well)])
  }

  claim if not @is_over() and @has_auto_valves { @desk.has_free_valves_as_advised() }
  claim if not @is_over() and @has_auto_valves and @desk.held_valves_fit() { @desk.valves_fit() }
  claim if not old @is_over() and @desk.manifold.test?.started == @hour() {
    @had_room_for_test(old self)
  }

  claim @has_warned_since(old self)

  // A locked valve that was opened for its test goes back as that test counts, and not before.
  spec queued = old @desk.queue
  claim every well: Well {
    @lets_auto_move(well)
      or @desk.manifold.opening(well)
        == if @desk.taken_from(queued) == well {
          max((old @desk).manifold.opening(well), least_test_opening)
        } else if well == (old @desk).well_due_at(@hour()) {
          (old @desk).opening_after_test(well)
        } else {
          (old @desk).manifold.opening(well)
        }
  }

  claim @desk.goes_back_to
    == if @desk.taken_from(queued) is some(well) {
      (old @desk).would_go_back_to(well)
    } else if (old @desk).well_due_at(@hour()) is not none {
      none
    } else {
      old @desk.goes_back_to
    }

  // A well leaves the queue only for the tank, or because it's too late, and then that's recorded.
  claim @desk.queue
    == queued.filter(it => is_in_time(it, @hour())).filter(it => not @desk.manifold.is_testing(it))
  claim @desk.has_listed_late_tests(old @desk)
  claim every well in queued {
    @desk.queue.has(well)
      or @desk.manifold.is_testing(well)
      or @desk.dropped.has(Dropped { well, hour: @hour() })
  }

  // The tank isn't left empty while a queued well could go, and none goes without room or time.
  claim @desk.keeps_nobody_waiting()
  claim if @desk.taken_from(queued) is some(well) {
    @had_room_for_test(old self) and is_in_time(well, @hour())
  }

  // A suspicion ends as its well's test counts. The console never starts one, whatever the deck
  // says.
  claim every well: Well {
    if well == (old @desk).well_due_at(@hour()) {
      @desk.estimates[Int(well)].suspected.is_empty()
    } else {
      @desk.estimates[Int(well)].suspected == (old @desk).estimates[Int(well)].suspected
    }
  }

  claim @desk.locked == old @desk.locked and @desk.advises_in_steps == old @desk.advises_in_steps
  claim @has_auto_valves == old @has_auto_valves and @has_auto_tests == old @has_auto_tests

  if @is_over() { return }
  hour = @hour()
  truth = @field.potentials(hour)
  measured = fluids.combined_flow(fluids.streams(truth, @desk.manifold.valves))
  prove @desk.manifold.valves.any(it => it > 0) or measured == Mix {}
  @history.push(Hour {
    truth,
    believed: @desk.potentials(),
    suspected: @desk.estimates.map(it => it.suspected),
    valves: @desk.manifold.valves,
    in_tank: @desk.manifold.test,
    limits: @desk.limits,
    measured,
    sold: plant.saleable_oil(measured, @desk.limits),
  })

  @desk.pass_hour(
    measured,
    @field.limits(hour + 1),
    it => @field.tank_reading(it.well, it.opening, hour),
  )
  prove @desk.queue == queued.filter(it => is_in_time(it, @hour()))
  if @is_over() { return }

  // A test holds its valve for hours, so the valve is put right before the test begins.
  @follow_advice()
  @keep_tank_busy(may_pick: @has_auto_tests)
}

// Between the two, nothing has happened but that valves have moved, or a test has begun, with any
// warning of it.
spec fn Run.has_same_record(self, before: Run) -> Bool {
  identical(self, Run { ..before, desk: @desk, warnings: @warnings })
    and @desk.knows_the_same_as(before.desk)
    and @desk.estimates == before.desk.estimates
    and @desk.tests == before.desk.tests
    and @desk.locked == before.desk.locked
    and @desk.dropped == before.desk.dropped
    and @desk.advises_in_steps == before.desk.advises_in_steps
}

spec fn Run.has_followed_advice(self) -> Bool {
  not @has_auto_valves
    or @desk.has_free_valves_as_advised() and (@desk.valves_fit() or not @desk.held_valves_fit())
}

fn Run.follow_advice(edit self) {
  spec before = old @desk
  claim @has_same_record(old self) and @has_followed_advice() and @warnings == old @warnings
  claim @desk.manifold.test == before.manifold.test and @desk.goes_back_to == before.goes_back_to
  claim @desk.queue == before.queue and @desk.held_valves_fit() == before.held_valves_fit()
  claim every well: Well {
    @has_auto_valves and not before.is_held(well)
      or @desk.manifold.opening(well) == before.manifold.opening(well)
  }

  if @has_auto_valves { @desk.apply_advice(moves_held: false) }
}

// This well has gone into the empty tank, and Auto has worked around it.
spec fn Run.has_sent(self, before: Run, well: Well) -> Bool {
  opening = max(before.desk.manifold.opening(well), least_test_opening)
  @desk.manifold.test == Test { well, started: @desk.hour(), opening }
    and @desk.goes_back_to == before.desk.would_go_back_to(well)
    and @had_room_for_test(before)
    and is_in_time(well, @hour())
    and every it: Well {
      it == well
        or @has_auto_valves and not @desk.locked.has(it)
        or @desk.manifold.opening(it) == before.desk.manifold.opening(it)
    }
}

// An empty tank takes the first queued well that can go, or else Auto's pick, if `may_pick`.
fn Run.keep_tank_busy(edit self, may_pick: Bool) {
  spec before = old @desk
  proved require @has_followed_advice()
  claim @has_same_record(old self) and @has_followed_advice() and @desk.keeps_nobody_waiting()
  claim @desk.queue == before.queue.filter(it => not @desk.manifold.is_testing(it))
  claim @has_warned_since(old self)
  claim if before.manifold.test is none and @desk.manifold.test is some(test) {
    @has_sent(old self, test.well) and match before.next_in_queue() {
      some(next) => test.well == next and before.queue.has(next)
      none => may_pick and not before.queue.has(test.well) and @desk.goes_back_to is none
    }
  } else {
    identical(self, old self)
  }

  if @desk.manifold.test is not none { return }
  var next = @desk.next_in_queue()
  if next is none and may_pick { next = @desk.prospects().first()?.well }
  well = next else return
  opens_valve = @desk.manifold.opening(well) < least_test_opening
  @desk.start_test(well)
  @follow_advice()
  if opens_valve and not @has_auto_valves { @warnings.append(warnings_of(@desk, well)) }
}

// A warning for each fluid that the valves, as they're set, take too far over its limit.
fn warnings_of(desk: Desk, well: Well) -> List<OverloadWarning> {
  spec as_set = fluids.combined_flow(fluids.streams(desk.potentials(), desk.manifold.valves))

  // "As set" rounds up, so it shows 103% or more for anything over 102%.
  claim every fluid: Fluid {
    is_over =
      desk.limits.for_fluid(fluid) is some(limit) and as_set.amount(fluid) * 100 > limit * 102
    result.count(it => it.fluid == fluid) == if is_over { 1 } else { 0 }
  }

  claim every it in result {
    it.hour == desk.hour()
      and it.well == well
      and desk.limits.for_fluid(it.fluid) is some(limit)
      and (it.percent - 1) * limit < as_set.amount(it.fluid) * 100 <= it.percent * limit
  }

  (flow, hour, tests_ended) = (desk.forecast(), desk.hour(), desk.tests.size)
  gas = fluids.percent_of_limit(flow.gas, desk.limits.gas)
  water = fluids.percent_of_limit(flow.water, desk.limits.water)
  prove (gas >= 103) == (flow.gas * 100 > desk.limits.gas * 102)
  prove (water >= 103) == (flow.water * 100 > desk.limits.water * 102)
  [
    OverloadWarning { hour, well, fluid: :gas, percent: gas, tests_ended },
    OverloadWarning { hour, well, fluid: :water, percent: water, tests_ended },
  ].filter(it => it.percent >= warning_percent)
}
