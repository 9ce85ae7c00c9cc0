// A run of four weeks. It feeds the desk from the field an hour at a time, and records both sides.
import json { Json }
import ./calendar { run_hours }
import ./desk { Desk, Dropped, is_in_time }
import ./estimates { Estimate, Suspect }
import ./field { Field, FieldNumber }
import ./fluids { Fluid, Mix, Opening }
import ./manifold { Test, least_test_opening }
import ./optimum { Limits }
import ./plan
import ./plant
import ./wells { Well, well_count }

// The claims of `obey` and `pass_hour` are spelled out in these, one for each subject.
part claims/readings, claims/limits, claims/valves, claims/tank, claims/queue, claims/suspicions
part claims/warnings

// Everything that the engineer can tell the console to do.
pub type Order =
  | set_valve(Well, Opening)
  | set_locked(Well, Bool)
  | apply_advice
  | start_test(Well)
  | stop_test
  | auto_valves(Bool)
  | auto_tests(Bool)
  | set_suspected(Well, Suspect, Bool)
  | set_queued(Well, Bool)
  | set_steps(Bool)

pub Order is Json

// `believed`, `suspected` and `in_tank` are as they stood when the hour began.
pub data Hour {
  truth: List<Mix>,
  believed: List<Mix>,
  suspected: List<List<Suspect>> = [],
  valves: List<Opening>,
  in_tank: Test?,
  limits: Limits,
  measured: Mix,
  sold: Size,
}

// Auto or the queue opened this well for a test, which took a fluid to this percent of its limit,
// by the estimates. `tests_ended` is how many tests had been listed by then.
pub data OverloadWarning { hour: Size, well: Well, fluid: Fluid, percent: Int, tests_ended: Size }

const warning_percent = 103

pub type Run {
  pub readonly field: Field,
  pub readonly desk: Desk,
  pub readonly history: List<Hour> = [],
  pub readonly warnings: List<OverloadWarning> = [],
  pub readonly has_auto_valves: Bool = false,
  pub readonly has_auto_tests: Bool = false,
}
  // The ledger's totals, which its shares add up to, are the sum of the recorded hours.
  claim @desk.ledger.measured.oil == @history.sum(it => it.measured.oil)
  claim @desk.ledger.measured.gas == @history.sum(it => it.measured.gas)
  claim @desk.ledger.measured.water == @history.sum(it => it.measured.water)
  claim if @history.last() is some(hour) { @desk.meters.measured == hour.measured }
  // A well that was shut is credited with nothing.
  claim if @history.last() is some(hour) {
    every i, opening in hour.valves { opening > 0 or @desk.meters.shares.get(i) == Mix {} }
  }
  // Tests are judged by the openings that the wells really flowed through.
  claim @desk.manifold.past.size == @history.size <= run_hours
  claim every i, hour in @history { @desk.manifold.past[i] == hour.valves }
  // The advice goes by the limits of the hour that's about to pass.
  claim @desk.limits == @field.limits(@history.size)
  claim every it in @warnings { it.hour <= @history.size }
  claim every pub method { identical(@field, old @field) }
  claim every pub method except [pass_hour] {
    @history == old @history and @desk.knows_the_same_as(old @desk)
  }

// The last shift set the valves by their old tests alone, without looking at the meters.
pub fn Run.new(number: FieldNumber) -> Run {
  claim not result.desk.advises_in_steps

  site = Field(number)
  handed_over = List.filled_by(well_count, i => {
    age = site.handover_ages[i]
    Estimate.handed_over(site.potentials(-age)[i], age)
  })

  unheld = List<Opening?>.filled(well_count, none)
  valves = plan.recommend(handed_over.map(it => it.tested), site.limits(0), unheld).valves()
  measured = fluids.combined_flow(fluids.streams(site.potentials(-1), valves))
  Run { desk: Desk(handed_over, valves, site.limits(0), measured), field: site }
}

pub fn Run.hour(self) -> Size { @history.size }

pub fn Run.is_over(self) -> Bool {
  // Most claims below say nothing of a run that's over, so it mustn't end early.
  claim result == (@history.size == run_hours)

  @hour() >= run_hours
}

pub fn Run.sold(self) -> Int { @history.sum(it => it.sold) }

pub fn Run.obey(edit self, order: Order) {
  spec before = old self
  claim if before.is_over() { identical(self, before) }

  // The limits.
  claim @is_over() or @has_followed_advice()
  claim @had_room_for_tests_after_order(order, before)

  // The valves.
  claim @is_over() or @has_moved_valves_as_told(order, before)
  claim @is_over() or @has_kept_other_valves_after_order(order, before)
  claim @is_over() or @knows_where_valve_goes_back_after_order(order, before)
  claim @is_over() or @has_locked_as_told(order, before)

  // The tank.
  claim @is_over() or order.has_done_to_tank(before.desk, @desk)
  claim if order is :apply_advice { @has_spared_test(before) }

  // The queue.
  claim @has_kept_queue_after_order(order, before)
  claim @is_over() or @has_served_queue_after_order(order, before)

  // Suspicions and overload warnings.
  claim @is_over() or @has_suspected_as_told(order, before)
  claim @has_warned_after_order(order, before)

  // Only the engineer moves a switch.
  claim @has_auto_valves == before.has_auto_valves or order == :auto_valves(@has_auto_valves)
  claim @has_auto_tests == before.has_auto_tests or order == :auto_tests(@has_auto_tests)
  claim @desk.advises_in_steps
    == if not @is_over() and order is :set_steps(is_on) {
      is_on
    } else {
      before.desk.advises_in_steps
    }

  if @is_over() { return }
  match order {
    :set_valve(well, opening) => {
      @desk.set_valve(well, opening)

      // Otherwise the automatic valves would put it straight back.
      if @has_auto_valves { @desk.set_locked(well, true) }
    }
    :set_locked(well, is_locked) => @desk.set_locked(well, is_locked)
    :apply_advice => @desk.apply_advice(moves_held: true)
    :start_test(well) => if not @desk.manifold.is_testing(well) {
      // This well may have made way for the last test, so it's put right before it's held.
      @desk.stop_test()
      @follow_advice()
      @desk.start_test(well)
    }
    :stop_test => @desk.stop_test()
    :auto_valves(is_on) => @has_auto_valves = is_on
    :auto_tests(is_on) => @has_auto_tests = is_on
    :set_suspected(well, suspect, is_suspected) => @desk.set_suspected(well, suspect, is_suspected)
    :set_queued(well, is_queued) => @desk.set_queued(well, is_queued)
    :set_steps(is_on) => @desk.set_steps(is_on)
  }

  @follow_advice()
  prove @desk.queue == order.leaves_queue(before.desk)

  // A test that began while a slider was being dragged could be spoiled by its next move.
  if order is :set_valve(_, _) | :apply_advice { return }

  // A queued well wasn't in the tank, so if it's locked, this order hasn't moved it.
  prove every well in @desk.queue {
    not @desk.locked.has(well) or @desk.manifold.opening(well) == before.desk.manifold.opening(well)
  }

  @keep_tank_busy(may_pick: order is :auto_tests(true))
}

pub fn Run.pass_hour(edit self) {
  spec before = old self
  claim if before.is_over() { identical(self, before) }

  // The readings.
  claim before.is_over() or @has_recorded_hour(before)

  // The limits.
  claim @is_over() or @has_followed_advice()
  claim @had_room_for_tests_after_hour(before)

  // The valves.
  claim @has_kept_valves_after_hour(before)
  claim @knows_where_valve_goes_back_after_hour(before)
  claim @desk.locked == before.desk.locked

  // The tank.
  claim before.is_over() or @has_let_test_settle(before)
  claim @has_kept_other_last_tests(before)

  // The queue.
  claim @has_kept_queue_after_hour(before)
  claim @has_lost_no_queued_well(before)
  claim @has_served_queue_after_hour(before)

  // Suspicions and overload warnings.
  claim @has_kept_suspicions_after_hour(before)
  claim @has_warned_since(before)

  // Only the engineer moves a switch.
  claim @has_auto_valves == before.has_auto_valves and @has_auto_tests == before.has_auto_tests
  claim @desk.advises_in_steps == before.desk.advises_in_steps

  if @is_over() { return }
  hour = @hour()
  truth = @field.potentials(hour)
  measured = fluids.combined_flow(fluids.streams(truth, @desk.manifold.valves))
  prove @desk.manifold.valves.any(it => it > 0) or measured == Mix {}
  @history.push(Hour {
    truth,
    believed: @desk.potentials(),
    suspected: @desk.estimates.map(it => it.suspected),
    valves: @desk.manifold.valves,
    in_tank: @desk.manifold.test,
    limits: @desk.limits,
    measured,
    sold: plant.saleable_oil(measured, @desk.limits),
  })

  @desk.pass_hour(
    measured,
    @field.limits(hour + 1),
    it => @field.tank_reading(it.well, it.opening, hour),
  )
  prove @desk.queue == before.desk.queue.filter(it => is_in_time(it, @hour()))
  if @is_over() { return }

  // A test holds its valve for hours, so the valve is put right before the test begins.
  @follow_advice()
  @keep_tank_busy(may_pick: @has_auto_tests)
}

// Between the two, nothing has happened but that valves have moved, or a test has begun, with any
// warning of it.
spec fn Run.has_same_record(self, before: Run) -> Bool {
  identical(self, Run { ..before, desk: @desk, warnings: @warnings })
    and @desk.knows_the_same_as(before.desk)
    and @desk.estimates == before.desk.estimates
    and @desk.tests == before.desk.tests
    and @desk.locked == before.desk.locked
    and @desk.dropped == before.desk.dropped
    and @desk.advises_in_steps == before.desk.advises_in_steps
}

fn Run.follow_advice(edit self) {
  spec before = old @desk
  claim @has_same_record(old self) and @has_followed_advice() and @warnings == old @warnings
  claim @desk.manifold.test == before.manifold.test and @desk.goes_back_to == before.goes_back_to
  claim @desk.queue == before.queue and @desk.held_valves_fit() == before.held_valves_fit()
  claim every well: Well {
    @has_auto_valves and not before.is_held(well)
      or @desk.manifold.opening(well) == before.manifold.opening(well)
  }

  if @has_auto_valves { @desk.apply_advice(moves_held: false) }
}

// This well has gone into the empty tank, and Auto has worked around it.
spec fn Run.has_sent(self, before: Run, well: Well) -> Bool {
  opening = max(before.desk.manifold.opening(well), least_test_opening)
  @desk.manifold.test == Test { well, started: @desk.hour(), opening }
    and @desk.goes_back_to == before.desk.would_go_back_to(well)
    and @had_room_for_test(before)
    and is_in_time(well, @hour())
    and every it: Well {
      it == well
        or @has_auto_valves and not @desk.locked.has(it)
        or @desk.manifold.opening(it) == before.desk.manifold.opening(it)
    }
}

// An empty tank takes the first queued well that can go, or else Auto's pick, if `may_pick`.
fn Run.keep_tank_busy(edit self, may_pick: Bool) {
  spec before = old @desk
  proved require @has_followed_advice()
  claim @has_same_record(old self) and @has_followed_advice() and @desk.keeps_nobody_waiting()
  claim @desk.queue == before.queue.filter(it => not @desk.manifold.is_testing(it))
  claim @has_warned_since(old self)
  claim if before.manifold.test is none and @desk.manifold.test is some(test) {
    @has_sent(old self, test.well) and match before.next_in_queue() {
      some(next) => test.well == next and before.queue.has(next)
      none => may_pick and not before.queue.has(test.well) and @desk.goes_back_to is none
    }
  } else {
    identical(self, old self)
  }

  if @desk.manifold.test is not none { return }
  var next = @desk.next_in_queue()
  if next is none and may_pick { next = @desk.prospects().first()?.well }
  well = next else return
  opens_valve = @desk.manifold.opening(well) < least_test_opening
  @desk.start_test(well)
  @follow_advice()
  if opens_valve and not @has_auto_valves { @warnings.append(warnings_of(@desk, well)) }
}

// A warning for each fluid that the valves, as they're set, take too far over its limit.
fn warnings_of(desk: Desk, well: Well) -> List<OverloadWarning> {
  spec as_set = fluids.combined_flow(fluids.streams(desk.potentials(), desk.manifold.valves))

  // "As set" rounds up, so it shows 103% or more for anything over 102%.
  claim every fluid: Fluid {
    is_over =
      desk.limits.for_fluid(fluid) is some(limit) and as_set.amount(fluid) * 100 > limit * 102
    result.count(it => it.fluid == fluid) == if is_over { 1 } else { 0 }
  }

  claim every it in result {
    it.hour == desk.hour()
      and it.well == well
      and desk.limits.for_fluid(it.fluid) is some(limit)
      and (it.percent - 1) * limit < as_set.amount(it.fluid) * 100 <= it.percent * limit
  }

  (flow, hour, tests_ended) = (desk.forecast(), desk.hour(), desk.tests.size)
  gas = fluids.percent_of_limit(flow.gas, desk.limits.gas)
  water = fluids.percent_of_limit(flow.water, desk.limits.water)
  prove (gas >= 103) == (flow.gas * 100 > desk.limits.gas * 102)
  prove (water >= 103) == (flow.water * 100 > desk.limits.water * 102)
  [
    OverloadWarning { hour, well, fluid: :gas, percent: gas, tests_ended },
    OverloadWarning { hour, well, fluid: :water, percent: water, tests_ended },
  ].filter(it => it.percent >= warning_percent)
}
