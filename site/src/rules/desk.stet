// The console itself: all that the engineer can know and do. This file is given readings, and never
// the field, so its advice can't peek at the truth.
import ./allocation { Allocation }
import ./calendar { run_hours }
import ./estimates { Estimate, Suspect }
import ./fluids { Mix, Opening }
import ./manifold { Manifold, Test, least_test_opening }
import ./next_test { Prospect }
import ./optimum { Limits }
import ./plan { Plan }
import ./wells { Well, well_count }

part test_start

// `expected` is what the console believed just before the result came.
pub type Outcome = counted(found: Mix, expected: Mix) | spoiled | stopped

pub data TestRecord { test: Test, ended: Size, outcome: Outcome }

// A queued test that ran out of time before its turn came.
pub data Dropped { well: Well, hour: Size }

pub spec fn TestRecord.is_source_of(self, well: Well, estimate: Estimate) -> Bool {
  @test.well == well
    and @ended == estimate.tested_at
    and @outcome is :counted(found, _)
    and found == estimate.tested
}

// `meters` is the latest hour's reading, and `ledger` is the sum of all the run's readings. If the
// running test opened a locked valve, `goes_back_to` is where that valve stood before. `queue` has
// the wells that the engineer wants tested next, in order.
pub type Desk {
  pub readonly manifold: Manifold,
  pub readonly estimates: List<Estimate>,
  pub readonly limits: Limits,
  pub readonly locked: List<Well>,
  pub readonly meters: Allocation,
  pub readonly ledger: Allocation,
  pub readonly tests: List<TestRecord>,
  pub readonly goes_back_to: Opening?,
  pub readonly queue: List<Well>,
  pub readonly dropped: List<Dropped>,
  pub readonly advises_in_steps: Bool,
}
  claim @estimates.size == well_count
  claim @meters.shares.size == well_count and @ledger.shares.size == well_count
  // Every test that's listed as counted had its valve still for the whole settling time.
  claim every record in @tests {
    if record.outcome is :counted(_, _) {
      manifold.was_settled(@manifold.past, record.test.well, record.test.opening, record.ended)
    }
  }
  // A well's last test is one of those, unless it's from before the run.
  claim every well: Well {
    @estimates[Int(well)].tested_at <= 0
      or any record in @tests { record.is_source_of(well, @estimates[Int(well)]) }
  }
  // Only a locked valve that's in the tank is waiting to go back, and that can only close it.
  claim if @goes_back_to is some(earlier) {
    @manifold.test is some(test)
      and @locked.has(test.well)
      and earlier < least_test_opening <= test.opening
  }
  // A well is never queued twice, while it's in the tank, or once its test would be too late.
  claim every well: Well { @queue.count(it => it == well) <= 1 }
  claim if @manifold.test is some(test) { not @queue.has(test.well) }
  claim every well in @queue { is_in_time(well, @manifold.past.size) }
  claim every it in @dropped { it.hour <= @manifold.past.size }
  claim every pub method except [pass_hour, set_queued, start_test] { @queue == old @queue }
  claim every pub method except [pass_hour] { @dropped == old @dropped }
  claim every pub method except [set_steps] { @advises_in_steps == old @advises_in_steps }
  // What the console knows changes only as an hour passes.
  claim every pub method except [pass_hour] { @knows_the_same_as(old self) }
  claim every pub method except [pass_hour, set_suspected] { @estimates == old @estimates }

// This leaves out what's suspected, which is the engineer's to say at any time.
pub spec fn Desk.knows_the_same_as(self, before: Desk) -> Bool {
  @estimates.size == before.estimates.size
    and every i, it in @estimates {
      it.has_same_test(before.estimates[i]) and it.potential == before.estimates[i].potential
    }
    and @limits == before.limits
    and @meters == before.meters
    and @ledger == before.ledger
    and @manifold.past == before.manifold.past
}

pub spec fn Desk.has_set_only(self, before: Desk, well: Well, opening: Opening) -> Bool {
  every it: Well {
    @manifold.opening(it) == if it == well { opening } else { before.manifold.opening(it) }
  }
}

// The tank and the list of tests are as they were.
pub spec fn Desk.has_kept_test(self, before: Desk) -> Bool {
  @manifold.test == before.manifold.test and @tests == before.tests
}

// The test that was in the tank, if any, has just been listed with this outcome.
pub spec fn Desk.has_listed_test(self, before: Desk, outcome: Outcome) -> Bool {
  match before.manifold.test {
    some(test) => @tests == before.tests + [TestRecord { test, ended: @hour(), outcome }]
    none => @tests == before.tests
  }
}

// If the tested valve has moved, its test is over and listed as spoiled. If not, the test goes on.
pub spec fn Desk.spoils_test_if_moved(self, before: Desk) -> Bool {
  if before.manifold.test is some(test) and @manifold.opening(test.well) != test.opening {
    @manifold.test is none and @has_listed_test(before, :spoiled)
  } else {
    @has_kept_test(before)
  }
}

// The well in the tank, if it's one of these.
pub spec fn Desk.taken_from(self, queued: [Well]) -> Well? {
  test = @manifold.test else return none
  if queued.has(test.well) { test.well } else { none }
}

// The well whose test counts as the clock reaches this hour, if any.
pub spec fn Desk.well_due_at(self, hour: Int) -> Well? {
  test = @manifold.test else return none
  if test.due() == hour { test.well } else { none }
}

// The tank's reading has just become its well's last test, and been listed as counted.
pub spec fn Desk.has_taken_result(self, before: Desk, test: Test, in_tank: Mix) -> Bool {
  estimate = @estimates[Int(test.well)]
  estimate.tested_at == @hour()
    and estimates.is_scaled_up(estimate.tested, in_tank, test.opening)
    and @has_listed_test(
      before,
      :counted(estimate.tested, before.estimates[Int(test.well)].potential),
    )
}

// Just the queued tests that are now too late have been added to the list of dropped ones.
pub spec fn Desk.has_listed_late_tests(self, before: Desk) -> Bool {
  late = before.queue.filter(it => not is_in_time(it, @hour()))
  @dropped == before.dropped + late.map(well => Dropped { well, hour: @hour() })
}

// Takes over from the last shift, with their tests, their valves and their last meter reading.
pub fn Desk.new(handed_over: [Estimate], valves: [Opening], limits: Limits, measured: Mix) -> Desk {
  require handed_over.size == well_count and valves.size == well_count
  proved require every it in handed_over { it.tested_at <= 0 }
  claim result.hour() == 0 and result.ledger.measured == Mix {} and result.limits == limits
  claim not result.advises_in_steps

  var desk = Desk {
    manifold: Manifold(valves),
    estimates: handed_over,
    limits,
    locked: [],
    meters: Allocation.empty(well_count),
    ledger: Allocation.empty(well_count),
    tests: [],
    goes_back_to: none,
    queue: [],
    dropped: [],
    advises_in_steps: false,
  }

  desk.read_meters(measured, valves)
  desk
}

pub fn Desk.hour(self) -> Size { @manifold.hour() }

pub fn Desk.potentials(self) -> List<Mix> {
  claim result.size == well_count and every i, it in @estimates { result[i] == it.potential }

  @estimates.map(it => it.potential)
}

pub fn Desk.suspects(self, well: Well, suspect: Suspect) -> Bool {
  @estimates[Int(well)].suspected.has(suspect)
}

// The advice works around a valve that's locked, or whose well is in the tank.
pub fn Desk.is_held(self, well: Well) -> Bool {
  claim result == (@locked.has(well) or @manifold.test is some(test) and test.well == well)

  @locked.has(well) or @manifold.is_testing(well)
}

// Where a valve goes back to if a test of it starts now: only a locked one that has to be opened.
pub fn Desk.would_go_back_to(self, well: Well) -> Opening? {
  claim (result is not none) == (@locked.has(well) and @manifold.opening(well) < least_test_opening)
  claim result is none or result == @manifold.opening(well)

  opening = @manifold.opening(well)
  if @locked.has(well) and opening < least_test_opening { opening } else { none }
}

// Where a valve will stand once the running test, if any, has counted or been stopped.
pub fn Desk.opening_after_test(self, well: Well) -> Opening {
  claim if @manifold.is_testing(well) and @goes_back_to is some(earlier) {
    result == earlier
  } else {
    result == @manifold.opening(well)
  }

  opening = @manifold.opening(well)
  if @manifold.is_testing(well) { @goes_back_to else opening } else { opening }
}

// Whether the held valves would be within the limits, if the rest were shut.
pub spec fn Desk.held_valves_fit(self) -> Bool {
  held_alone = Well.all.map(well => if @is_held(well) { @manifold.opening(well) } else { 0 })
  plan.is_within(fluids.streams(@potentials(), held_alone), @limits)
}

// Whether the well in the tank would be within the limits, if all the others were shut.
pub spec fn Desk.tested_valve_fits(self) -> Bool {
  @manifold.test is some(test)
    and plan.fits_alone(@estimates[Int(test.well)].potential, test.opening, @limits)
}

pub spec fn Desk.advised(self, well: Well) -> Opening { @advice().streams[Int(well)].opening }

pub spec fn Desk.has_free_valves_as_advised(self) -> Bool {
  every well: Well { @is_held(well) or @manifold.opening(well) == @advised(well) }
}

// Whether the valves, as they're set, are within the limits under the current estimates.
pub spec fn Desk.valves_fit(self) -> Bool {
  plan.is_within(fluids.streams(@potentials(), @manifold.valves), @limits)
}

pub fn Desk.advice(self) -> Plan {
  // The recommended settings stay within today's limits, under the current estimates.
  claim plan.is_within(fluids.streams(@potentials(), result.valves()), @limits)

  // The flow that's shown for them comes from those estimates too.
  claim result.limits == @limits and result.streams.size == well_count
  claim every i, it in @estimates { result.streams[i].potential == it.potential }

  // A locked or tested valve is never opened, and only cut back if the held ones break a limit.
  claim every well: Well {
    if @is_held(well) { result.streams[Int(well)].opening <= @manifold.opening(well) }
  }

  claim if @held_valves_fit() {
    every well: Well {
      if @is_held(well) { result.streams[Int(well)].opening == @manifold.opening(well) }
    }
  }

  // The tested valve is spared even then, unless it breaks a limit by itself.
  claim if @manifold.test is some(test) and @tested_valve_fits() {
    result.streams[Int(test.well)].opening == test.opening
  }

  // One that's cut back couldn't be any wider, even with the free valves shut.
  spec held_alone = plan.only_held(result.streams, @holds())
  claim every well: Well {
    if @is_held(well) and result.streams[Int(well)].opening < @manifold.opening(well) {
      plan.has_no_room(held_alone, @limits, @estimates[Int(well)].potential)
    }
  }

  // The steps change only the free valves' advice, and only while they're on.
  spec fine = @fine_advice()
  claim @advises_in_steps or result == fine
  claim every well: Well {
    stream = result.streams[Int(well)]
    if @advises_in_steps and not @is_held(well) {
      plan.is_on_best_step(result.streams, @limits, stream, fine.streams[Int(well)].opening)
    } else {
      stream == fine.streams[Int(well)]
    }
  }

  if @advises_in_steps { @fine_advice().in_steps(@holds()) } else { @fine_advice() }
}

// The advice to the whole percent.
fn Desk.fine_advice(self) -> Plan {
  plan.recommend(@potentials(), @limits, @holds(), tested: @manifold.test.map(it => Int(it.well)))
}

fn Desk.holds(self) -> List<Opening?> {
  claim result.size == well_count
  claim every well: Well { (result[Int(well)] is none) == not @is_held(well) }

  Well.all.map(well => if @is_held(well) { some(@manifold.opening(well)) } else { none })
}

// Whether the advice is to close a held valve further, which only the engineer can do.
pub fn Desk.has_to_cut_back(self) -> Bool {
  advised = @advice().valves()
  Well.all.any(well => @is_held(well) and advised[Int(well)] != @manifold.opening(well))
}

// What the valves would give as they're set now, if the estimates are right.
pub fn Desk.forecast(self) -> Mix {
  fluids.combined_flow(fluids.streams(@potentials(), @manifold.valves))
}

pub fn Desk.set_valve(edit self, well: Well, opening: Opening) {
  claim @has_set_only(old self, well, opening)
  claim @spoils_test_if_moved(old self) and @locked == old @locked
  claim @manifold.test is none or @goes_back_to == old @goes_back_to

  test = @manifold.set_valve(well, opening) else return
  @goes_back_to = none
  @list_test(test, :spoiled)
}

pub fn Desk.set_locked(edit self, well: Well, is_locked: Bool) {
  claim @locked.has(well) == is_locked
  claim every other: Well {
    other == well or @locked.has(other) == (old @locked).has(other)
  }

  claim @manifold == old @manifold and @tests == old @tests
  claim @goes_back_to
    == if not is_locked and @manifold.is_testing(well) { none } else { old @goes_back_to }

  if not is_locked and @manifold.is_testing(well) { @goes_back_to = none }
  @locked.retain(it => it != well)
  if is_locked { @locked.push(well) }
}

pub fn Desk.set_suspected(edit self, well: Well, suspect: Suspect, is_suspected: Bool) {
  claim identical(self, Desk { ..old self, estimates: @estimates })
  claim every other: Well {
    every it: Suspect {
      @suspects(other, it)
        == if other == well and it == suspect {
          is_suspected
        } else {
          (old self).suspects(other, it)
        }
    }
  }

  @estimates[Int(well)].set_suspected(suspect, is_suspected)
}

pub fn Desk.set_queued(edit self, well: Well, is_queued: Bool) {
  claim identical(self, Desk { ..old self, queue: @queue })

  if not is_queued {
    @queue.retain(it => it != well)
  } else if @can_queue(well) {
    @queue.push(well)
  }
}

pub fn Desk.set_steps(edit self, is_on: Bool) {
  claim identical(self, Desk { ..old self, advises_in_steps: is_on })

  @advises_in_steps = is_on
}

// A held valve only moves if the advice has had to cut it back, and `moves_held` allows that.
pub fn Desk.apply_advice(edit self, moves_held: Bool) {
  claim every well: Well {
    @manifold.opening(well)
      == if moves_held or not (old self).is_held(well) {
        (old self).advised(well)
      } else {
        (old @manifold).opening(well)
      }
  }

  claim @spoils_test_if_moved(old self) and @locked == old @locked
  claim @manifold.test is none or @goes_back_to == old @goes_back_to
  claim if (old self).tested_valve_fits() { @has_kept_test(old self) }

  claim if moves_held or @held_valves_fit() { @valves_fit() }

  // Applying it once is enough.
  claim moves_held or @has_free_valves_as_advised()
  claim moves_held or @held_valves_fit() == (old self).held_valves_fit()

  advised = @advice().valves()
  for done, well in Well.all {
    invariant moves_held or @has_kept_test(old self)
    invariant every it: Well {
      @manifold.opening(it)
        == if Int(it) < done and (moves_held or not (old self).is_held(it)) {
          advised[Int(it)]
        } else {
          (old @manifold).opening(it)
        }
    }

    if moves_held or not @is_held(well) { @set_valve(well, advised[Int(well)]) }
  }

  // The advice depends only on the estimates, the limits, the held valves and the steps.
  prove if not moves_held { @holds() == (old self).holds() }
  prove @potentials() == (old self).potentials()
  prove if not moves_held { @advice() == (old self).advice() }
  prove if not moves_held { @held_valves_fit() == (old self).held_valves_fit() }
  prove if moves_held or @held_valves_fit() {
    every i in 0..well_count { @manifold.opening(Well.all[i]) == advised[i] }
  }
}

// This takes the tank from any other well that's in it, and takes this one off the queue.
pub fn Desk.start_test(edit self, well: Well) {
  spec opening = max((old @manifold).opening(well), least_test_opening)
  claim @manifold.opening(well) == opening and @locked == old @locked
  claim if (old @manifold).is_testing(well) {
    identical(self, old self)
  } else {
    @manifold.test == Test { well, started: @hour(), opening }
      and @has_listed_test(old self, :stopped)
      and @goes_back_to == (old self).would_go_back_to(well)
      and every it: Well {
        it == well or @manifold.opening(it) == (old self).opening_after_test(it)
      }
  }

  claim @queue == (old @queue).filter(it => it != well)
  claim if (old self).has_room_to_test(well) { @held_valves_fit() }

  if @manifold.is_testing(well) { return }
  @stop_test()
  @queue.retain(it => it != well)
  @goes_back_to = @would_go_back_to(well)
  _ = @manifold.start_test(well)
}

pub fn Desk.stop_test(edit self) {
  claim @manifold.test is none and @has_listed_test(old self, :stopped)
  claim every well: Well {
    @manifold.opening(well) == (old self).opening_after_test(well)
  }

  claim @locked == old @locked

  test = @manifold.stop_test() else return
  if @goes_back_to.take() is some(earlier) { _ = @manifold.set_valve(test.well, earlier) }
  @list_test(test, :stopped)
}

// Takes in an hour's readings. The tank is only read if its test has settled.
pub fn Desk.pass_hour(edit self, measured: Mix, next_limits: Limits, read_tank: fn(Test) -> Mix) {
  claim @meters.measured == measured and @ledger.measured == (old @ledger.measured).plus(measured)
  spec flowed = old @manifold.valves
  claim if flowed.any(it => it > 0) or measured == (Mix {}) {
    every i in 0..well_count {
      if flowed[i] == 0 { @meters.shares[i] == Mix {} }
    }
  }

  claim every i in 0..well_count {
    @ledger.shares[i] == (old @ledger).shares[i].plus(@meters.shares[i])
  }

  claim @manifold.past == old @manifold.past + [flowed] and @limits == next_limits
  claim @locked == old @locked
  claim if @manifold.test is none {
    every well: Well {
      @manifold.opening(well) == (old self).opening_after_test(well)
    }
  } else {
    @manifold.valves == flowed and @goes_back_to == old @goes_back_to
  }

  // A test that has settled is always taken, and no other changes a last test's rates or its date.
  claim match old @manifold.test {
    some(test) if test.due() == @hour() =>
      @manifold.test is none and @has_taken_result(old self, test, read_tank(test))
    else => @has_kept_test(old self)
  }

  claim every well: Well {
    well == (old self).well_due_at(@hour())
      or @estimates[Int(well)].has_same_test((old @estimates)[Int(well)])
  }

  // A suspicion ends as its well's test counts, and the hour neither ends nor starts any other.
  claim every well: Well {
    if well == (old self).well_due_at(@hour()) {
      @estimates[Int(well)].suspected.is_empty()
    } else {
      @estimates[Int(well)].suspected == (old @estimates)[Int(well)].suspected
    }
  }

  claim @queue == (old @queue).filter(it => is_in_time(it, @hour()))
  claim @has_listed_late_tests(old self)
  claim every well in old @queue {
    @queue.has(well) or @dropped.has(Dropped { well, hour: @hour() })
  }

  // The meters read the hour's flow, so they go by the valves as they were before one went back.
  valves = @manifold.valves
  finished = @manifold.pass_hour()
  hour = @manifold.hour()
  late = @queue.filter(it => not is_in_time(it, hour))
  @dropped.append(late.map(well => Dropped { well, hour }))
  @queue.retain(it => is_in_time(it, hour))

  if finished is some(settled) {
    if @goes_back_to.take() is some(earlier) { _ = @manifold.set_valve(settled.test.well, earlier) }
    well = Int(settled.test.well)
    fresh = Estimate.from_test(settled, read_tank(settled.test))
    @list_test(settled.test, :counted(fresh.tested, @estimates[well].potential))
    @estimates[well] = fresh
  }

  @read_meters(measured, valves)
  @ledger = @ledger.plus(@meters)
  @limits = next_limits
}

fn Desk.read_meters(edit self, measured: Mix, valves: [Opening]) {
  estimates.reconcile(edit @estimates, valves, measured, @hour())
  @meters = allocation.allocate(measured, fluids.streams(@potentials(), valves))
}

fn Desk.list_test(edit self, test: Test, outcome: Outcome) {
  proved require if outcome is :counted(_, _) {
    manifold.was_settled(@manifold.past, test.well, test.opening, @hour())
  }

  @tests.push(TestRecord { test, ended: @hour(), outcome })
}
