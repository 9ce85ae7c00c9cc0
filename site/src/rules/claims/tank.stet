// A test counts only if its valve stayed unchanged through its settling time. This also rests on
// the claims under Manifold, those on `tests` and `estimates` under Desk, and those on `past` under
// Run.
part of run

// What an order does to the tank and the list of tests. Neither Auto nor the queue can end a test.
spec fn Order.has_done_to_tank(self, before: Desk, after: Desk) -> Bool {
  if @moves_tested_valve(before) {
    return after.manifold.test is none and after.has_listed_test(before, :spoiled)
  }

  is_empty_but_for_queue = after.manifold.test is none
    or after.taken_from(@leaves_queue(before)) is not none
      and after.manifold.test?.started == after.hour()
  match self {
    :set_valve(_, _) | :apply_advice => after.has_kept_test(before)
    :stop_test => is_empty_but_for_queue and after.has_listed_test(before, :stopped)
    :start_test(well) if not before.manifold.is_testing(well) => after.manifold.is_testing(well)
      and after.manifold.test?.started == after.hour()
      and after.has_listed_test(before, :stopped)
    :auto_tests(true) if before.manifold.test is none => after.tests == before.tests
    _ if before.manifold.test is none => is_empty_but_for_queue and after.tests == before.tests
    else => after.has_kept_test(before)
  }
}

spec fn Order.moves_tested_valve(self, desk: Desk) -> Bool {
  test = desk.manifold.test else return false
  match self {
    :set_valve(well, opening) => well == test.well and opening != test.opening
    :apply_advice => desk.advised(test.well) != test.opening
    else => false
  }
}

// The advice never costs a test whose valve fits by itself.
spec fn Run.has_spared_test(self, before: Run) -> Bool {
  if before.desk.tested_valve_fits() { @desk.has_kept_test(before.desk) }
}

// A test goes on until it has settled, and then what the tank read of that well is taken.
spec fn Run.has_let_test_settle(self, before: Run) -> Bool {
  match before.desk.manifold.test {
    some(test) if test.due() == @hour() => @desk.has_taken_result(
      before.desk,
      test,
      @field.tank_reading(test.well, test.opening, before.hour()),
    )
    some(_) => @desk.has_kept_test(before.desk)
    none => @desk.tests == before.desk.tests
  }
}

// Only a test that counts changes a well's last test.
spec fn Run.has_kept_other_last_tests(self, before: Run) -> Bool {
  every well: Well {
    well == before.desk.well_due_at(@hour())
      or @desk.estimates[Int(well)].has_same_test(before.desk.estimates[Int(well)])
  }
}
