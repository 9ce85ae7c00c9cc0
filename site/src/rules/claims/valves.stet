// What moves a valve, what locks one, and when a locked one goes back after its test. The claim on
// `goes_back_to` under Desk adds that going back can only close it.
part of run

// A valve goes where it's told. On Auto, one that isn't held then follows the newest advice. A test
// opens its valve no further than it needs to, unless that valve was Auto's to set.
spec fn Run.has_moved_valves_as_told(self, order: Order, before: Run) -> Bool {
  match order {
    :set_valve(well, opening) => @desk.manifold.opening(well) == opening
    :start_test(well) => @has_auto_valves and not @desk.locked.has(well)
      or @desk.manifold.opening(well) == max(before.desk.manifold.opening(well), least_test_opening)
    :apply_advice => every well: Well {
      if not @has_auto_valves or @desk.is_held(well) {
        @desk.manifold.opening(well) == before.desk.advised(well)
      }
    }
    else => true
  }
}

// Any other valve moves only if Auto may move it, if it goes back, or if its queued test opens it.
spec fn Run.has_kept_other_valves_after_order(self, order: Order, before: Run) -> Bool {
  taken = @desk.taken_from(order.leaves_queue(before.desk))
  every well: Well {
    order.may_move(well)
      or @lets_auto_move(well)
      or @desk.manifold.opening(well) == max(
        order.leaves_valve_at(before.desk, well),
        if taken == well { least_test_opening } else { 0 },
      )
  }
}

// A locked valve that was opened for its test goes back as that test counts, and not before.
spec fn Run.has_kept_valves_after_hour(self, before: Run) -> Bool {
  every well: Well {
    @lets_auto_move(well)
      or @desk.manifold.opening(well)
        == if well == @desk.taken_from(before.desk.queue) {
          max(before.desk.manifold.opening(well), least_test_opening)
        } else if well == before.desk.well_due_at(@hour()) {
          before.desk.opening_after_test(well)
        } else {
          before.desk.manifold.opening(well)
        }
  }
}

spec fn Order.may_move(self, well: Well) -> Bool {
  match self {
    :set_valve(named, _) | :start_test(named) => named == well
    :apply_advice => true
    else => false
  }
}

// Where an order that isn't about this valve leaves it. It goes back if its test has been stopped.
spec fn Order.leaves_valve_at(self, before: Desk, well: Well) -> Opening {
  match self {
    :stop_test => before.opening_after_test(well)
    :start_test(named) if not before.manifold.is_testing(named) => before.opening_after_test(well)
    else => before.manifold.opening(well)
  }
}

// Auto never moves a locked valve. With just the tests on Auto, it only opens the one that it
// tests.
spec fn Run.lets_auto_move(self, well: Well) -> Bool {
  not @desk.locked.has(well)
    and (@has_auto_valves or @has_auto_tests and @desk.manifold.is_testing(well))
}

// A valve is to go back only to where it stood before a test that the engineer ordered or queued,
// and only if it was locked then, and has been ever since.
spec fn Run.knows_where_valve_goes_back_after_order(self, order: Order, before: Run) -> Bool {
  test = @desk.manifold.test else return true
  @desk.goes_back_to == match order {
    _ if @desk.taken_from(order.leaves_queue(before.desk)) is some(well) => {
      earlier = before.desk.manifold.opening(well)
      if @desk.locked.has(well) and earlier < least_test_opening { some(earlier) } else { none }
    }
    :start_test(well) if not before.desk.manifold.is_testing(well) =>
      before.desk.would_go_back_to(well)
    :set_locked(well, false) if well == test.well => none
    else => before.desk.goes_back_to
  }
}

spec fn Run.knows_where_valve_goes_back_after_hour(self, before: Run) -> Bool {
  @desk.goes_back_to
    == if @desk.taken_from(before.desk.queue) is some(well) {
      before.desk.would_go_back_to(well)
    } else if before.desk.well_due_at(@hour()) is not none {
      none
    } else {
      before.desk.goes_back_to
    }
}

// Only the engineer locks or unlocks a valve. On Auto, moving one locks it.
spec fn Run.has_locked_as_told(self, order: Order, before: Run) -> Bool {
  every well: Well {
    @desk.locked.has(well) == match order {
      :set_locked(named, is_locked) if named == well => is_locked
      :set_valve(named, _) if named == well and @has_auto_valves => true
      else => before.desk.locked.has(well)
    }
  }
}
