// When a test may start. Each way of starting one needs more than the one before:
// - A card's Test button needs neither time nor room.
// - The queue needs time for the test to count, and waits until there's room for it.
// - A suggested test, which is what Auto takes, also mustn't open a locked valve.
part of desk

pub fn Desk.can_queue(self, well: Well) -> Bool {
  not @queue.has(well) and not @manifold.is_testing(well) and @has_time_to_test(well)
}

pub fn Desk.next_in_queue(self) -> Well? {
  claim if result is some(well) { @queue.has(well) and @could_go(well) }
  claim every place, well in @queue {
    not @could_go(well) or result is some(next) and @queue[..place + 1].has(next)
  }

  @queue.first_where(it => not @lacks_room(it))
}

// The tank isn't empty while a queued well could go.
pub spec fn Desk.keeps_nobody_waiting(self) -> Bool {
  @manifold.test is not none or every well in @queue { not @could_go(well) }
}

// The tests that could come next, best first.
pub fn Desk.prospects(self) -> List<Prospect> {
  claim every it in result {
    if @locked.has(it.well) {
      @manifold.opening(it.well) >= least_test_opening
    } else {
      @has_room_to_test(it.well)
    }
  }

  // The result comes while there's still an hour to use it in.
  claim every it in result { @hour() + it.well.settling_hours < run_hours }

  next_test.rank(@estimates, @limits, @hour()).filter(it => @can_suggest(it.well))
}

fn Desk.can_suggest(self, well: Well) -> Bool {
  opens_locked_valve = @would_go_back_to(well) is not none
  @has_time_to_test(well)
    and not @manifold.is_testing(well)
    and not opens_locked_valve
    and not @lacks_room(well)
}

pub fn Desk.has_time_to_test(self, well: Well) -> Bool { is_in_time(well, @hour()) }

// Whether a test that started in this hour would count by Day 28, 23:00.
pub fn is_in_time(well: Well, hour: Size) -> Bool {
  claim result == (hour + well.settling_hours <= 27 * 24 + 23)

  hour + well.settling_hours < run_hours
}

// A well that's locked wide enough to be tested never lacks room, since its test holds nothing new.
pub fn Desk.lacks_room(self, well: Well) -> Bool {
  claim result == not @could_go(well)

  if @locked.has(well) and @manifold.opening(well) >= least_test_opening { return false }
  not plan.fits(fluids.streams(@potentials(), @held_to_test(well)), @limits)
}

// Whether a test of this well could start, by the queue's rule.
pub spec fn Desk.could_go(self, well: Well) -> Bool {
  @locked.has(well) and @manifold.opening(well) >= least_test_opening or @has_room_to_test(well)
}

// Whether the locked valves would be within the limits, with this well in the tank beside them.
pub spec fn Desk.has_room_to_test(self, well: Well) -> Bool {
  plan.is_within(fluids.streams(@potentials(), @held_to_test(well)), @limits)
}

// The valves that would be held if this well were in the tank, with the rest shut.
fn Desk.held_to_test(self, well: Well) -> List<Opening> {
  claim result.size == well_count
  claim result[Int(well)] == max(@manifold.opening(well), least_test_opening)
  claim every it: Well {
    it == well or result[Int(it)] == if @locked.has(it) { @opening_after_test(it) } else { 0 }
  }

  Well.all.map(it => {
    if it == well {
      max(@manifold.opening(it), least_test_opening)
    } else if @locked.has(it) {
      @opening_after_test(it)
    } else {
      0
    }
  })
}
