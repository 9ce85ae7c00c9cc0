// The valves, and the one tank that can test a well. Every valve moves through this file, so a
// test can't miss a move.
import ./fluids { Opening }
import ./wells { Well, well_count }

// The tank can't read a trickle, so a test needs its well's valve at least this far open.
pub const least_test_opening: Opening = 30

pub data Test { well: Well, started: Size, opening: Opening }

pub fn Test.due(self) -> Int { @started + @well.settling_hours }

// A test that counts. Only Manifold.pass_hour can make one, and the estimates take no other kind.
pub type Settled { pub readonly test: Test }

// `past` has the openings that the valves had through each hour so far.
pub type Manifold {
  pub readonly valves: List<Opening>,
  pub readonly past: List<List<Opening>>,
  pub readonly test: Test?,
}
  claim @valves.size == well_count and every row in @past { row.size == well_count }
  claim if @test is some(test) {
    test.started <= @past.size < test.due()
      and @valves[Int(test.well)] == test.opening
      and test.opening >= least_test_opening
      and every hour in test.started..@past.size { @past[hour][Int(test.well)] == test.opening }
  }

// Whether the well's valve had this opening in every hour of a settling time that ended then.
pub spec fn was_settled(past: [List<Opening>], well: Well, opening: Opening, ended: Int) -> Bool {
  well.settling_hours <= ended <= past.size
    and every hour in ended - well.settling_hours..ended { past[hour].get(Int(well)) == opening }
}

pub fn Manifold.new(valves: [Opening]) -> Manifold {
  require valves.size == well_count

  Manifold { valves, past: [], test: none }
}

pub fn Manifold.hour(self) -> Size { @past.size }

pub fn Manifold.opening(self, well: Well) -> Opening { @valves[Int(well)] }

pub fn Manifold.is_testing(self, well: Well) -> Bool { @test?.well == well }

// Returns the test that this move has spoiled, if any. Moving the valve back doesn't restore it.
pub fn Manifold.set_valve(edit self, well: Well, opening: Opening) -> Test? {
  spec spoils = (old self).is_testing(well) and (old self).opening(well) != opening
  claim if spoils {
    result == old @test and @test is none
  } else {
    result is none and @test == old @test
  }

  claim @opening(well) == opening and @past == old @past
  claim every other: Well {
    other == well or @opening(other) == (old self).opening(other)
  }

  spoiled = if @is_testing(well) and @opening(well) != opening { @test.take() } else { none }
  @valves[Int(well)] = opening
  spoiled
}

// Sends a well to the tank, and opens its valve far enough. Returns false if the tank is in use.
pub fn Manifold.start_test(edit self, well: Well) -> Bool {
  claim result == (old @test is none)
  claim if result {
    @is_testing(well) and @test?.started == @hour()
  } else {
    identical(self, old self)
  }

  if @test is not none { return false }
  opening = max(@opening(well), least_test_opening)
  @valves[Int(well)] = opening
  @test = Test { well, started: @hour(), opening }
  true
}

// Empties the tank without a reading, and returns the test that was in it.
pub fn Manifold.stop_test(edit self) -> Test? { @test.take() }

// Lets an hour go by, and returns the test that has just settled, if any.
pub fn Manifold.pass_hour(edit self) -> Settled? {
  claim @past == old @past + [@valves] and @valves == old @valves

  // A test counts only if its valve stayed unchanged through the whole of the settling time.
  claim if result is some(settled) {
    settled.test.well.settling_hours <= @hour()
      and every hour in @hour() - settled.test.well.settling_hours..@hour() {
        @past[hour][Int(settled.test.well)] == settled.test.opening
      }
  }

  // A test that's left alone does count, as soon as that time is up.
  claim match old @test {
    some(test) if test.started + test.well.settling_hours == @hour() =>
      result?.test == test and @test is none
    else => result is none and @test == old @test
  }

  @past.push(@valves)
  test = @test else return none
  if @past.size < test.due() { return none }
  @test = none
  Settled { test }
}
