import ./field { Field, FieldNumber }
import ./journal { RunHour }
import ./wells { Well }

const clean = Mix { oil: 400, gas: 200, water: 100 }
const wet = Mix { oil: 300, gas: 100, water: 1000 }
const gassy = Mix { oil: 300, gas: 1000, water: 0 }
const limits = Limits { gas: 2000, water: 600 }

test "the water goes to the clean well first, and 1% is left spare" {
  plan = recommend([clean, wet, gassy], limits, [none, none, none])
  expect plan.valves() == [100, 49, 100]
  expect plan.flow() == Mix { oil: 847, gas: 1249, water: 590 }
}

test "the other wells make way for a held one" {
  expect recommend([clean, wet, gassy], limits, [none, 55, none]).valves() == [44, 55, 100]
  expect recommend([clean, wet, gassy], limits, [0, none, none]).valves() == [0, 59, 100]
}

test "a held valve may use the spare 1%" {
  expect recommend([clean, wet], limits, [none, 60]).valves() == [0, 60]
}

test "a held valve that would break a limit by itself is cut back" {
  expect recommend([clean, wet], limits, [none, 100]).valves() == [0, 60]
}

test "of the held valves, the one that earns least is cut back, and only as far as it has to be" {
  expect recommend([wet, clean], limits, [100, 100]).valves() == [50, 100]
  expect recommend([wet, clean], limits, [100, 40]).valves() == [56, 40]
}

test "a held valve isn't cut back to make room for a free one" {
  expect recommend([clean, wet, gassy], limits, [none, 61, none]).valves() == [0, 60, 100]
}

test "the tested valve is spared though it earns least, and the others share all that's left" {
  expect recommend([wet, clean], limits, [55, 100], tested: 0).valves() == [55, 50]

  // Wet takes all of the water, and gassy needs none.
  expect recommend([wet, clean, gassy], limits, [60, 100, 100], tested: 0).valves() == [60, 0, 100]
}

test "a tested valve that breaks a limit by itself is cut back like any other" {
  expect recommend([wet, clean], limits, [61, 100], tested: 0).valves() == [50, 100]
}

test "held valves stay where they are whenever they fit" (
  wells: List<(u8, u8, u8, Opening?)>,
  gas: u8,
  water: u8,
) {
  few = wells[..min(wells.size, 8)]
  estimated = few.map(it => Mix { oil: it.0, gas: it.1, water: it.2 })
  room = Limits { gas: Int(gas) * 3, water: Int(water) * 3 }
  held_alone = fluids.combined_flow(fluids.streams(estimated, few.map(it => it.3 else 0)))
  valves = recommend(estimated, room, few.map(it => it.3)).valves()

  if held_alone.gas <= room.gas and held_alone.water <= room.water {
    for i, well in few { expect valves[i] == (well.3 else valves[i]) }
  }
}

test "the advice gives up little more than its headroom" (
  rates: List<(u8, u8, u8)>,
  gas: u8,
  water: u8,
) {
  wells = rates[..min(rates.size, 8)].map(it => Mix { oil: it.0, gas: it.1, water: it.2 })
  room = Limits { gas: Int(gas) * 100, water: Int(water) * 100 }
  scaled = wells.map(well => Mix { ..well, gas: well.gas * 30, water: well.water * 30 })
  plan = recommend(scaled, room, wells.map(_ => none))

  // Two valves may each be rounded down by 1% of 255 barrels, and then the total is rounded too.
  expect F64(plan.flow().oil) >= optimum.solve(scaled, room).oil * 0.99 - 6.1
}

// No settings up to these openings give more oil than this within the room, which is in hundredths.
// Any prices for gas and water give such a ceiling. This tries all those at which a well or two
// just break even, so it shares nothing with the optimizer.
fn ceiling(widest: [Stream], gas_room: Int, water_room: Int) -> F64 {
  wells = widest.map(it => {
    (
      F64(it.potential.oil * it.opening),
      F64(it.potential.gas * it.opening),
      F64(it.potential.water * it.opening),
    )
  })

  var least = F64.infinity()
  lines = wells + [(0.0, 1.0, 0.0), (0.0, 0.0, 1.0)]
  for a in lines {
    for b in lines {
      determinant = a.1 * b.2 - a.2 * b.1
      if determinant == 0.0 { continue }
      gas_price = (a.0 * b.2 - a.2 * b.0) / determinant
      water_price = (a.1 * b.0 - a.0 * b.1) / determinant
      if gas_price < 0.0 or water_price < 0.0 { continue }

      var oil = gas_price * F64(gas_room) + water_price * F64(water_room)
      for well in wells {
        oil += max(well.0 - gas_price * well.1 - water_price * well.2, 0.0)
      }

      least = min(least, oil)
    }
  }

  least / 100.0
}

// The most oil that's to be had when the tested valve comes first if it fits, the other held ones
// come next, and the rest keep 1% spare.
fn most_oil(estimated: [Mix], room: Limits, held: [Opening?], tested: Size? = none) -> F64 {
  held_alone = fluids.streams(estimated, held.map(it => it else 0))
  gas = held_alone.sum(it => it.potential.gas * it.opening)
  water = held_alone.sum(it => it.potential.water * it.opening)
  if gas > room.gas * 100 or water > room.water * 100 {
    if tested is some(well) {
      spared = held_alone[well]
      gas_left = room.gas * 100 - spared.potential.gas * spared.opening
      water_left = room.water * 100 - spared.potential.water * spared.opening
      if gas_left >= 0 and water_left >= 0 {
        return F64(spared.potential.oil * spared.opening) / 100.0
          + ceiling(held_alone[..well] + held_alone[well + 1..], gas_left, water_left)
      }
    }

    return ceiling(held_alone, room.gas * 100, room.water * 100)
  }

  free = fluids.streams(estimated, held.map(it => if it is none { 100 } else { 0 }))
  F64(held_alone.sum(it => it.potential.oil * it.opening)) / 100.0
    + ceiling(free, max(room.gas * 99 - gas, 0), max(room.water * 99 - water, 0))
}

test "the ceiling is the oil from the best settings" {
  // Clean takes 100 of the water and wet the other 500. With 1% spare, wet has 494.
  expect most_oil([clean, wet], limits, [100, 100]).is_near(550.0, 1e-9)
  expect most_oil([clean, wet], limits, [100, none]).is_near(548.2, 1e-9)

  // In the tank, wet takes 550 of the water, which leaves half of what clean would use.
  expect most_oil([clean, wet], limits, [100, 55], tested: 1).is_near(365.0, 1e-9)
}

// A valve that's tested is always held.
fn if_held(in_tank: Well?, held: [Opening?]) -> Size? {
  well = Int(try in_tank)
  if well < held.size and held[well] is not none { well } else { none }
}

test "whichever valves are held, the advice gives nearly the most oil" (
  wells: List<(u8, u8, u8, Opening?)>,
  gas: u8,
  water: u8,
  in_tank: Well?,
) {
  few = wells[..min(wells.size, 8)]
  estimated = few.map(it => Mix { oil: it.0, gas: Int(it.1) * 100, water: Int(it.2) * 100 })
  room = Limits { gas: Int(gas) * 300, water: Int(water) * 300 }
  held = few.map(it => it.3)
  tested = if_held(in_tank, held)

  // Two valves may each be rounded down by 1% of 255 barrels, and then the total is rounded too.
  expect F64(recommend(estimated, room, held, tested: tested).flow().oil)
    >= most_oil(estimated, room, held, tested: tested) - 6.1
}

test "on a real field, the advice gives nearly the most oil for every choice of valves to hold" (
  number: FieldNumber,
  hour: RunHour,
  closed_by: [u8; 8],
  in_tank: Well,
) {
  site = Field(number)
  (estimated, room) = (site.potentials(hour), site.limits(hour))

  // Rounding may lose 1% of two valves, two units of each limit, and a barrel of the total.
  richest = estimated.map(it => it.oil).max() else 0
  dearest = estimated.map(it => it.oil.ceil_div(min(it.gas, it.water))).max() else 0
  rounding = F64(richest) * 0.02 + F64(dearest) * 2.0 + 1.0

  for choice in 0..256 {
    held = List<Opening?>.filled_by(8, i => {
      if (choice >> i) % 2 == 1 { some(100 - Int(closed_by[i]) % 101) } else { none }
    })

    for tested in [none, if_held(in_tank, held)] {
      most = most_oil(estimated, room, held, tested: tested)
      expect F64(recommend(estimated, room, held, tested: tested).flow().oil) >= most - rounding
    }
  }
}

test "a free valve never takes the last 1% of a limit" (
  wells: List<(u8, u8, u8, Opening?)>,
  gas: u8,
  water: u8,
) {
  few = wells[..min(wells.size, 8)]
  estimated = few.map(it => Mix { oil: it.0, gas: it.1, water: it.2 })
  plan =
    recommend(estimated, Limits { gas: Int(gas) * 3, water: Int(water) * 3 }, few.map(it => it.3))

  for i, stream in plan.streams {
    if few[i].3 is not none or stream.opening == 0 { continue }
    expect stream.potential.gas == 0 or plan.flow().gas * 100 <= plan.limits.gas * 99
    expect stream.potential.water == 0 or plan.flow().water * 100 <= plan.limits.water * 99
  }
}

// The steps for a plan that has these wells free at these openings, with only water to limit them.
fn stepped(wells: [Mix], valves: [Opening], water: Size) -> List<Opening> {
  exact = Plan { streams: fluids.streams(wells, valves), limits: Limits { gas: 9000, water } }
  exact.in_steps(wells.map(_ => none)).valves()
}

test "a free valve goes to its nearest step" {
  openings: List<Opening> = [0, 2, 3, 60, 61, 62, 63, 64, 97, 98, 100]
  expect openings.flat_map(it => stepped([wet], [it], 9000))
    == [0, 0, 5, 60, 60, 60, 65, 65, 95, 100, 100]
}

test "a step up may use the spare 1%, and reach a limit, but not pass it" {
  expect recommend([clean, wet], limits, [none, none]).in_steps([none, none]).valves() == [100, 50]
  expect stepped([wet], [63], 650) == [65] and stepped([wet], [64], 649) == [60]

  exact = recommend([gassy], Limits { gas: 649, water: 0 }, [none])
  expect exact.valves() == [64] and exact.in_steps([none]).valves() == [60]
}

test "a step down makes room for a step up, wherever the two are in the list" {
  expect stepped([wet, wet], [63, 22], 850) == [65, 20]
  expect stepped([wet, wet], [22, 63], 850) == [20, 65]
}

test "with room for one step up, the nearer valve gets it, or else the one with more oil" {
  richer = Mix { ..wet, oil: 301 }
  expect stepped([richer, wet], [63, 24], 899) == [60, 25]
  expect stepped([wet, richer], [63, 23], 899) == [60, 25]
  expect stepped([richer, wet], [63, 23], 899) == [65, 20]
}

test "the steps leave a held valve to the whole percent, even if it's cut back" {
  held: List<Opening?> = [none, 53]
  expect recommend([clean, wet], limits, held).valves() == [64, 53]
  expect recommend([clean, wet], limits, held).in_steps(held).valves() == [65, 53]
  expect recommend([wet, clean], limits, [100, 40]).in_steps([100, 40]).valves() == [56, 40]
}

// The least that the valves could move in all, to put the free ones on steps within the limits.
// This tries the step below and the step above for each.
fn least_movement(exact: Plan, held: [Opening?]) -> Int {
  var least = Int.max_value()
  for choice in 0..1 << held.size {
    var moved = 0, gas = 0, water = 0
    for i, stream in exact.streams {
      step = min((stream.opening / 5 + (choice >> i) % 2) * 5, 100)
      opening = if held[i] is none { step } else { stream.opening }
      moved += (opening - stream.opening).abs()
      gas += stream.potential.gas * opening
      water += stream.potential.water * opening
    }

    if gas <= exact.limits.gas * 100 and water <= exact.limits.water * 100 {
      least = min(least, moved)
    }
  }

  least
}

test "on a real field, no steps within the limits are nearer to the advice" (
  number: FieldNumber,
  held_well: Well?,
  opening: Opening,
) {
  site = Field(number)
  held = Well.all.map(well => if well == held_well { some(opening) } else { none })
  for day in 0..28 {
    exact = recommend(site.potentials(day * 24), site.limits(day * 24), held)
    (before, after) = (exact.valves(), exact.in_steps(held).valves())
    for i, hold in held {
      expect if hold is none { after[i] % 5 == 0 } else { after[i] == before[i] }
    }

    expect List.filled_by(8, i => (after[i] - before[i]).abs()).sum() == least_movement(exact, held)
  }
}
