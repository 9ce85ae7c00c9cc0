const clean = Mix { oil: 400, gas: 200, water: 100 }
const wet = Mix { oil: 300, gas: 100, water: 1000 }
const gassy = Mix { oil: 300, gas: 1000, water: 0 }
const limits = Limits { gas: 2000, water: 600 }

test "the water goes to the clean well first, and 1% is left spare" {
  plan = recommend([clean, wet, gassy], limits, [none, none, none])
  expect plan.valves() == [100, 49, 100]
  expect plan.flow() == Mix { oil: 847, gas: 1249, water: 590 }
}

test "the other wells make way for a held one" {
  expect recommend([clean, wet, gassy], limits, [none, 55, none]).valves() == [44, 55, 100]
  expect recommend([clean, wet, gassy], limits, [0, none, none]).valves() == [0, 59, 100]
}

test "a held valve may use the spare 1%" {
  expect recommend([clean, wet], limits, [none, 60]).valves() == [0, 60]
}

test "a held valve that would break a limit by itself is cut back" {
  expect recommend([clean, wet], limits, [none, 100]).valves() == [0, 60]
}

test "held valves stay where they are whenever they fit" (
  wells: List<(u8, u8, u8, Opening?)>,
  gas: u8,
  water: u8,
) {
  few = wells[..min(wells.size, 8)]
  estimated = few.map(it => Mix { oil: it.0, gas: it.1, water: it.2 })
  room = Limits { gas: Int(gas) * 3, water: Int(water) * 3 }
  held_alone = fluids.combined_flow(fluids.streams(estimated, few.map(it => it.3 else 0)))
  valves = recommend(estimated, room, few.map(it => it.3)).valves()

  if held_alone.gas <= room.gas and held_alone.water <= room.water {
    for i, well in few { expect valves[i] == (well.3 else valves[i]) }
  }
}

test "the advice gives up little more than its headroom" (
  rates: List<(u8, u8, u8)>,
  gas: u8,
  water: u8,
) {
  wells = rates[..min(rates.size, 8)].map(it => Mix { oil: it.0, gas: it.1, water: it.2 })
  room = Limits { gas: Int(gas) * 100, water: Int(water) * 100 }
  scaled = wells.map(well => Mix { ..well, gas: well.gas * 30, water: well.water * 30 })
  plan = recommend(scaled, room, wells.map(_ => none))

  // Two valves may each be rounded down by 1% of 255 barrels, and then the total is rounded too.
  expect F64(plan.flow().oil) >= optimum.solve(scaled, room).oil * 0.99 - 6.1
}
