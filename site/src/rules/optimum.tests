test "the well with the least water for its oil is opened first" {
  wells = [Mix { oil: 300, water: 600 }, Mix { oil: 100, water: 100 }, Mix { oil: 50, water: 500 }]
  best = solve(wells, Limits { gas: 0, water: 400 })
  expect best.fractions == [0.5, 1.0, 0.0] and best.oil == 250.0
  expect best.prices == Prices { gas: 0.0, water: 0.5 }
}

test "when both limits bind, a gassy well and a wet one are both part open" {
  wells = [Mix { oil: 400, gas: 800, water: 200 }, Mix { oil: 400, gas: 200, water: 800 }]
  best = solve(wells, Limits { gas: 450, water: 300 })
  expect best.fractions[0].is_near(0.5, 1e-9) and best.fractions[1].is_near(0.25, 1e-9)
  expect best.oil.is_near(300.0, 1e-9)
}

test "identical wells, and limits of zero, don't trap the search" {
  wells = List.filled(8, Mix { oil: 100, gas: 100, water: 100 })
  expect solve(wells, Limits { gas: 300, water: 300 }).oil.is_near(300.0, 1e-9)
  expect solve(wells, Limits { gas: 0, water: 0 }).oil == 0.0
  expect solve([], Limits { gas: 5, water: 5 }).oil == 0.0
}

// Any prices put a ceiling on the oil that settings within the limits can give. So settings that
// are within the limits and reach such a ceiling are the best there are, however they were found.
test "no settings within the limits give more oil" (rates: List<(u8, u8, u8)>, gas: u8, water: u8) {
  wells = rates[..min(rates.size, 10)].map(it => Mix { oil: it.0, gas: it.1, water: it.2 })
  limits = Limits { gas: Int(gas) * 3, water: Int(water) * 3 }
  best = solve(wells, limits)

  var oil = 0.0, gas_used = 0.0, water_used = 0.0
  var ceiling = best.prices.gas * F64(limits.gas) + best.prices.water * F64(limits.water)
  for i, well in wells {
    fraction = best.fractions[i]
    expect -1e-6 <= fraction <= 1.0 + 1e-6
    oil += fraction * F64(well.oil)
    gas_used += fraction * F64(well.gas)
    water_used += fraction * F64(well.water)
    ceiling += max(best.prices.margin(well), 0.0)
  }

  expect gas_used <= F64(limits.gas) + 1e-6 and water_used <= F64(limits.water) + 1e-6
  expect best.prices.gas >= -1e-6 and best.prices.water >= -1e-6
  expect oil.is_near(ceiling, 1e-6) and oil.is_near(best.oil, 1e-6)
}
