import ./manifold { Manifold }

const typical = Mix { oil: 300, gas: 500, water: 500 }

fn aged(days: [Size]) -> List<Estimate> { days.map(it => Estimate.handed_over(typical, it * 24)) }

fn water(estimates: [Estimate]) -> List<Size> { estimates.map(it => it.potential.water) }

test "unexplained water goes mostly to the well with the older test" {
  var estimates = aged([1, 9])
  reconcile(edit estimates, [100, 100], Mix { oil: 600, gas: 1000, water: 1200 }, 0)

  // The variances are as 0.02² + 0.12² to 0.02² + 9 × 0.12², which is 148 to 1300.
  expect water(estimates) == [520, 680]
  expect estimates.all(it => it.potential.oil == 300 and it.potential.gas == 500)
  expect estimates.all(it => it.tested == typical)
}

test "a shut well keeps its estimate, and a half open one moves twice as far as its flow" {
  var estimates = aged([20, 1])
  reconcile(edit estimates, [0, 50], Mix { oil: 150, gas: 250, water: 300 }, 0)
  expect water(estimates) == [500, 600]
}

test "the meters' rounding isn't blamed on a valve that's barely open" {
  var estimates: List<Estimate> = [Estimate.handed_over(Mix { water: 510 }, 24)]
  reconcile(edit estimates, [1], Mix { water: 6 }, 0)
  expect water(estimates) == [510]
}

test "an estimate stops at 35% of its test, and the other wells take the rest" {
  var estimates = aged([1, 9])
  reconcile(edit estimates, [100, 100], Mix { oil: 600, gas: 1000, water: 500 }, 0)
  expect water(estimates) == [325, 175]
  reconcile(edit estimates, [100, 100], Mix { oil: 600, gas: 1000, water: 0 }, 0)
  expect water(estimates) == [175, 175]
}

test "a test through a part open valve is scaled up, and dated when it settled" {
  var tank = Manifold(List.filled(8, 40))
  _ = tank.start_test(:curlew)
  for _ in 0..7 { _ = tank.pass_hour() }
  settled = tank.pass_hour() else panic("Curlew settles in 8 hours")

  estimate = Estimate.from_test(settled, Mix { oil: 100, gas: 200, water: 30 })
  expect estimate.potential == Mix { oil: 250, gas: 500, water: 75 } and estimate.age(10) == 2
}

test "a suspected fluid, and the oil, are doubted as if the test were 28 days older" (
  days: u8,
  hour: u8,
  suspected: List<Suspect>,
) {
  [plain, older] = aged([Int(days), Int(days) + 28]) else panic("there are two")
  var estimate = copy plain
  for suspect in suspected { estimate.set_suspected(suspect, true) }

  for (fluid, is_doubted) in [
    (Fluid.oil, not suspected.is_empty()),
    (Fluid.gas, suspected.has(:gas)),
    (Fluid.water, suspected.has(:water)),
  ] {
    alike = if is_doubted { older } else { plain }
    expect estimate.doubt(fluid, hour) == alike.doubt(fluid, hour)
  }

  expect estimate.age(hour) == plain.age(hour)
  for suspect in Suspect.all { estimate.set_suspected(suspect, false) }
  expect estimate == plain
}

test "a well whose water is suspected takes most of the water's gap, but no more of the gas's" {
  var estimates = aged([1, 9])
  estimates[0].set_suspected(:water, true)
  reconcile(edit estimates, [100, 100], Mix { oil: 600, gas: 1200, water: 1200 }, 0)

  // The variances are as 0.02² + 29 × 0.12² to 0.02² + 9 × 0.12², which is 4180 to 1300.
  expect water(estimates) == [653, 547]

  // For the gas, they're still as 0.02² + 0.11² to 0.02² + 9 × 0.11², which is 125 to 1093.
  expect estimates.map(it => it.potential.gas) == [521, 679]
}
