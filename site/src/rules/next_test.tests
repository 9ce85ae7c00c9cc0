import ./fluids { Mix }

// These are from a printed table of the unit normal loss function.
expect normal_loss(0.0).is_near(0.3989, 0.0001) and normal_loss(1.0).is_near(0.0833, 0.0001)

// Each well makes 300 barrels of oil, and the limit leaves Dunlin, the fourth driest, half open.
fn ranked(days_old: [Size], water_limit: Size = 1150) -> List<Well> {
  water = [100, 300, 450, 600, 620, 900, 1500, 6000]
  believed = List.filled_by(8, i => {
    Estimate.handed_over(Mix { oil: 300, water: water[i] }, days_old[i] * 24)
  })

  rank(believed, Limits { gas: 1000, water: water_limit }, 0).map(it => it.well)
}

test "among tests of the same age, the wells nearest the line come first" {
  expect ranked([3; 8])[..3] == [Well.dunlin, Well.eider, Well.curlew]
}

test "a well that has just been tested gives way to its neighbor" {
  expect ranked([3, 3, 3, 0, 3, 3, 3, 3])[0] == Well.eider
}

test "an old test of a well that will be open anyway isn't the most useful" {
  expect ranked([9, 3, 3, 3, 3, 3, 3, 3])[0] == Well.dunlin
}

test "with room for every well, the oldest test comes first" {
  expect ranked([1, 1, 1, 1, 1, 2, 1, 1], water_limit: 99_000)[0] == Well.fulmar
}

test "a suspected well ranks as one whose test is 28 days older" {
  (days, first) = each((27, Well.heron), (29, Well.auk))

  // The wells are alike, and there's room for them all.
  var believed = List.filled(8, Estimate.handed_over(Mix { oil: 300 }, 0))
  believed[0] = Estimate.handed_over(Mix { oil: 300 }, days * 24)
  believed[7].set_suspected(:gas, true)
  expect rank(believed, Limits { gas: 1000, water: 1000 }, 0)[0].well == first
}
