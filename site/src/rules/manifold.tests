fn half_open() -> Manifold { Manifold(List.filled(well_count, 50)) }

// The hours at which a test settled.
fn run_for(edit manifold: Manifold, hours: Int) -> List<Int> {
  var settled_at = List<Int>()
  for _ in 0..hours {
    if manifold.pass_hour() is not none { settled_at.push(manifold.hour()) }
  }

  settled_at
}

test "a test settles once, after its well's own settling time" {
  var manifold = half_open()
  _ = run_for(edit manifold, 3)
  expect manifold.start_test(:curlew)
  expect run_for(edit manifold, 30) == [11]
}

test "the tank takes one well at a time" {
  var manifold = half_open()
  expect manifold.start_test(:auk)
  expect not manifold.start_test(:brant) and not manifold.start_test(:auk)
  expect manifold.stop_test()?.well == Well.auk
  expect manifold.start_test(:brant)
}

test "a valve that's moved and moved back in the last hour still spoils the test" {
  var manifold = half_open()
  _ = manifold.start_test(:curlew)
  _ = run_for(edit manifold, 7)
  expect manifold.set_valve(:curlew, 51)?.well == Well.curlew
  expect manifold.set_valve(:curlew, 50) is none
  expect run_for(edit manifold, 30) == []
}

test "moving another valve, or setting this one where it is, spoils nothing" {
  var manifold = half_open()
  _ = manifold.start_test(:curlew)
  expect manifold.set_valve(:auk, 0) is none and manifold.set_valve(:curlew, 50) is none
  expect run_for(edit manifold, 30) == [8]
}

test "a shut well is opened for its test" {
  var manifold = half_open()
  _ = manifold.set_valve(:eider, 0)
  _ = manifold.start_test(:eider)
  expect manifold.opening(:eider) == 30
}
