fn stream(oil: Size, gas: Size, water: Size, opening: fluids.Opening) -> Stream {
  Stream { potential: Mix { oil, gas, water }, opening }
}

test "a reading is shared by each well's flow through its valve" {
  believed = [stream(100, 300, 0, 100), stream(600, 200, 400, 50), stream(900, 900, 900, 0)]
  expect allocate(Mix { oil: 800, gas: 40, water: 77 }, believed).shares
    == [Mix { oil: 200, gas: 30, water: 0 }, Mix { oil: 600, gas: 10, water: 77 }, Mix {}]
}

test "a barrel that can't be split still goes to a well" {
  expect apportion(100, [1, 1, 1]) == [33, 33, 34]
}

test "water that no well is believed to make goes to the open ones" {
  believed = [stream(100, 0, 0, 100), stream(100, 0, 0, 0), stream(100, 0, 0, 40)]
  expect allocate(Mix { water: 10 }, believed).shares.map(it => it.water) == [5, 0, 5]
}

test "a reading with every well shut is shared evenly" {
  believed = [stream(100, 0, 0, 0), stream(900, 0, 0, 0)]
  expect allocate(Mix { oil: 10 }, believed).shares.map(it => it.oil) == [5, 5]
}

test "periods add up well by well" {
  first = allocate(Mix { oil: 30 }, [stream(1, 0, 0, 100), stream(2, 0, 0, 100)])
  second = allocate(Mix { oil: 7, gas: 4 }, [stream(1, 1, 0, 100), stream(2, 0, 0, 0)])
  both = Allocation.empty(2).plus(first).plus(second)
  expect both.measured == Mix { oil: 37, gas: 4 }
  expect both.shares == [Mix { oil: 17, gas: 4 }, Mix { oil: 20 }]
}
