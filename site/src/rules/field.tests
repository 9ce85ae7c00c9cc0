test "a field's number decides it" {
  expect Field(7).potentials(300) == Field(7).potentials(300)
  expect Field(7).potentials(300) != Field(8).potentials(300)
}

test "every field has too little handling to open all its wells" (number: FieldNumber) {
  field = Field(number)
  all = field.potentials(0)
  expect all.sum(it => it.gas) > field.limits(0).gas
  expect all.sum(it => it.water) > field.limits(0).water
}

test "no well dies or runs wild" (number: FieldNumber, hour: u16) {
  for well in Field(number).potentials(Int(hour) % run_hours) {
    expect Fluid.all.all(fluid => 50 <= well.amount(fluid) <= 2500)
  }
}

test "an outage takes a quarter of one limit, for just its two days" (number: FieldNumber) {
  field = Field(number)
  full = field.limits(0)
  [water, gas] = field.outages else panic("there are two outages")
  expect field.limits(water.from - 1) == full and field.limits(water.from + 48) == full
  expect field.limits(water.from) == Limits { ..full, water: full.water * 3 / 4 }
  expect field.limits(gas.from + 47) == Limits { ..full, gas: full.gas * 3 / 4 }
}

test "the tank reads the flow through the valve, to within 3%" (number: FieldNumber, well: Well) {
  field = Field(number)
  truth = field.potentials(100)[Int(well)]
  reading = field.tank_reading(well, 50, 100)
  for fluid in Fluid.all {
    expect (reading.amount(fluid) * 2 - truth.amount(fluid)).abs()
      <= truth.amount(fluid) * 3 / 100 + 2
  }
}
