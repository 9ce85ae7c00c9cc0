// Other ways to have run the same field. Each follows the valve advice, and they differ only in
// which wells they test.
import ./field { FieldNumber }
import ./run { Run }
import ./wells { Well, well_count }

pub table Rival | label: Str {
  console       | "Testing what the console picks"
  rotation      | "Testing each well in turn"
  untested      | "Never testing"
}

pub fn Rival.oil_sold(self, number: FieldNumber) -> Int {
  var trial = Run(number)
  trial.obey(:auto_valves(true))
  trial.obey(:auto_tests(self == :console))
  while not trial.is_over() {
    if self == :rotation and trial.desk.manifold.test is none {
      trial.obey(:start_test(Well.all[trial.desk.tests.size % well_count]))
    }

    trial.pass_hour()
  }

  trial.sold()
}

test "over many fields, the console's picks beat a rota, and a rota beats not testing" {
  set_time_limit(120s)
  sold = Rival.all.map(rival => List.filled_by(12, i => rival.oil_sold(i + 1)).sum())
  expect sold[0] > sold[1] > sold[2]
}

// The help says so.
test "over many fields, testing the well that the deck reports on beats the console" {
  set_time_limit(120s)
  var gained = 0
  for number in 1..=24 {
    var trial = Run(number)
    trial.obey(:auto_valves(true))
    trial.obey(:auto_tests(true))
    while not trial.is_over() {
      heard = trial.field.reports.filter(it => it.hour == trial.hour())
      for report in heard { trial.obey(:start_test(report.well)) }
      trial.pass_hour()
    }

    gained += trial.sold() - Rival.console.oil_sold(number)
  }

  expect gained > 0
}
