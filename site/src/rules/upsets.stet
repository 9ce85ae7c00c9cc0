// The sudden changes that an aging well goes through.
import ./fluids { Fluid }
import ./wells { Well }

// Each of the numbers is how much the well's rate is multiplied by.
pub table Change | label: Str       | oil: F64 | gas: F64 | water: F64 {
  water_in       | "Water broke in" | 0.75     | 0.9      | 2.0
  gas_in         | "Gas broke in"   | 0.8      | 2.0      | 0.95
  water_eased    | "Water eased"    | 1.25     | 1.05     | 0.5
  gas_eased      | "Gas eased"      | 1.2      | 0.5      | 1.0
}

pub fn Change.factor(self, fluid: Fluid) -> F64 {
  match fluid {
    :oil => @oil
    :gas => @gas
    :water => @water
  }
}

pub data Upset { well: Well, change: Change, hour: Int }

const onset_hours = 10.0

// An upset builds up over some hours, and then it stays.
pub fn Upset.factor(self, fluid: Fluid, hour: Int) -> F64 {
  progress = (F64(hour - @hour) / onset_hours).clamp(0.0, 1.0)
  1.0 + (@change.factor(fluid) - 1.0) * progress
}

test "an upset starts at its hour, and takes ten hours to build" {
  upset = Upset { well: :auk, change: :water_in, hour: 20 }
  expect [0, 20, 25, 30, 500].map(hour => upset.factor(:water, hour)) == [1.0, 1.0, 1.5, 2.0, 2.0]
}
