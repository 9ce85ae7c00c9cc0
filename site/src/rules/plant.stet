// What the platform does with the flow that reaches it.
import ./fluids { Mix, Opening }
import ./optimum { Limits }

// An overloaded separator leaves gas or water in the oil. Each 1% over a limit spoils this many
// percent of it, which is more than the extra flow brings, so going over never pays.
pub const spoilage = 2

pub fn saleable_oil(flow: Mix, limits: Limits) -> Size {
  claim result <= flow.oil
  claim if flow.gas <= limits.gas and flow.water <= limits.water { result == flow.oil }

  // An overload never sells more than the same flow would, if it were all cut back to the limit.
  claim result * flow.gas <= flow.oil * limits.gas or flow.gas <= limits.gas
  claim result * flow.water <= flow.oil * limits.water or flow.water <= limits.water

  min(unspoiled(flow.oil, flow.gas, limits.gas), unspoiled(flow.oil, flow.water, limits.water))
}

fn unspoiled(oil: Size, load: Size, limit: Size) -> Size {
  if load <= limit { return oil }
  if limit == 0 { return 0 }
  oil * max(limit - spoilage * (load - limit), 0) / limit
}

// The oil that would be sold from these wells in an hour, at these openings.
pub fn sales(potentials: [Mix], valves: [Opening], limits: Limits) -> Size {
  saleable_oil(fluids.combined_flow(fluids.streams(potentials, valves)), limits)
}

test "the worse of two overloads decides how much is spoiled" {
  limits = Limits { gas: 1000, water: 2000 }
  expect saleable_oil(Mix { oil: 500, gas: 1000, water: 2000 }, limits) == 500
  expect saleable_oil(Mix { oil: 500, gas: 1050, water: 2200 }, limits) == 400
  expect saleable_oil(Mix { oil: 500, gas: 1200, water: 2200 }, limits) == 300
  expect saleable_oil(Mix { oil: 500, gas: 5000, water: 0 }, limits) == 0
}
