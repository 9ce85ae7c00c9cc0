// The three things that a well yields, and how much of them gets through a valve.

pub table Fluid | label: Str | unit: Str {
  oil           | "Oil"      | "bbl"
  gas           | "Gas"      | "Mscf"
  water         | "Water"    | "bbl"
}

// Whole barrels of oil and water, and thousands of cubic feet of gas. A rate is one hour's Mix.
pub data Mix { oil: Size = 0, gas: Size = 0, water: Size = 0 }

pub fn Mix.by(amount: fn(Fluid) -> Size) -> Mix {
  Mix { oil: amount(:oil), gas: amount(:gas), water: amount(:water) }
}

pub fn Mix.amount(self, fluid: Fluid) -> Size {
  match fluid {
    :oil => @oil
    :gas => @gas
    :water => @water
  }
}

pub fn Mix.plus(self, other: Mix) -> Mix {
  Mix { oil: @oil + other.oil, gas: @gas + other.gas, water: @water + other.water }
}

// The change from one amount to another, in whole percent, rounded toward zero.
pub fn percent_change(from: Size, to: Size) -> Int { (to - from) * 100 / max(from, 1) }

// How much of a limit a load takes, in whole percent, rounded up.
pub fn percent_of_limit(load: Size, limit: Size) -> Int {
  claim limit > 0 and (result - 1) * limit < load * 100 <= result * limit

  (load * 100).ceil_div(limit)
}

// How far a valve is open, in percent.
pub type Opening = Int where 0 <= it <= 100

// A well's rate when it's fully open, and the valve that holds it back.
pub data Stream { potential: Mix, opening: Opening }

// The flow is in hundredths of a unit, so that nothing is rounded.
pub fn Stream.hundredths(self, fluid: Fluid) -> Size { @potential.amount(fluid) * @opening }

pub fn streams(potentials: [Mix], valves: [Opening]) -> List<Stream> {
  require potentials.size == valves.size
  claim result.size == valves.size
  claim every i, it in result { it.potential == potentials[i] and it.opening == valves[i] }

  List.filled_by(valves.size, i => Stream { potential: potentials[i], opening: valves[i] })
}

// Oil is rounded down and the rest up, so that rounding never flatters a setting.
pub fn combined_flow(flowing: [Stream]) -> Mix {
  claim 0 <= flowing.sum(it => it.potential.oil * it.opening) - result.oil * 100 < 100
  claim 0 <= result.gas * 100 - flowing.sum(it => it.potential.gas * it.opening) < 100
  claim 0 <= result.water * 100 - flowing.sum(it => it.potential.water * it.opening) < 100

  Mix {
    oil: flowing.sum(it => it.hundredths(:oil)) / 100,
    gas: (flowing.sum(it => it.hundredths(:gas)) + 99) / 100,
    water: (flowing.sum(it => it.hundredths(:water)) + 99) / 100,
  }
}

expect combined_flow(
  streams(
    [Mix { oil: 301, gas: 101, water: 11 }, Mix { oil: 200, gas: 400, water: 600 }],
    [50, 100],
  )
) == Mix { oil: 350, gas: 451, water: 606 }
