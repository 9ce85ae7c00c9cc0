// What the console believes each well would yield if it were fully open. A belief starts from the
// well's last test, and is bent to agree with the meters. An older test bends further.
import ./fluids { Fluid, Mix, Opening }
import ./manifold { Settled }

// What the engineer can suspect of having changed since a well's last test.
pub table Suspect | fluid: Fluid {
  gas             | :gas
  water           | :water
}

// `tested` is what the last test found, and `potential` is that, reconciled with the meters since.
pub type Estimate {
  pub readonly tested: Mix,
  pub readonly tested_at: Int,
  pub readonly potential: Mix,
  pub readonly suspected: List<Suspect> = [],
}
  // No estimate falls below 35% of its last test.
  claim every fluid: Fluid { @potential.amount(fluid) >= @tested.amount(fluid) * 35 / 100 }

pub spec fn Estimate.has_same_test(self, other: Estimate) -> Bool {
  @tested == other.tested and @tested_at == other.tested_at
}

// Whether these are the rates with the valve fully open, to the unit below.
pub spec fn is_scaled_up(rates: Mix, in_tank: Mix, opening: Opening) -> Bool {
  every fluid: Fluid {
    0 <= in_tank.amount(fluid) * 100 - rates.amount(fluid) * opening < opening
  }
}

// A test from before the run began.
pub fn Estimate.handed_over(tested: Mix, hours_old: Size) -> Estimate {
  Estimate { tested, tested_at: -hours_old, potential: tested }
}

// The tank measures the flow through the valve, so this scales it up to a fully open one. Nothing
// is suspected of a new test.
pub fn Estimate.from_test(settled: Settled, in_tank: Mix) -> Estimate {
  claim is_scaled_up(result.tested, in_tank, settled.test.opening)
  claim result.tested_at == settled.test.due() and result.potential == result.tested
  claim result.suspected.is_empty()

  tested = Mix.by(fluid => in_tank.amount(fluid) * 100 / settled.test.opening)
  Estimate { tested, tested_at: settled.test.due(), potential: tested }
}

pub fn Estimate.age(self, hour: Int) -> Int { hour - @tested_at }

pub fn Estimate.set_suspected(edit self, suspect: Suspect, is_suspected: Bool) {
  claim @has_same_test(old self) and @potential == old @potential
  claim every it: Suspect {
    @suspected.has(it) == if it == suspect { is_suspected } else { (old @suspected).has(it) }
  }

  @suspected.retain(it => it != suspect)
  if is_suspected { @suspected.push(suspect) }
}

pub const suspicion_days = 28

// How old the last test is taken to be, in hours. More gas or water comes at the oil's expense, so
// suspecting either casts doubt on the oil too.
pub fn Estimate.doubted_age(self, fluid: Fluid, hour: Int) -> Int {
  is_doubted = @suspected.any(it => fluid == it.fluid or fluid == :oil)
  @age(hour) + if is_doubted { suspicion_days * 24 } else { 0 }
}

// How far a test may be out when it's new, and how far a well drifts in a day, as fractions.
const test_error = 0.02

table daily_drift(fluid: Fluid) -> F64 {
  :oil   => 0.05
  :gas   => 0.11
  :water => 0.12
}

// How far the well may have strayed from its last test, as a standard deviation. A dry well can
// still turn wet, so the doubt about gas and water grows with the well's oil too.
pub fn Estimate.doubt(self, fluid: Fluid, hour: Int) -> F64 {
  scale = F64(@tested.amount(fluid) + @tested.oil) / 2.0
  days = F64(@doubted_age(fluid, hour)) / 24.0
  (test_error.powi(2) + daily_drift(fluid).powi(2) * days).sqrt() * max(scale, 1.0)
}

// Moves the estimates so that, through these valves, they explain what the meters measured.
pub fn reconcile(edit estimates: List<Estimate>, valves: [Opening], measured: Mix, hour: Int) {
  require estimates.size == valves.size
  claim estimates.size == valves.size
  claim every i, it in estimates { it.has_same_test((old estimates)[i]) }
  claim every i, it in estimates { it.suspected == (old estimates)[i].suspected }

  oil = reconciled(estimates, valves, :oil, measured.oil, hour)
  gas = reconciled(estimates, valves, :gas, measured.gas, hour)
  water = reconciled(estimates, valves, :water, measured.water, hour)
  for i in 0..valves.size {
    estimates[i].potential = Mix { oil: oil[i], gas: gas[i], water: water[i] }
  }
}

// No well is believed to have fallen below this part of its last test, in percent.
const least_believable = 35

// A well that would fall further than is believable stops there, and the others share the rest.
fn reconciled(
  estimates: [Estimate],
  valves: [Opening],
  fluid: Fluid,
  measured: Size,
  hour: Int,
) -> List<Size> {
  claim result.size == estimates.size
  claim every i, it in estimates {
    result[i] >= it.tested.amount(fluid) * least_believable / 100
  }

  var rates = estimates.map(it => it.potential.amount(fluid))
  var variances = estimates.map(it => it.doubt(fluid, hour).powi(2))
  loop {
    corrections = share_gap(rates, variances, valves, measured)
    var has_stopped_one = false
    for i, correction in corrections {
      least = estimates[i].tested.amount(fluid) * least_believable / 100
      corrected = rates[i] + correction
      if corrected < least { (variances[i], has_stopped_one) = (0.0, true) }
      rates[i] = max(corrected, least)
    }

    if not has_stopped_one { return rates }
  }
}

// This is weighted least squares: each well takes a part of the gap in proportion to the variance
// of its own flow. A shut well has no flow, so the meters say nothing about it.
fn share_gap(rates: [Size], variances: [F64], valves: [Opening], measured: Size) -> List<Int> {
  open = valves.map(it => F64(it) / 100.0)
  var gap = F64(measured), total_variance = 0.0
  for i, rate in rates {
    gap -= F64(rate) * open[i]
    total_variance += variances[i] * open[i].powi(2)
  }

  // The meters read whole units. Behind a valve that's barely open, one unit would look like many.
  if gap.abs() < 1.0 or total_variance == 0.0 { return List.filled(rates.size, 0) }

  List.filled_by(
    rates.size,
    i => (gap * variances[i] * open[i] / total_variance).round().to_int_clamped(),
  )
}
