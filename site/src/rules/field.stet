// The truth under the seabed, which the console never sees. A field's number decides all of it in
// advance, whatever the engineer does, so two runs of one field can be compared fairly.
import random { Rng }
import ./calendar { run_hours }
import ./fluids { Fluid, Mix, Opening }
import ./optimum { Limits }
import ./upsets { Change, Upset }
import ./wells { Well, well_count }

pub type FieldNumber = Int where 1 <= it <= 9999, "Choose a field from 1 to 9999."

// Planned maintenance, which takes away a quarter of the handling for one fluid.
pub data Outage { fluid: Fluid, from: Size, until: Size }

// `phase` sets where the well is in its slow swell.
data Reservoir { base: Mix, phase: F64, upsets: List<Upset> }

// `reports` are what the deck crew will say. They miss some upsets, and imagine others.
pub type Field {
  pub readonly number: FieldNumber,
  pub readonly outages: List<Outage>,
  pub readonly reports: List<Upset>,
  pub readonly handover_ages: List<Size>,
  reservoirs: List<Reservoir>,
  full_limits: Limits,
}

// Every field has roughly these wells, under different names.
const typical_wells = [
  Mix { oil: 380, gas: 420, water: 380 },
  Mix { oil: 340, gas: 340, water: 640 },
  Mix { oil: 330, gas: 760, water: 280 },
  Mix { oil: 310, gas: 280, water: 780 },
  Mix { oil: 290, gas: 680, water: 380 },
  Mix { oil: 280, gas: 460, water: 600 },
  Mix { oil: 270, gas: 560, water: 480 },
  Mix { oil: 250, gas: 320, water: 660 },
]

pub fn Field.new(number: FieldNumber) -> Field {
  var rng = random.new(number)
  var bases = typical_wells.map(typical => typical)
  rng.shuffle(edit bases)
  all_upsets = draw_upsets(edit rng)

  reservoirs = Well.all.map(well => Reservoir {
    base: Mix.by(fluid => bases[Int(well)].amount(fluid) * rng.between(88, 112) / 100),
    phase: rng.float() * 100.0,
    upsets: all_upsets.filter(it => it.well == well),
  })

  Field {
    number,
    outages: draw_outages(edit rng),
    reports: draw_reports(edit rng, all_upsets),
    handover_ages: List.filled_by(well_count, _ => rng.between(30, 190)),
    full_limits: Limits {
      gas: reservoirs.sum(it => it.base.gas) * 62 / 100 / 50 * 50,
      water: reservoirs.sum(it => it.base.water) * 62 / 100 / 50 * 50,
    },
    reservoirs,
  }
}

// They begin before the run does, so that some of the tests that are handed over are already wrong.
fn draw_upsets(edit rng: Rng) -> List<Upset> {
  var drawn = List<Upset>(), hour = -90
  while hour < run_hours - 24 {
    well = Well.all[rng.below(well_count)]
    change = Change.all[rng.weighted([3.0, 3.0, 2.0, 2.0]) else panic("the weights are positive")]

    // Nothing happens to a well twice, which keeps its rates believable.
    if drawn.any(it => it.well == well and it.change == change) { continue }
    drawn.push(Upset { well, change, hour })
    hour += rng.between(30, 66)
  }

  drawn
}

fn draw_reports(edit rng: Rng, real: [Upset]) -> List<Upset> {
  var reports = List<Upset>()
  for upset in real {
    if upset.hour > 0 and rng.chance(0.6) {
      reports.push(Upset { ..upset, hour: upset.hour + rng.between(4, 10) })
    }
  }

  for _ in 0..2 {
    well = Well.all[rng.below(well_count)]
    change = Change.all[rng.below(Change.all.size)]
    reports.push(Upset { well, change, hour: rng.between(48, run_hours - 48) })
  }

  reports
}

fn draw_outages(edit rng: Rng) -> List<Outage> {
  (first, second) = (24 * rng.between(8, 12), 24 * rng.between(17, 23))
  [
    Outage { fluid: :water, from: first, until: first + 48 },
    Outage { fluid: :gas, from: second, until: second + 48 },
  ]
}

pub fn Field.limits(self, hour: Int) -> Limits {
  Limits {
    gas: @full_limits.gas * @percent_available(:gas, hour) / 100,
    water: @full_limits.water * @percent_available(:water, hour) / 100,
  }
}

fn Field.percent_available(self, fluid: Fluid, hour: Int) -> Size {
  if @outages.any(it => it.fluid == fluid and it.from <= hour < it.until) { 75 } else { 100 }
}

pub fn Field.upsets(self, well: Well) -> List<Upset> { @reservoirs[Int(well)].upsets }

// What each well would really yield in this hour, if it were fully open.
pub fn Field.potentials(self, hour: Int) -> List<Mix> {
  @reservoirs.map(reservoir => Mix.by(fluid => reservoir.rate(fluid, hour)))
}

table daily_aging(fluid: Fluid) -> F64 {
  :oil   => -0.003
  :gas   => 0.001
  :water => 0.003
}

fn Reservoir.rate(self, fluid: Fluid, hour: Int) -> Size {
  days = F64(hour) / 24.0
  phase = @phase * F64(Int(fluid) + 1)
  swell = 0.05 * (days * 0.45 + phase).sin() + 0.012 * (days * 3.1 + phase * 1.7).sin()

  var rate = F64(@base.amount(fluid)) * (1.0 + daily_aging(fluid) * days + swell)
  for upset in @upsets { rate *= upset.factor(fluid, hour) }
  rate.round().to_int_clamped(0, 1_000_000)
}

// What the test tank reads for a well. It's out by a percent or two, and by more at a low flow.
pub fn Field.tank_reading(self, well: Well, opening: Opening, hour: Int) -> Mix {
  var rng = random.stream(@number, hour)
  fraction = F64(opening) / 100.0
  Mix.by(fluid => {
    rate = F64(@reservoirs[Int(well)].rate(fluid, hour))
    error = (rng.float() * 2.0 - 1.0) * 0.02 * fraction.sqrt()
    (rate * (fraction + error)).round().to_int_clamped(0, 1_000_000)
  })
}
