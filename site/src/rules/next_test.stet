// Works out which test is worth the most. A test is only useful if its result could change a valve,
// so the best one is of a doubtful well that's close to the line between open and shut.
import ./estimates { Estimate }
import ./fluids { Fluid }
import ./optimum { Limits, Prices }
import ./wells { Well }

// `worth` is the oil, in barrels an hour, that knowing this well's true rates is expected to gain.
pub data Prospect { well: Well, worth: F64 }

// Every well, with the most useful test first. A tie goes to the older test.
pub fn rank(believed: [Estimate], limits: Limits, hour: Int) -> List<Prospect> {
  prices = optimum.solve(believed.map(it => it.potential), limits).prices
  Well.all
    .map(well => Prospect { well, worth: worth(believed[Int(well)], prices, hour) })
    .sorted_by(it => (-it.worth, -believed[Int(it.well)].doubted_age(:oil, hour)))
}

// Wells jump as well as drift, so one that's far from the line crosses it more often than a bell
// curve allows. Over 200 fields, doubling the curve's width sold the most oil.
const allowance_for_jumps = 2.0

fn worth(estimate: Estimate, prices: Prices, hour: Int) -> F64 {
  spread = allowance_for_jumps
    * uncertainty(estimate, :oil, hour)
      .hypot(prices.gas * uncertainty(estimate, :gas, hour))
      .hypot(prices.water * uncertainty(estimate, :water, hour))
  spread * normal_loss(prices.margin(estimate.potential).abs() / spread)
}

// What the meters have pinned on a well is only a guess, so that adds to the doubt about it.
fn uncertainty(estimate: Estimate, fluid: Fluid, hour: Int) -> F64 {
  unconfirmed = estimate.potential.amount(fluid) - estimate.tested.amount(fluid)
  estimate.doubt(fluid, hour).hypot(F64(unconfirmed))
}

// How far, on average, a standard normal variable goes beyond z. Here that's how far a well's
// margin turns out to be on the other side of zero from where it was thought to be.
fn normal_loss(z: F64) -> F64 {
  density = (-z * z / 2.0).exp() * 0.3989422804014327
  tail = (z / 2.0.sqrt()).erfc() / 2.0
  max(density - z * tail, 0.0)
}
