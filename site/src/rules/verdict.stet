// How the valves, as they're set, compare with the advice.
import ./desk { Desk }
import ./fluids { Mix }
import ./optimum { Limits }
import ./plan { Plan }
import ./plant
import ./wells { Well }

// What the advice keeps the gas and water to.
pub type Aim = below_limits | within_limits

// The gain is in barrels an hour.
pub type Verdict =
  | as_advised
  | cut_back(well: Well, spoils_test: Bool)
  | move(valves: Int, gain: Int)
  | as_good
  | ease_off(Aim)

// `as_set` and `advice` are the desk's forecast and its advice, which the page already has.
pub fn Verdict.of(desk: Desk, as_set: Mix, advice: Plan) -> Verdict {
  moving = Well.all.filter(it => advice.streams[Int(it)].opening != desk.manifold.opening(it))
  if moving.is_empty() { return :as_advised }
  if moving.first_where(it => desk.is_held(it)) is some(well) {
    return :cut_back(well, moving.any(it => desk.manifold.is_testing(it)))
  }

  advised = advice.flow()
  gain = advised.oil - plant.saleable_oil(as_set, desk.limits)
  if gain > 0 { return :move(moving.size, gain) }

  aim = Aim.of(desk, advised)
  if aim.is_met(as_set, desk.limits) { :as_good } else { :ease_off(aim) }
}

// Steps that use the spare 1% mustn't be offered as a way to keep it.
fn Aim.of(desk: Desk, advised: Mix) -> Aim {
  uses_headroom = desk.advises_in_steps and not plan.leaves_headroom(advised, desk.limits)
  if uses_headroom { :within_limits } else { :below_limits }
}

fn Aim.is_met(self, flow: Mix, limits: Limits) -> Bool {
  match self {
    :below_limits => plan.leaves_headroom(flow, limits)
    :within_limits => plan.keeps_limits(flow, limits)
  }
}
