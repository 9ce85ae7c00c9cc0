// What the rules' tests share: setting a run up, and playing drawn moves in it.
import ./field { FieldNumber }
import ./run { Order, Run }
import ./wells { Well }

pub const both_on_auto = [Order.auto_valves(true), Order.auto_tests(true)]

pub fn queueing(wells: [Well]) -> List<Order> { wells.map(it => Order.set_queued(it, true)) }

pub fn locking(wells: [Well]) -> List<Order> { wells.map(it => Order.set_locked(it, true)) }

// A run that has had these orders, and is still in its first hour.
pub fn after(orders: [Order], field: FieldNumber = 8) -> Run {
  var trial = Run(field)
  for order in orders { trial.obey(order) }
  trial
}

pub fn run_to(edit trial: Run, hour: Int) {
  while trial.hour() < hour { trial.pass_hour() }
}

// A drawn move is an order, and a number that decides how many hours pass after it.
pub type Move = (Order, u8)

// The two ways in which a run changes.
pub type Step = give(Order) | pass_hour

// The first `most` moves, a step at a time. The waits, in hours, go from `shortest` to `longest`.
pub fn steps_of(moves: [Move], most: Int = 12, shortest: Int = 0, longest: Int = 11) -> List<Step> {
  moves[..min(moves.size, most)].flat_map(((order, drawn)) => {
    wait = shortest + Int(drawn) % (longest - shortest + 1)
    [Step.give(order)] + List.filled(wait, Step.pass_hour)
  })
}

pub fn take_step(edit trial: Run, step: Step) {
  match step {
    :give(order) => trial.obey(order)
    :pass_hour => trial.pass_hour()
  }
}

pub fn play(field: FieldNumber, steps: [Step]) -> Run {
  var trial = Run(field)
  for step in steps { take_step(edit trial, step) }
  trial
}
