// The keyboard's shortcuts.
import widgets/shortcuts { Command }
import ./session

pub type Action = toggle_clock | step | apply_advice | test_best

pub const all: List<Command<Action>> = [
  Command { id: Action.toggle_clock, label: "Run or pause", keys: "r" },
  Command { id: Action.step, label: "Run one hour", keys: "h" },
  Command { id: Action.apply_advice, label: "Apply the advice", keys: "a" },
  Command { id: Action.test_best, label: "Test the best well, if the tank is free", keys: "t" },
]

var listener = shortcuts.Listener()

pub fn hear(key: KeyEvent) {
  chosen = @listener.press(key, all) else return
  if session.run.is_over() { return }
  match chosen {
    :toggle_clock => session.toggle_clock()
    :step => session.step()
    :apply_advice => session.give(:apply_advice)
    :test_best => test_best()
  }
}

fn test_best() {
  session.catch_up()
  if session.desk.manifold.test is not none { return }
  best = session.desk.prospects().first() else return
  session.give(:start_test(best.well))
}
