// The run in progress, and the clock that drives it.
import ./rules/field { FieldNumber }
import ./rules/run { Order, Run }

const first_field: FieldNumber = 8

pub table Speed | label: Str | tick: Duration | hours_a_tick: Size {
  slow          | "1×"       | 250ms          | 1
  brisk         | "3×"       | 250ms / 3      | 1
  fast          | "9×"       | 250ms / 3      | 3
}

pub var run = Run(first_field)
pub var is_running = false
pub var speed = Speed.slow

pub live desk = @run.desk
pub live hour = @run.hour()

pub fn give(order: Order) { @run.obey(order) }

pub fn set_speed(chosen: Speed) { @speed = chosen }

pub fn toggle_clock() { @is_running = not @is_running and not @run.is_over() }

pub fn pause() { @is_running = false }

pub fn step() {
  pause()
  pass_hour()
}

fn pass_hour() {
  @run.pass_hour()
  if @run.is_over() { pause() }
}

task keep_time {
  run while @is_running

  loop {
    await sleep(@speed.tick)
    for _ in 0..@speed.hours_a_tick {
      if @is_running { pass_hour() }
    }
  }
}
