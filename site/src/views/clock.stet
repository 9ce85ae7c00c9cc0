// The time, the controls that move it, and a strip of the four weeks.
import icons { Icon }
import ../rules/calendar { run_hours, run_weeks, week_hours }
import ../rules/field { Outage }
import ../session { Speed }
import ./chart

pub view Controls() {
  live is_over = session.run.is_over()

  <div class="controls">
    <p class="sold"><b>{session.run.sold().with_commas()}</b>" bbl sold"</p>
    <p class="time" role="timer">
      if @is_over { "Run complete" } else { {calendar.stamp(session.hour)} }
    </p>
    <button class="primary play" disabled={@is_over} on.click={session.toggle_clock()}>
      if session.is_running {
        <Icon name={icons.pause}/>"Pause"
      } else {
        <Icon name={icons.play}/>"Run"
      }
    </button>
    <button disabled={@is_over} aria-label="Run one hour" on.click={session.step()}>"+1 h"</button>
    <div class="segmented" role="group" aria-label="Speed">
      for speed in Speed.all {
        <button aria-pressed={session.speed == speed} on.click={session.set_speed(speed)}>
          {speed.label}
        </button>
      }
    </div>
  </div>
}

// A week's label takes up to this much of the strip.
const label_hours = 48

// How many hours into its week a label has to stand, to be clear of any maintenance.
fn label_indent(week: Int, outages: [Outage]) -> Int {
  start = (week - 1) * week_hours
  in_the_way =
    outages.first_where(it => it.from < start + label_hours and start < it.until) else return 0
  in_the_way.until - start
}

pub view Timeline() {
  <div class="timeline">
    <div class="elapsed" style.width="{chart.percent(session.hour, run_hours)}%"></div>
    for week in 1..=run_weeks {
      indent = label_indent(week, session.run.field.outages)
      <span class="week" style.--indent="{chart.percent(indent, week_hours)}%">
        <span>"Week {week}"</span>
      </span>
    }
    for outage in session.run.field.outages key outage.from {
      <span
        class="outage {outage.fluid.name}"
        style.left="{chart.percent(outage.from, run_hours)}%"
        style.width="{chart.percent(outage.until - outage.from, run_hours)}%"
        tabindex="0"
        data-tip="Maintenance takes a quarter of the {outage.fluid.name} handling on days {calendar.day(outage.from)} and {calendar.day(outage.until - 1)}."
      >
        <span>"{outage.fluid.label} −25%"</span>
      </span>
    }
  </div>
}
