// A card for each well, with its estimate, its valve and its way into the test tank.
import icons { Icon }
import ../rules/calendar
import ../rules/desk { Desk }
import ../rules/estimates { Estimate, Suspect, suspicion_days }
import ../rules/fluids { Fluid, Mix, Opening }
import ../rules/manifold { least_test_opening }
import ../rules/wells { Well }
import ../session
import ./chart
import ./focus
import ./slider { Slider }

const stale_hours = 120
const notable_drift_percent = 8

// Every well's bars share one scale for each fluid, so that they can be compared.
table full_bar(fluid: Fluid) -> Int {
  :oil => 500
  else => 1600
}

pub view WellCards() {
  <section class="wells" aria-label="Wells">
    for well in Well.all { <WellCard well={well}/> }
    <p class="legend">
      "The rates are estimates for an hour with the valve fully open. A white tick marks the last test, and ▲ or ▼ a drift from it."
    </p>
  </section>
}

view WellCard(well: Well) {
  live estimate = session.desk.estimates[Int(well)]
  live age = @estimate.age(session.hour)

  <article
    class="well panel"
    id="well-{well.name}"
    class.testing={session.desk.manifold.is_testing(well)}
  >
    <div>
      <h3>{well.label}</h3>
      <p class="age" class.stale={@age >= stale_hours}>
        if @age == 0 { "Just tested" } else { "Tested {calendar.span(@age)} ago" }
      </p>
    </div>
    <dl tabindex="0" data-tip={last_test(@estimate.tested)}>
      for fluid in Fluid.all { <Rate estimate={@estimate} fluid={fluid}/> }
    </dl>
    <Valve well={well}/>
    <Suspicions well={well}/>
    <div class="tank" id="tank-{well.name}" tabindex={focus.keeper}>
      <TestButton well={well}/>
      <QueueButton well={well}/>
    </div>
  </article>
}

fn last_test(found: Mix) -> Text {
  rates = Fluid.all.map(it => "{it.name} at {found.amount(it).with_commas()} {it.unit}/h")
  "Its last test found {rates[0]}, {rates[1]} and {rates[2]}."
}

view Rate(estimate: Estimate, fluid: Fluid) {
  live rate = estimate.potential.amount(fluid)
  live tested = estimate.tested.amount(fluid)
  live drift = fluids.percent_change(@tested, @rate)

  <div class="rate {fluid.name}">
    <dt>
      {fluid.label}
      if @drift.abs() >= notable_drift_percent {
        <small>
          if @drift > 0 { "▲{@drift}%" } else { "▼{-@drift}%" }
        </small>
      }
    </dt>
    <dd>{@rate.with_commas()}</dd>
    <dd class="bar" aria-hidden="true">
      <span style.width="{chart.percent(@rate, full_bar(fluid))}%"></span>
      <i style.left="{chart.percent(@tested, full_bar(fluid))}%"></i>
    </dd>
  </div>
}

view Valve(well: Well) {
  live opening = session.desk.manifold.opening(well)
  live advised: Opening = session.advice.streams[Int(well)].opening
  live is_locked = session.desk.locked.has(well)
  live differs = @advised != @opening and not session.run.is_over()

  <div class="valve">
    <b>
      if @opening == 0 { "Shut" } else { "{@opening}%" }
    </b>
    <button
      class="ghost icon small"
      aria-label="Lock {well.label}'s valve"
      aria-pressed={@is_locked}
      data-tip="The advice works around a locked valve."
      disabled={session.run.is_over()}
      on.click={session.give(:set_locked(well, not @is_locked))}
    >
      <Icon name={if @is_locked { icons.lock } else { icons.lock_open }}/>
    </button>
    <Slider
      aria-label="{well.label}'s valve"
      disabled={session.run.is_over()}
      opening={@opening}
      on.move={session.give(:set_valve(well, value))}
    />
    <p class="advised" class.differs={@differs}>
      if session.run.is_over() {
        "Final setting"
      } else if @differs {
        if @advised == 0 { "Advice: shut" } else { "Advice: {@advised}%" }
      } else if session.desk.manifold.is_testing(well) {
        "Keep it still"
      } else if @is_locked {
        "Locked"
      } else {
        "As advised"
      }
    </p>
  </div>
}

view Suspicions(well: Well) {
  live suspected = Suspect.all.filter(it => session.desk.suspects(well, it))

  <div class="suspicions">
    <p class.any={not @suspected.is_empty()}>
      match @suspected {
        [] => "Suspect its…"
        [only] => "{only.fluid.label} suspected"
        else => "Both suspected"
      }
    </p>
    for suspect in Suspect.all {
      <button
        class="small {suspect.name}"
        aria-label="Suspect {suspect.name} in {well.label}"
        aria-pressed={@suspected.has(suspect)}
        data-tip="The console doubts a suspected fluid, and the oil, as if the last test were {suspicion_days} days older."
        disabled={session.run.is_over()}
        on.click={session.give(:set_suspected(well, suspect, not @suspected.has(suspect)))}
      >
        {suspect.fluid.label}
      </button>
    }
  </div>
}

// What a test would do to this well's valve, if anything.
fn test_tip(desk: Desk, well: Well) -> Text? {
  if desk.manifold.opening(well) >= least_test_opening { return none }
  opens = "This opens the valve to {least_test_opening}%."
  earlier = desk.would_go_back_to(well) else return opens
  setting = if earlier == 0 { "shut" } else { "{earlier}%" }
  "{opens} It's locked, so it goes back to {setting} when the test counts or is stopped."
}

view TestButton(well: Well) {
  if session.desk.manifold.test is some(test) and test.well == well {
    <p
      class="settling"
      style.--done="{chart.percent(session.hour - test.started, well.settling_hours)}%"
    >
      "{test.due() - session.hour} h to settle"
    </p>
  } else {
    <button
      class="small test"
      aria-label="Test {well.label}"
      data-tip={test_tip(session.desk, well)}
      disabled={session.run.is_over()}
      on.click={session.start_test(well)}
    >
      <Icon name={icons.flask_conical}/>"Test "<span class="muted">"{well.settling_hours} h"</span>
    </button>
  }
}

view QueueButton(well: Well) {
  <button
    class="small test"
    aria-label="Queue {well.label}"
    data-tip="This tests the well as soon as the tank is free, and there's room for it."
    disabled={not session.desk.can_queue(well)}
    on.click={
      session.give(:set_queued(well, true))
      focus.pass_on(event, "tank-{well.name}")
    }
  >
    <Icon name={icons.list_plus}/>
    if session.desk.queue.has(well) { "Queued" } else { "Queue" }
  </button>
}
