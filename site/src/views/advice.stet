// What the console suggests: how to set the valves, and which well to test next.
import icons { Icon }
import ../commands
import ../rules/fluids { Mix }
import ../rules/next_test { Prospect }
import ../rules/plan { step_percent }
import ../rules/plant
import ../rules/wells { Well }
import ../session
import ./test_queue { TestQueue }

pub view ValveAdvice() {
  live as_set = session.desk.forecast()
  live advised = session.advice.flow()
  live gain = @advised.oil - plant.saleable_oil(@as_set, session.desk.limits)
  live moving = Well.all.filter(well => {
    session.advice.streams[Int(well)].opening != session.desk.manifold.opening(well)
  })

  live is_within_limits = plan.keeps_limits(@as_set, session.desk.limits)

  // Steps that use the spare 1% mustn't be offered as a way to keep it.
  live steps_use_headroom =
    session.desk.advises_in_steps and not plan.leaves_headroom(@advised, session.desk.limits)

  <section class="panel" id="valve-advice">
    <header>
      <h2>"Valve advice"</h2>
      <Switch
        text="Auto"
        label="Automatic valves"
        is_on={session.run.has_auto_valves}
        on.switch={session.give(:auto_valves(value))}
      />
    </header>
    <p class="headline">
      if @moving.is_empty() {
        "The valves are as advised."
      } else if @moving.first_where(well => session.desk.is_held(well)) is some(well) {
        <span class="alarm">
          "The held valves alone break a limit, so {well.label} has to close further."
          if @moving.any(it => session.desk.manifold.is_testing(it)) { " That spoils the test." }
        </span>
      } else if @gain > 0 {
        "Move {@moving.size.with_noun("valve", "valves")} to sell "
        <b>"{@gain.with_commas()} bbl/h"</b>
        " more."
      } else if plan.leaves_headroom(@as_set, session.desk.limits)
          or @steps_use_headroom and @is_within_limits {
        "The valves are as good as advised."
      } else if @steps_use_headroom {
        "Ease off, to keep within the limits."
      } else {
        "Ease off, to keep 1% below the limits."
      }
    </p>
    <div class="forecasts">
      <Forecast label="As set" flow={@as_set}/>
      <Forecast label="Advised" flow={@advised}/>
    </div>
    <div class="actions" id="valve-actions" tabindex="-1">
      <button
        class="suggested"
        disabled={@moving.is_empty()}
        on.click={
          session.give(:apply_advice)
          commands.pass_focus_on(event, "valve-actions")
        }
      >
        <Icon name={icons.sliders_horizontal}/>"Apply the advice"
      </button>
      <Switch
        text="Steps of {step_percent}%"
        is_on={session.desk.advises_in_steps}
        on.switch={session.give(:set_steps(value))}
      />
    </div>
  </section>
}

// What a setting would give, going by the estimates.
view Forecast(label: Str, flow: Mix) {
  live limits = session.desk.limits

  <p class="forecast">
    <span class="muted">{label}</span>
    <span class="oil">"{plant.saleable_oil(flow, @limits).with_commas()} bbl/h"</span>
    <span class="gas" class.alarm={flow.gas > @limits.gas}>
      "gas {fluids.percent_of_limit(flow.gas, @limits.gas)}%"
    </span>
    <span class="water" class.alarm={flow.water > @limits.water}>
      "water {fluids.percent_of_limit(flow.water, @limits.water)}%"
    </span>
  </p>
}

pub view TestAdvice() {
  live prospects = session.desk.prospects()

  // It takes the focus from a button that goes as it's pressed.
  <section class="panel" id="test-advice" tabindex="-1">
    <header>
      <h2>"Most useful next test"</h2>
      <Switch
        text="Auto"
        label="Automatic tests"
        is_on={session.run.has_auto_tests}
        on.switch={session.give(:auto_tests(value))}
      />
    </header>
    <ol
      tabindex="0"
      data-tip="The oil that each test is expected to gain. That's most for a doubtful well that's close to the line between open and shut."
    >
      for rank, prospect in @prospects[..min(@prospects.size, 3)] key rank {
        <Ranked prospect={prospect} most={@prospects[0].worth}/>
      }
    </ol>
    if session.desk.manifold.test is some(test) {
      // With a key, a double click doesn't also stop the queued test that takes this one's place.
      <button key={test.well} on.click={session.give(:stop_test)}>
        <Icon name={icons.x}/>"Stop {test.well.label}'s test"
      </button>
    } else if @prospects.first() is some(best) {
      <button class="suggested" on.click={session.start_test(best.well)}>
        <Icon name={icons.flask_conical}/>"Send {best.well.label} to the tank"
      </button>
    } else if Well.all.any(well => session.desk.has_time_to_test(well)) {
      <p class="muted">"The locked valves leave no test to suggest."</p>
    } else {
      <p class="muted">"It's too late for another test to help."</p>
    }
    <TestQueue/>
  </section>
}

view Ranked(prospect: Prospect, most: F64) {
  <li>
    <span class="name">{prospect.well.label}</span>
    <span class="bar">
      <span style.width="{(prospect.worth / max(most, 0.1) * 100.0).round()}%"></span>
    </span>
    <span class="worth">"+{prospect.worth.to_fixed(0)} bbl/h"</span>
  </li>
}

view Switch(text: Str, is_on: Bool, on.switch: Bool, label: Str? = none) {
  <label class="switch">
    {text}
    <input
      type="checkbox"
      role="switch"
      aria-label={label}
      checked={is_on}
      on.change={on.switch(checked)}
    />
  </label>
}
