// What the console suggests: how to set the valves, and which well to test next.
import icons { Icon }
import ../rules/fluids { Mix }
import ../rules/next_test { Prospect }
import ../rules/plan { step_percent }
import ../rules/plant
import ../rules/verdict { Verdict }
import ../rules/wells { Well }
import ../session
import ./focus
import ./switch { Switch }
import ./test_queue { TestQueue }

pub view ValveAdvice() {
  live as_set = session.desk.forecast()
  live verdict = Verdict.of(session.desk, @as_set, session.advice)

  <section class="panel" id="valve-advice">
    <header>
      <h2>"Valve advice"</h2>
      <Switch
        text="Auto"
        label="Automatic valves"
        is_on={session.run.has_auto_valves}
        on.switch={session.give(:auto_valves(value))}
      />
    </header>
    <Headline verdict={@verdict}/>
    <div class="forecasts">
      <Forecast label="As set" flow={@as_set}/>
      <Forecast label="Advised" flow={session.advice.flow()}/>
    </div>
    <div class="actions" id="valve-actions" tabindex={focus.keeper}>
      <button
        class="suggested"
        disabled={@verdict is :as_advised}
        on.click={
          session.give(:apply_advice)
          focus.pass_on(event, "valve-actions")
        }
      >
        <Icon name={icons.sliders_horizontal}/>"Apply the advice"
      </button>
      <Switch
        text="Steps of {step_percent}%"
        is_on={session.desk.advises_in_steps}
        on.switch={session.give(:set_steps(value))}
      />
    </div>
  </section>
}

view Headline(verdict: Verdict) {
  <p class="headline">
    match verdict {
      :as_advised => "The valves are as advised."
      :cut_back(well, spoils_test) => <span class="alarm">
        "The held valves alone break a limit, so {well.label} has to close further."
        if spoils_test { " That spoils the test." }
      </span>
      :move(valves, gain) => {
        "Move {valves.with_noun("valve", "valves")} to sell "
        <b>"{gain.with_commas()} bbl/h"</b>
        " more."
      }
      :as_good => "The valves are as good as advised."
      :ease_off(:within_limits) => "Ease off, to keep within the limits."
      :ease_off(:below_limits) => "Ease off, to keep 1% below the limits."
    }
  </p>
}

// What a setting would give, going by the estimates.
view Forecast(label: Str, flow: Mix) {
  live limits = session.desk.limits

  <p class="forecast">
    <span class="muted">{label}</span>
    <span class="oil">"{plant.saleable_oil(flow, @limits).with_commas()} bbl/h"</span>
    <span class="gas" class.alarm={flow.gas > @limits.gas}>
      "gas {fluids.percent_of_limit(flow.gas, @limits.gas)}%"
    </span>
    <span class="water" class.alarm={flow.water > @limits.water}>
      "water {fluids.percent_of_limit(flow.water, @limits.water)}%"
    </span>
  </p>
}

pub view TestAdvice() {
  live prospects = session.desk.prospects()

  <section class="panel" id="test-advice" tabindex={focus.keeper}>
    <header>
      <h2>"Most useful next test"</h2>
      <Switch
        text="Auto"
        label="Automatic tests"
        is_on={session.run.has_auto_tests}
        on.switch={session.give(:auto_tests(value))}
      />
    </header>
    <ol
      tabindex="0"
      data-tip="The oil that each test is expected to gain. That's most for a doubtful well that's close to the line between open and shut."
    >
      for rank, prospect in @prospects[..min(@prospects.size, 3)] key rank {
        <Ranked prospect={prospect} most={@prospects[0].worth}/>
      }
    </ol>
    if session.desk.manifold.test is some(test) {
      // With a key, a double click doesn't also stop the queued test that takes this one's place.
      <button key={test.well} on.click={session.give(:stop_test)}>
        <Icon name={icons.x}/>"Stop {test.well.label}'s test"
      </button>
    } else if @prospects.first() is some(best) {
      <button class="suggested" on.click={session.start_test(best.well)}>
        <Icon name={icons.flask_conical}/>"Send {best.well.label} to the tank"
      </button>
    } else if Well.all.any(well => session.desk.has_time_to_test(well)) {
      <p class="muted">"The locked valves leave no test to suggest."</p>
    } else {
      <p class="muted">"It's too late for another test to help."</p>
    }
    <TestQueue/>
  </section>
}

view Ranked(prospect: Prospect, most: F64) {
  <li>
    <span class="name">{prospect.well.label}</span>
    <span class="bar">
      <span style.width="{(prospect.worth / max(most, 0.1) * 100.0).round()}%"></span>
    </span>
    <span class="worth">"+{prospect.worth.to_fixed(0)} bbl/h"</span>
  </li>
}
