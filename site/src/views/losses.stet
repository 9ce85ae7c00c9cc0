// The figures and charts that say where the missing oil went.
import ../rules/hindsight { Cause, Tally }
import ./chart

const dollars_a_barrel = 75

pub view Headline(tally: Tally) {
  live cost = tally.cost(:estimates)
  live percent = F64(@cost) / F64(max(tally.best, 1)) * 100.0

  <div class="headline">
    <p>"Outdated estimates cost"</p>
    <p class="cost">"{@cost.with_commas()} barrels"</p>
    <p>
      "That's {@percent.to_fixed(1)}% of the best possible, or ${(@cost * dollars_a_barrel).with_commas()} at ${dollars_a_barrel} a barrel."
    </p>
  </div>
}

// This is a sum that goes from the best possible down to what was sold, and the chart's key too.
pub view Breakdown(tally: Tally) {
  <dl class="breakdown">
    <div><dt>"Best possible, knowing every well"</dt><dd>{tally.best.with_commas()}</dd></div>
    for cause in Cause.all {
      <div class={cause.name}>
        <dt><i></i>{cause.label}</dt><dd>{signed(-tally.cost(cause))}</dd>
      </div>
    }
    <div class="sum"><dt>"Barrels sold"</dt><dd>{tally.sold.with_commas()}</dd></div>
  </dl>
}

fn signed(amount: Int) -> Text {
  sign = if amount > 0 { "+" } else if amount < 0 { "−" } else { "" }
  "{sign}{amount.abs().with_commas()}"
}

// A column for each day, with what was lost above the line and what was won back below it.
pub view DailyLosses(days: [Tally], first_day: Int) {
  live most_lost = days.map(day => Cause.all.sum(it => max(day.cost(it), 0))).max() else 0
  live most_won = days.map(day => Cause.all.sum(it => max(-day.cost(it), 0))).max() else 0
  live span = @most_lost + @most_won

  <figure class="daily">
    <figcaption>
      "Barrels lost each day, at worst {@most_lost.with_commas()}. Any that were won back hang below the line."
    </figcaption>
    <div class="days" class.crowded={days.size > 7}>
      for i, day in days key i {
        <div
          class="day"
          tabindex="0"
          data-tip="Day {first_day + i}: {day.sold.with_commas()} barrels sold, of {day.best.with_commas()} possible"
        >
          <Stack
            costs={Cause.all.map(it => day.cost(it))}
            most={@most_lost}
            span={@span}
            is_gain={false}
          />
          <Stack
            costs={Cause.all.map(it => -day.cost(it))}
            most={@most_won}
            span={@span}
            is_gain={true}
          />
          <small>"{first_day + i}"</small>
        </div>
      }
    </div>
  </figure>
}

view Stack(costs: [Int], most: Int, span: Int, is_gain: Bool) {
  <div class="pile" class.gain={is_gain} style.--share="{chart.percent(most, span) / 100.0}">
    for cause in Cause.all {
      <span class={cause.name} style.height="{chart.percent(costs[Int(cause)], most)}%"></span>
    }
  </div>
}

pub data Bar { label: Text, barrels: Int, is_yours: Bool = false }

pub view Bars(caption: Str, bars: [Bar], ...figure) {
  live longest = bars.map(it => it.barrels).max() else 0

  <figure ...>
    <figcaption>{caption}</figcaption>
    <dl class="bars">
      for bar in bars key bar.label {
        <div class.yours={bar.is_yours}>
          <dt>{bar.label}</dt>
          <dd class="bar" aria-hidden="true">
            <span style.width="{chart.percent(bar.barrels, @longest)}%"></span>
          </dd>
          <dd class="barrels">{bar.barrels.with_commas()}</dd>
        </div>
      }
    </dl>
  </figure>
}
