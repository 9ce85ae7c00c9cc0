// Hindsight, which comes as a dialog at the end of each week, and stays in a tab afterward.
import widgets/dialog
import ../rules/calendar { run_weeks }
import ../rules/hindsight
import ../rules/wells { Well }
import ../session
import ./losses { Bar, Bars, Breakdown, DailyLosses, Headline }

live whole = hindsight.total(session.review.days)

pub view WeekReport(week: Int) {
  live first_day = (week - 1) * 7
  live days = session.review.days[@first_day..].map(day => day)

  // The focus starts on the last button, which on a short screen scrolls past the headline.
  task open_at_top { Window.scroll("week-report", 0, 0) }

  <dialog.Dialog
    id="week-report"
    class="report"
    aria-label="Week {week} in hindsight"
    on.close={session.close_report()}
  >
    <h2>"Week {week} of {run_weeks}, in hindsight"</h2>
    <div class="pair">
      <Headline tally={hindsight.total(@days)}/>
      <Breakdown tally={hindsight.total(@days)}/>
    </div>
    <DailyLosses days={@days} first_day={@first_day + 1}/>
    <footer>
      <p class="muted">"What each well really did stays hidden until the run is over."</p>
      <button class="primary" autofocus on.click={session.close_report()}>
        "On to week {week + 1}"
      </button>
    </footer>
  </dialog.Dialog>
}

pub view FinalReport(on.show_wells) {
  <dialog.Dialog class="report" aria-label="The run in hindsight" on.close={session.close_report()}>
    <h2 tabindex="-1" autofocus>"Four weeks on field {session.run.field.number}, in hindsight"</h2>
    <div class="pair">
      <Headline tally={@whole}/>
      <Breakdown tally={@whole}/>
    </div>
    <DailyLosses days={session.review.days} first_day={1}/>
    <Standings/>
    <footer>
      <button on.click={session.close_report()}>"Close"</button>
      <button class="primary" on.click={on.show_wells()}>"See what the wells really did"</button>
    </footer>
  </dialog.Dialog>
}

pub view Hindsight() {
  if session.review.days.is_empty() {
    <p class="empty">
      "When the week ends, you'll see here how much oil the outdated estimates cost."
    </p>
  } else {
    <div class="with-notes" id="hindsight">
      <div class="notes">
        <Headline tally={@whole}/>
        <Breakdown tally={@whole}/>
      </div>
      <div class="charts">
        <DailyLosses days={session.review.days} first_day={1}/>
        if session.run.is_over() {
          <div class="pair"><Standings/><Misjudged/></div>
        }
      </div>
    </div>
  }
}

view Standings() {
  live yours = Bar { label: "You", barrels: @whole.best - @whole.sold, is_yours: true }
  live others = session.rival_sales.map(((rival, sold)) => Bar {
    label: rival.label,
    barrels: @whole.best - sold,
  })

  <Bars
    id="standings"
    caption="Barrels short of the best, beside three runs of this field on automatic valves"
    bars={([@yours] + @others).sorted_by(it => it.barrels)}
  />
}

// What the wells don't account for came from running below a limit, or above it.
view Misjudged() {
  live wells =
    Well.all.map(well => Bar { label: well.label, barrels: session.review.misjudged[Int(well)] })
  live rest = Bar {
    label: "Off the limits",
    barrels: @whole.best - @whole.followed - session.review.misjudged.sum(),
  }

  <Bars
    id="misjudged"
    style.--bar="var(--alarm)"
    caption="What following the advice would miss, by the well that was set wrongly"
    bars={@wells.sorted_by(it => -it.barrels) + [@rest]}
  />
}
