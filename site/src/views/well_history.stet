// One well's estimates through the run, with its tests. The truth is added when the run is over.
import ../rules/calendar { run_hours, run_weeks }
import ../rules/fluids { Fluid }
import ../rules/wells { Well }
import ../session
import ./chart { Frame }

const plot_height = 100.0

pub view WellHistory() {
  var well = Well.auk
  live upsets = session.run.field.upsets(@well)

  <div class="with-notes" id="well-history">
    <div class="notes">
      <div class="picker" role="group" aria-label="Well">
        for choice in Well.all {
          <button class="small" aria-pressed={@well == choice} on.click={@well = choice}>
            {choice.label}
          </button>
        }
      </div>
      <ul class="key">
        <li><i class="estimate"></i>"The estimate, if fully open"</li>
        <li><i class="tested"></i>"A test that counted"</li>
        <li>
          <i class="truth"></i>
          if session.run.is_over() { "The truth" } else { "The truth, once the run is over" }
        </li>
      </ul>
      if session.run.is_over() {
        <ul class="upsets">
          for upset in @upsets key upset.hour {
            <li>
              "{upset.change.label} "
              if upset.hour < 0 { "before you came." } else { "on day {calendar.day(upset.hour)}." }
            </li>
          }
          if @upsets.is_empty() { <li>"Nothing sudden happened to this well."</li> }
        </ul>
      }
    </div>
    <div class="plots">
      for fluid in Fluid.all { <RatePlot well={@well} fluid={fluid}/> }
      <ValvePlot well={@well}/>
      <div class="weeks">
        for week in 1..=run_weeks { <span>"Week {week}"</span> }
      </div>
    </div>
  </div>
}

view RatePlot(well: Well, fluid: Fluid) {
  live believed = session.run.history.map(it => it.believed[Int(well)].amount(fluid))
    + [session.desk.estimates[Int(well)].potential.amount(fluid)]
  live truth = if session.run.is_over() {
    session.run.history.map(it => it.truth[Int(well)].amount(fluid))
  } else {
    List<Size>()
  }

  live top = (((@believed + @truth).max() else 0) / 200 + 1) * 200
  live frame = Frame {
    width: F64(run_hours),
    height: plot_height,
    hours: run_hours,
    high: F64(@top),
  }

  <div class="plot {fluid.name}">
    <p><b>{fluid.label}</b>"0 to {@top.with_commas()} {fluid.unit}/h"</p>
    <svg
      viewBox="0 0 {run_hours} {plot_height}"
      preserveAspectRatio="none"
      role="img"
      aria-label="{well.label}'s {fluid.name}"
    >
      if not @truth.is_empty() { <polyline class="truth" points={@frame.points(@truth)}/> }
      <polyline class="estimate" points={@frame.points(@believed)}/>
      for i, record in session.desk.tests key i {
        if record.test.well == well and record.outcome is :counted(found, _) {
          <path class="tested" d="M {@frame.x(record.ended)} {@frame.y(found.amount(fluid))} h 0"/>
        }
      }
    </svg>
  </div>
}

view ValvePlot(well: Well) {
  live frame = Frame { width: F64(run_hours), height: plot_height, hours: run_hours, high: 100.0 }
  live openings: List<Size> = session.run.history.map(it => it.valves[Int(well)])

  <div class="plot valve-plot">
    <p><b>"Valve"</b>"0 to 100%"</p>
    <svg
      viewBox="0 0 {run_hours} {plot_height}"
      preserveAspectRatio="none"
      role="img"
      aria-label="{well.label}'s valve so far"
    >
      <polygon points="0,{plot_height} {@frame.points(@openings)} {session.hour},{plot_height}"/>
    </svg>
  </div>
}
