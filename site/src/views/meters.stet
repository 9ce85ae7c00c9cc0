// The three meters on the combined flow, each with a trace of its last three days.
import ../rules/fluids { Fluid }
import ../rules/plant
import ../session
import ./chart { Frame }

const trace_hours = 72

live measured = session.desk.meters.measured

live recent = session.run.history[max(session.hour - trace_hours, 0)..].map(hour => hour)
live limits = session.metered_limits

live recent_limits = if @recent.is_empty() {
  List.filled(1, @limits)
} else {
  @recent.map(it => it.limits)
}

pub view Meters() {
  <section class="meters" aria-label="Meters">
    for fluid in Fluid.all { <Meter fluid={fluid}/> }
  </section>
}

view Meter(fluid: Fluid) {
  live amount = @measured.amount(fluid)
  live limit = @limits.for_fluid(fluid)

  <div class="meter panel {fluid.name}" class.over={@amount > (@limit else @amount)}>
    <div>
      <h2>{fluid.label}</h2>
      <p class="reading"><b>{@amount.with_commas()}</b>" {fluid.unit}/h"</p>
      if @limit is some(limit) {
        <RoomNote room={limit - @amount} limit={limit}/>
      } else {
        <SalesNote/>
      }
    </div>
    <Trace
      amounts={@recent.map(it => it.measured.amount(fluid))}
      ceilings={@recent_limits.filter_map(it => it.for_fluid(fluid))}
      latest={@amount}
    />
  </div>
}

view RoomNote(room: Int, limit: Size) {
  live side = if room < 0 { "over" } else { "under" }

  <p class="note" class.alarm={room < 0}>
    "{room.abs().with_commas()} {@side} the limit of {limit.with_commas()}"
  </p>
}

view SalesNote() {
  live spoiled = @measured.oil - plant.saleable_oil(@measured, @limits)

  <p class="note" class.alarm={@spoiled > 0}>
    if @spoiled > 0 { "{@spoiled.with_commas()} spoiled by overload" } else { "All fit to sell" }
  </p>
}

// The newest hour is at the right-hand edge.
view Trace(amounts: [Size], ceilings: [Size], latest: Size) {
  live all = amounts + ceilings + [latest]
  live frame = Frame {
    width: 150.0,
    height: 60.0,
    hours: trace_hours - 1,
    low: F64(@all.min() else latest) * 0.9,
    high: F64(@all.max() else latest) * 1.06 + 1.0,
  }

  <svg viewBox="0 0 154 60" aria-hidden="true">
    if ceilings.first() is some(oldest) {
      <polyline
        class="limit"
        points="0,{@frame.y(oldest)} {@frame.points(ceilings, first_hour: trace_hours - ceilings.size)}"
      />
    }
    <polyline
      class="trace"
      points={@frame.points(amounts, first_hour: trace_hours - amounts.size)}
    />
    <circle cx="150" cy={@frame.y(latest)} r="3"/>
  </svg>
}
