// Recommends valve settings. The optimizer proposes them, and a Plan only accepts what fits.
import ./fluids { Mix, Opening, Stream }
import ./optimum { Limits }

// The advice aims this far below each limit, in percent, since the wells drift between readings.
const headroom_percent = 1

// A valve that's turned by hand has a mark this often, in percent.
pub const step_percent = 5

// Whether these wells, at these openings, make no more gas or water than the platform can handle.
pub spec fn is_within(flowing: [Stream], limits: Limits) -> Bool {
  flowing.sum(it => it.potential.gas * it.opening) <= limits.gas * 100
    and flowing.sum(it => it.potential.water * it.opening) <= limits.water * 100
}

// Recommended settings stay within the gas and water limits, at the rates that they were made for.
pub type Plan { pub readonly streams: List<Stream>, pub readonly limits: Limits }
  claim is_within(@streams, @limits)

// Whether opening this well by one more percent would break a limit.
pub spec fn has_no_room(flowing: [Stream], limits: Limits, well: Mix) -> Bool {
  flowing.sum(it => it.potential.gas * it.opening) + well.gas > limits.gas * 100
    or flowing.sum(it => it.potential.water * it.opening) + well.water > limits.water * 100
}

// Whether this well would be within the limits, if all the others were shut.
pub spec fn fits_alone(well: Mix, opening: Opening, limits: Limits) -> Bool {
  well.gas * opening <= limits.gas * 100 and well.water * opening <= limits.water * 100
}

// Whether this well is on the multiple of 5% that's nearest to `wanted`, or else on the one just
// below, because the nearest would break a limit.
pub spec fn is_on_best_step(flowing: [Stream], limits: Limits, well: Stream, wanted: Int) -> Bool {
  gas = flowing.sum(it => it.potential.gas * it.opening) + 5 * well.potential.gas
  water = flowing.sum(it => it.potential.water * it.opening) + 5 * well.potential.water
  well.opening % 5 == 0
    and wanted - 4 <= well.opening <= wanted + 2
    and (well.opening >= wanted - 2 or gas > limits.gas * 100 or water > limits.water * 100)
}

pub spec fn only_held(flowing: [Stream], held: [Opening?]) -> [Stream] {
  require flowing.size == held.size

  range_list(0, held.size)
    .map(i => if held[i] is none { Stream { ..flowing[i], opening: 0 } } else { flowing[i] })
}

pub fn Plan.valves(self) -> List<Opening> {
  claim result.size == @streams.size and every i, it in @streams { result[i] == it.opening }

  @streams.map(it => it.opening)
}

pub fn Plan.flow(self) -> Mix {
  claim result.gas <= @limits.gas and result.water <= @limits.water

  fluids.combined_flow(@streams)
}

// The settings that give the most oil if the wells are as estimated. A valve that's `held` at an
// opening stays there, unless the held valves by themselves would break a limit. Then they share
// the whole of the limits, and a free valve only gets what they can't use. The one that's held for
// a test is served first, unless it would break a limit by itself.
pub fn recommend(estimated: [Mix], limits: Limits, held: [Opening?], tested: Size? = none) -> Plan {
  require held.size == estimated.size
  require if tested is some(well) { well < held.size }
  claim result.limits == limits and result.streams.size == estimated.size
  claim every i in 0..estimated.size { result.streams[i].potential == estimated[i] }
  claim if is_within(fluids.streams(estimated, held.map(it => it else 0)), limits) {
    every i in 0..held.size { held[i] is none or held[i] == result.streams[i].opening }
  }

  claim if tested is some(i) and held[i] is some(hold) and fits_alone(estimated[i], hold, limits) {
    result.streams[i].opening == hold
  }

  // A held valve is never opened. If it's cut back, it couldn't be any wider even with the free
  // valves shut.
  claim every i in 0..held.size {
    if held[i] is some(hold) {
      result.streams[i].opening == hold
        or result.streams[i].opening < hold
          and has_no_room(only_held(result.streams, held), limits, estimated[i])
    }
  }

  var plan = Plan.cut_to_fit(fluids.streams(estimated, held.map(it => it else 0)), limits, tested)
  spec cut = plan.streams
  free = List.filled_by(held.size, i => if held[i] is none { estimated[i] } else { Mix {} })
  proposal = optimum.solve(free, plan.spare_capacity())
  for well, hold in held {
    invariant every i in 0..held.size {
      plan.streams[i].potential == estimated[i] and (held[i] is none or plan.streams[i] == cut[i])
    }

    if hold is none {
      plan.open_toward(well, whole_steps(proposal.fractions[well], 100))
    }
  }

  prove only_held(plan.streams, held) == cut
  plan
}

// The same plan, with each free valve on its nearest step. A step up may use the headroom, but a
// valve gets the step below if the one above would break a limit.
pub fn Plan.in_steps(self, held: [Opening?]) -> Plan {
  require held.size == @streams.size
  claim result.limits == @limits and result.streams.size == @streams.size
  claim every i, it in result.streams { it.potential == @streams[i].potential }
  claim every i, it in result.streams {
    if held[i] is none {
      is_on_best_step(result.streams, @limits, it, @streams[i].opening)
    } else {
      it == @streams[i]
    }
  }

  claim only_held(result.streams, held) == only_held(@streams, held)

  var stepped: List<Stream> = @streams
  for well, hold in held {
    invariant is_within(stepped, @limits) and stepped.size == held.size
    invariant every i, it in stepped {
      it.potential == @streams[i].potential
        and it.opening
          == @streams[i].opening - if i < well and held[i] is none { @past_step(i) } else { 0 }
    }

    if hold is none { stepped[well].opening -= @past_step(well) }
  }

  // There may not be room for all that are nearer to the step above, so the nearest go first.
  var plan = Plan { streams: stepped, limits: @limits }
  spec below = plan.streams
  nearest_first = List
    .filled_by(held.size, well => well)
    .sorted_by(well => (-@past_step(well), -@streams[well].potential.oil))
  prove every i in 0..held.size { nearest_first.has(i) }
  for done, well in nearest_first {
    invariant plan.limits == @limits and plan.streams.size == held.size
    invariant every i, it in plan.streams {
      it.potential == @streams[i].potential
        and (it.opening == below[i].opening
          or held[i] is none and @past_step(i) >= 3 and it.opening == below[i].opening + 5)
    }

    // Room only shrinks, so a valve that had none for its step still has none.
    invariant every i in nearest_first[..done] {
      held[i] is not none
        or is_on_best_step(plan.streams, @limits, plan.streams[i], @streams[i].opening)
    }

    short_by = @streams[well].opening - plan.streams[well].opening
    if short_by * 2 > step_percent { plan.step_up(well) }
  }

  plan
}

fn Plan.past_step(self, well: Int) -> Int { @streams[well].opening % step_percent }

// Opens a valve by a whole step, if the limits allow that.
fn Plan.step_up(edit self, well: Int) {
  stream = @streams[well]
  room = @room()
  if stream.potential.gas * step_percent <= room.gas
      and stream.potential.water * step_percent <= room.water {
    @streams[well].opening += step_percent
  }
}

// Closes valves only if they break a limit, and then those that lose the least oil. The tested one
// is spared if it can be.
fn Plan.cut_to_fit(wanted: [Stream], limits: Limits, tested: Size?) -> Plan {
  require if tested is some(well) { well < wanted.size }
  claim result.limits == limits and result.streams.size == wanted.size
  claim every i in 0..wanted.size { result.streams[i].potential == wanted[i].potential }
  claim if is_within(wanted, limits) { result.streams == wanted }
  claim every i in 0..wanted.size {
    result.streams[i].opening == wanted[i].opening
      or result.streams[i].opening < wanted[i].opening
        and has_no_room(result.streams, limits, wanted[i].potential)
  }

  claim if tested is some(i) and fits_alone(wanted[i].potential, wanted[i].opening, limits) {
    result.streams[i].opening == wanted[i].opening
  }

  if fits(wanted, limits) { return Plan { streams: wanted, limits } }

  var plan = Plan { streams: wanted.map(it => Stream { ..it, opening: 0 }), limits }
  var sharing: List<Stream> = wanted
  if tested is some(well) and fits([wanted[well]], limits) {
    plan.open_toward(well, wanted[well].opening)
    sharing[well].opening = 0
  }

  // From here on valves only open, so the spared one keeps its place.
  spec spared = plan.streams
  prove if tested is some(i) and fits_alone(wanted[i].potential, wanted[i].opening, limits) {
    spared[i].opening == wanted[i].opening
  }

  for well, opening in best_within(sharing, plan.room()) {
    invariant is_no_wider(spared, plan.streams) and is_no_wider(plan.streams, wanted)

    plan.open_toward(well, opening)
  }

  // Rounding down may have left room.
  for well, stream in wanted {
    invariant plan.limits == limits and is_no_wider(plan.streams, wanted)
    invariant is_no_wider(spared, plan.streams)

    // Room only shrinks, so a valve that had none still has none.
    invariant every i in 0..well {
      plan.streams[i].opening == wanted[i].opening
        or has_no_room(plan.streams, limits, wanted[i].potential)
    }

    plan.open_toward(well, stream.opening)
  }

  plan
}

spec fn is_no_wider(flowing: [Stream], widest: [Stream]) -> Bool {
  flowing.size == widest.size and every i in 0..widest.size {
    flowing[i].potential == widest[i].potential and flowing[i].opening <= widest[i].opening
  }
}

// The optimizer's proposal, if no valve may open wider than it is. The room is in hundredths.
fn best_within(widest: [Stream], room: Limits) -> List<Opening> {
  claim result.size == widest.size and every i, it in widest { result[i] <= it.opening }

  flows = widest.map(stream => Mix.by(fluid => stream.hundredths(fluid)))
  proposal = optimum.solve(flows, room)
  List.filled_by(widest.size, i => whole_steps(proposal.fractions[i], widest[i].opening))
}

// Opens a valve as far toward `wanted` as the limits allow.
fn Plan.open_toward(edit self, well: Int, wanted: Opening) {
  require 0 <= well < @streams.size
  spec before = (old @streams)[well]
  claim @limits == old @limits and @streams.size == (old @streams).size
  claim every i in 0..@streams.size { i == well or @streams[i] == (old @streams)[i] }
  claim @streams[well].potential == before.potential
  claim before.opening <= @streams[well].opening <= max(wanted, before.opening)
  claim @streams[well].opening >= wanted or has_no_room(@streams, @limits, before.potential)
  claim @streams.sum(it => it.potential.gas * it.opening)
    >= (old @streams).sum(it => it.potential.gas * it.opening)
  claim @streams.sum(it => it.potential.water * it.opening)
    >= (old @streams).sum(it => it.potential.water * it.opening)

  stream = @streams[well]
  room = @room()
  step = affordable(max(wanted - stream.opening, 0), stream.potential.gas, room.gas)
  @streams[well].opening += affordable(step, stream.potential.water, room.water)
}

// What's left of the whole limits, in hundredths.
fn Plan.room(self) -> Limits {
  Limits {
    gas: @limits.gas * 100 - @streams.sum(it => it.potential.gas * it.opening),
    water: @limits.water * 100 - @streams.sum(it => it.potential.water * it.opening),
  }
}

// How many of the wanted steps fit in the room that's left, at this cost for each.
fn affordable(steps: Size, cost: Size, room: Size) -> Size {
  claim result <= steps and result * cost <= room
  claim result == steps or (result + 1) * cost > room
  claim if steps * cost <= room { result == steps }

  if steps * cost <= room { steps } else { room / cost }
}

fn Plan.spare_capacity(self) -> Limits {
  used = @flow()
  Limits { gas: spare(@limits.gas, used.gas), water: spare(@limits.water, used.water) }
}

pub fn fits(flowing: [Stream], limits: Limits) -> Bool {
  claim result == is_within(flowing, limits)

  keeps_limits(fluids.combined_flow(flowing), limits)
}

pub fn keeps_limits(flow: Mix, limits: Limits) -> Bool {
  flow.gas <= limits.gas and flow.water <= limits.water
}

// Whether this flow is as far below the limits as the advice aims to be.
pub fn leaves_headroom(flow: Mix, limits: Limits) -> Bool {
  flow.gas <= spare(limits.gas, 0) and flow.water <= spare(limits.water, 0)
}

fn spare(limit: Size, used: Size) -> Size { max(limit * (100 - headroom_percent) / 100 - used, 0) }

// That part of an opening. It rounds down, but forgives the optimizer's 0.9999999.
fn whole_steps(fraction: F64, widest: Opening) -> Opening {
  (fraction * F64(widest) + 1e-6).floor().to_int_clamped(0, widest)
}
