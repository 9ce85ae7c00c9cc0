// What has happened in a run that the engineer would want to be told, in words.
import ./desk { Dropped, TestRecord }
import ./estimates { Suspect }
import ./fluids { Fluid, Mix }
import ./run { Hour, Run, OverloadWarning }
import ./upsets { Change }
import ./wells { Well }

pub type Topic = result | lost_test | overload | overload_warning | maintenance | deck_report

// A report from the deck `points_at` a well's gas or water.
pub data Item { hour: Int, topic: Topic, text: Text, points_at: (Well, Suspect)? = none }

// An overload is announced at this many percent, and a test is a surprise at this many.
const overload_percent = 3
const surprise_percent = 8

// However mild an overload is, it's never left this many readings without news.
const reminder_hours = 6

// Everything so far, newest first.
pub fn so_far(current: Run) -> List<Item> {
  claim has_no_silent_overload(result, current.history, :gas)
  claim has_no_silent_overload(result, current.history, :water)
  claim every it in current.warnings { result.has(about_warning(it)) }
  claim every it in current.desk.dropped { result.has(about_dropped(it)) }

  // This sum is the order of an hour's news, from the bottom of the log upward. The sort keeps it.
  tank = TankNews.of(current)
  items = overloads(current.history, :gas)
    + overloads(current.history, :water)
    + tank.before_warning
    + current.desk.dropped.map(about_dropped)
    + maintenance(current)
    + deck_reports(current)
    + tank.from_warning_on
  prove every it in overloads(current.history, :gas) { items.has(it) }
  prove every it in overloads(current.history, :water) { items.has(it) }
  listed = items.filter(it => it.hour <= current.hour()).sorted_by(it => it.hour).reversed()
  proof other_news_hides_nothing(overloads(current.history, :gas), listed, current.history, :gas)
  proof other_news_hides_nothing(
    overloads(current.history, :water),
    listed,
    current.history,
    :water,
  )
  listed
}

// What `now` has and `earlier` hadn't. The same words can be news twice in one hour.
pub fn added_since(earlier: [Item], now: [Item]) -> List<Item> {
  var added: List<Item> = now
  for item in earlier {
    if added.find(item) is some(at) { added.remove(at) }
  }

  added
}

// Whether this is something that the automatic controls won't see to. They can't hear the deck,
// or move a held valve.
pub fn Item.needs_engineer(self, current: Run) -> Bool {
  // With the tests off Auto, only the queue refills the tank as a result comes.
  is_tank_seen_to = current.has_auto_tests or current.desk.manifold.test?.started == @hour
  match @topic {
    :result => not (is_tank_seen_to and current.has_auto_valves)
    :overload | :maintenance => not current.has_auto_valves or current.desk.has_to_cut_back()
    :overload_warning | :deck_report => true
    :lost_test => false
  }
}

// Whether this points at something that isn't suspected yet, and that no later test has looked
// into.
pub fn Item.is_open_lead(self, current: Run) -> Bool {
  (well, suspect) = @points_at else return false
  not current.is_over()
    and not current.desk.suspects(well, suspect)
    and current.desk.estimates[Int(well)].tested_at <= @hour
}

// The overload warnings and the ends of tests, in the order that they came. Each hour's are split
// at its first warning, if it has one.
data TankNews { before_warning: List<Item> = [], from_warning_on: List<Item> = [] }

fn TankNews.of(current: Run) -> TankNews {
  claim every it in current.warnings { result.from_warning_on.has(about_warning(it)) }

  var tank = TankNews {}, tests_told = 0
  for warning in current.warnings {
    tank.add_ends(current.desk.tests[tests_told..warning.tests_ended])
    tank.from_warning_on.push(about_warning(warning))
    tests_told = warning.tests_ended
  }

  tank.add_ends(current.desk.tests[tests_told..])
  tank
}

fn TankNews.add_ends(edit self, records: [TestRecord]) {
  for record in records {
    if @from_warning_on.last()?.hour == record.ended {
      @from_warning_on.push(about_test(record))
    } else {
      @before_warning.push(about_test(record))
    }
  }
}

fn about_warning(warning: OverloadWarning) -> Item {
  claim result.hour == warning.hour

  Item {
    hour: warning.hour,
    topic: :overload_warning,
    text: "Opening {warning.well.label} for its test puts {warning.fluid.name} at {warning.percent}% of its limit.",
  }
}

fn about_test(record: TestRecord) -> Item {
  name = record.test.well.label
  (topic, text): (Topic, Text) = match record.outcome {
    :counted(found, expected) => (:result, "{name}'s test found {surprise(found, expected)}.")
    :spoiled => (:lost_test, "{name}'s test was spoiled, because its valve moved.")
    :stopped => (:lost_test, "{name}'s test was stopped before it settled.")
  }

  Item { hour: record.ended, topic, text }
}

fn about_dropped(dropped: Dropped) -> Item {
  claim result.hour == dropped.hour and result.text.starts_with(dropped.well.label)

  Item {
    hour: dropped.hour,
    topic: :lost_test,
    text: "{dropped.well.label}'s queued test was dropped, because it's too late to help.",
  }
}

// Names the fluid that was furthest from its estimate.
pub fn surprise(found: Mix, expected: Mix) -> Text {
  (fluid, percent) = Fluid.all
      .map(it => (it, fluids.percent_change(expected.amount(it), found.amount(it))))
      .max_by(it => it.1.abs())
    else panic("there are three fluids")

  if percent.abs() < surprise_percent { return "no surprises" }
  "{percent.abs()}% {if percent > 0 { "more" } else { "less" }} {fluid.name} than estimated"
}

spec fn is_over_limit(hour: Hour, fluid: Fluid) -> Bool {
  hour.limits.for_fluid(fluid) is some(limit) and hour.measured.amount(fluid) > limit
}

// The fluid is never over its limit, by any amount, for six readings running with no news of it.
spec fn has_no_silent_overload(items: [Item], history: [Hour], fluid: Fluid) -> Bool {
  every until in 6..=history.size { is_told_if_over(items, history, fluid, until) }
}

spec fn is_told_if_over(items: [Item], history: [Hour], fluid: Fluid, until: Int) -> Bool {
  require 6 <= until <= history.size

  if every i in until - 6..until { is_over_limit(history[i], fluid) } {
    any item in items {
      until - 6 < item.hour <= until and item.tells_of_overload(fluid)
    }
  } else {
    true
  }
}

spec fn Item.tells_of_overload(self, fluid: Fluid) -> Bool {
  @topic == :overload and @text.starts_with(fluid.label)
}

proof fn other_news_hides_nothing(told: [Item], listed: [Item], history: [Hour], fluid: Fluid) {
  require has_no_silent_overload(told, history, fluid)
  require every item in told { item.hour > history.size or listed.has(item) }
  claim has_no_silent_overload(listed, history, fluid)
}

// A bad overload is news when it begins, and again whenever moving the valves has failed to end it.
// Any overload is news when it has gone on for long enough without any.
fn overloads(history: [Hour], fluid: Fluid) -> List<Item> {
  claim has_no_silent_overload(result, history, fluid)

  var items = List<Item>(), was_bad = false, hours_over = 0, hours_untold = 0
  for i, hour in history {
    // The rule holds of the readings so far.
    invariant every until in 6..=i { is_told_if_over(items, history, fluid, until) }

    // Before the untold hours, the run began, or the fluid was within its limit, or there was news.
    invariant 0 <= hours_untold < 6 and hours_untold <= i
    invariant hours_untold == i
      or not is_over_limit(history[i - hours_untold - 1], fluid)
      or items.last() is some(last)
        and last.hour == i - hours_untold
        and last.tells_of_overload(fluid)

    limit = hour.limits.for_fluid(fluid) else break
    load = hour.measured.amount(fluid)
    hours_over = if load > limit { hours_over + 1 } else { 0 }
    hours_untold = if load > limit { hours_untold + 1 } else { 0 }

    is_bad = fluids.percent_change(limit, load) >= overload_percent
    if is_bad and (not was_bad or hour.valves != history[i - 1].valves) {
      state = if was_bad { "still over" } else { "over" }
      items.push(about_overload(i + 1, fluid, "is {state} its limit"))
      hours_untold = 0
    } else if hours_untold == reminder_hours {
      items.push(about_overload(i + 1, fluid, "has been over its limit for {hours_over} h"))
      hours_untold = 0
    }

    was_bad = is_bad
  }

  items
}

fn about_overload(hour: Int, fluid: Fluid, state: Str) -> Item {
  Item { hour, topic: :overload, text: "{fluid.label} {state}, and oil is being spoiled." }
}

fn maintenance(current: Run) -> List<Item> {
  current.field.outages.flat_map(outage => [
    Item {
      hour: outage.from,
      topic: :maintenance,
      text: "Maintenance has cut the {outage.fluid.name} limit by a quarter, for two days.",
    },
    Item {
      hour: outage.until,
      topic: :maintenance,
      text: "Maintenance is over, and the {outage.fluid.name} limit is back to full.",
    },
  ])
}

table sign_of(change: Change) -> Str {
  :water_in    => "flowline is running hot, which often means more water"
  :gas_in      => "valve has begun to whistle, which often means more gas"
  :water_eased => "wellhead feels cooler, which often means less water"
  :gas_eased   => "wellhead pressure is down, which often means less gas"
}

table suspect_in(change: Change) -> Suspect {
  :water_in or :water_eased => :water
  :gas_in or :gas_eased     => :gas
}

fn deck_reports(current: Run) -> List<Item> {
  current.field.reports.map(report => Item {
    hour: report.hour,
    topic: :deck_report,
    text: "From the deck: {report.well.label}'s {sign_of(report.change)}.",
    points_at: (report.well, suspect_in(report.change)),
  })
}

test "a surprise is the largest change in proportion, up or down" {
  expected = Mix { oil: 100, gas: 1000, water: 1000 }
  expect surprise(Mix { oil: 70, gas: 1200, water: 1000 }, expected)
    == "30% less oil than estimated"
  expect surprise(Mix { oil: 100, gas: 1000, water: 1080 }, expected)
    == "8% more water than estimated"
  expect surprise(Mix { oil: 107, gas: 930, water: 1000 }, expected) == "no surprises"
}
