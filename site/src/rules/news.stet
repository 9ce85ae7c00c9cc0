// What has happened in a run that the engineer would want to be told, in words.
import ./desk { TestRecord }
import ./fluids { Fluid, Mix }
import ./run { Hour, Run }
import ./upsets { Change }

pub type Topic = result | lost_test | overload | maintenance | deck_report

pub data Item { hour: Int, topic: Topic, text: Text }

// An overload is announced at this many percent, and a test is a surprise at this many.
const overload_percent = 3
const surprise_percent = 8

// Everything so far, newest first.
pub fn so_far(current: Run) -> List<Item> {
  items = overloads(current.history)
    + current.desk.tests.map(about_test)
    + maintenance(current)
    + deck_reports(current)
  items.filter(it => it.hour <= current.hour()).sorted_by(it => it.hour).reversed()
}

// Whether this is something that the automatic controls won't see to. They can't hear the deck,
// or move a held valve.
pub fn Item.needs_engineer(self, current: Run) -> Bool {
  match @topic {
    :result => not (current.has_auto_tests and current.has_auto_valves)
    :overload | :maintenance => not current.has_auto_valves or current.desk.has_to_cut_back()
    :deck_report => true
    :lost_test => false
  }
}

fn about_test(record: TestRecord) -> Item {
  name = record.test.well.label
  (topic, text): (Topic, Text) = match record.outcome {
    :counted(found, expected) => (:result, "{name}'s test found {surprise(found, expected)}.")
    :spoiled => (:lost_test, "{name}'s test was spoiled, because its valve moved.")
    :stopped => (:lost_test, "{name}'s test was stopped before it settled.")
  }

  Item { hour: record.ended, topic, text }
}

// Names the fluid that was furthest from its estimate.
pub fn surprise(found: Mix, expected: Mix) -> Text {
  (fluid, percent) = Fluid.all
      .map(it => (it, fluids.percent_change(expected.amount(it), found.amount(it))))
      .max_by(it => it.1.abs())
    else panic("there are three fluids")

  if percent.abs() < surprise_percent { return "no surprises" }
  "{percent.abs()}% {if percent > 0 { "more" } else { "less" }} {fluid.name} than estimated"
}

// An overload is news when it begins, and again whenever moving the valves has failed to end it.
fn overloads(history: [Hour]) -> List<Item> {
  var items = List<Item>()
  for fluid in Fluid.all {
    var was_over = false
    for i, hour in history {
      limit = hour.limits.for_fluid(fluid) else break
      is_over = fluids.percent_change(limit, hour.measured.amount(fluid)) >= overload_percent
      if is_over and (not was_over or hour.valves != history[i - 1].valves) {
        state = if was_over { "still over" } else { "over" }
        items.push(Item {
          hour: i + 1,
          topic: :overload,
          text: "{fluid.label} is {state} its limit, and oil is being spoiled.",
        })
      }

      was_over = is_over
    }
  }

  items
}

fn maintenance(current: Run) -> List<Item> {
  current.field.outages.flat_map(outage => [
    Item {
      hour: outage.from,
      topic: :maintenance,
      text: "Maintenance has cut the {outage.fluid.name} limit by a quarter, for two days.",
    },
    Item {
      hour: outage.until,
      topic: :maintenance,
      text: "Maintenance is over, and the {outage.fluid.name} limit is back to full.",
    },
  ])
}

table sign_of(change: Change) -> Str {
  :water_in    => "flowline is running hot, which often means more water"
  :gas_in      => "valve has begun to whistle, which often means more gas"
  :water_eased => "wellhead feels cooler, which often means less water"
  :gas_eased   => "wellhead pressure is down, which often means less gas"
}

fn deck_reports(current: Run) -> List<Item> {
  current.field.reports.map(report => Item {
    hour: report.hour,
    topic: :deck_report,
    text: "From the deck: {report.well.label}'s {sign_of(report.change)}.",
  })
}

test "a surprise is the largest change in proportion, up or down" {
  expected = Mix { oil: 100, gas: 1000, water: 1000 }
  expect surprise(Mix { oil: 70, gas: 1200, water: 1000 }, expected)
    == "30% less oil than estimated"
  expect surprise(Mix { oil: 100, gas: 1000, water: 1080 }, expected)
    == "8% more water than estimated"
  expect surprise(Mix { oil: 107, gas: 930, water: 1000 }, expected) == "no surprises"
}
