// No claim says that a control gives the right order, or that the page shows the right figure. So
// this follows the rules with a plain model, from what's on the screen alone.
import random
import test_tabs { BrowserTab, css, open_tab }
import ./page_helpers { figures, readings, total_shares }
import ./rules/wells { Well }

with test_tabs

type Gesture = move | lock | send_to_tank | apply | switch_auto | wait_hours
data InTank { well: Well, hours_left: Int, goes_back_to: Int? }

fn advised_on_cards(tab: BrowserTab) -> List<Int> {
  (valves, notes) = (figures(tab, ".valve b"), tab.texts(css(".advised")))
  List.filled_by(8, i => match notes[i].strip_prefix("Advice: ") {
    some(setting) => setting.replace("shut", "0").replace("%", "").to_int() else panic("{notes[i]}")
    none => valves[i]
  })
}

fn expect_shares_to_add_up(tab: BrowserTab) {
  expect total_shares(tab) == figures(tab, ".reading b")
}

// This works the advised flow out from the cards. It takes the limits from the meters' notes, which
// give the current ones until the first maintenance.
fn expect_advice_to_fit(tab: BrowserTab) {
  advised = advised_on_cards(tab)
  for fluid in ["gas", "water"] {
    rates = figures(tab, ".well .{fluid} > dd:not(.bar)")
    note = tab.texts(css(".meter.{fluid} .note"))[0]
    limit = note.cut_last(' ').1?.replace(",", "").to_int() else panic("{note} has no limit")
    expect List.filled_by(8, i => rates[i] * advised[i]).sum() <= limit * 100
  }
}

test "whatever is pressed, the screen keeps the three rules, and a reload brings it back" {
  set_time_limit(120s)
  var rng = random.new(each(1, 2, 3))
  tab = open_tab("/")
  var in_tank: InTank? = none, locked = [false; 8], is_automatic = false
  var counted = 0, spoiled = 0

  for _ in 0..70 {
    // Half of the gestures go to the well that's being tested.
    any_well = Well.all[rng.below(8)]
    well = if rng.chance(0.5) { in_tank?.well else any_well } else { any_well }
    before = figures(tab, ".valve b")
    tested = in_tank?.well
    var ordered = copy before

    match Gesture.all[rng.below(Gesture.all.size)] {
      :move => {
        ordered[Int(well)] = (before[Int(well)] + rng.between(1, 100)) % 101
        tab.type("{well.label}'s valve", "{ordered[Int(well)]}")
        if is_automatic { locked[Int(well)] = true }
      }
      :lock => {
        tab.click("Lock {well.label}'s valve")
        locked[Int(well)] = not locked[Int(well)]
        if edit in_tank is some(test) and test.well == well { test.goes_back_to = none }
      }
      :send_to_tank => if in_tank is none {
        tab.click("Test {well.label}")
        ordered[Int(well)] = max(before[Int(well)], 30)
        goes_back_to = if locked[Int(well)] { some(before[Int(well)]) } else { none }
        in_tank = InTank { well, hours_left: well.settling_hours, goes_back_to }
      }
      :apply => {
        for i, opening in advised_on_cards(tab) { ordered[i] = opening }
        tab.press("a")
      }
      :switch_auto => {
        tab.click("Automatic valves")
        is_automatic = not is_automatic
      }
      :wait_hours => for _ in 0..rng.between(1, 9) {
        tab.press("h")
        if in_tank is some(test) and test.hours_left == 1 and test.goes_back_to is some(earlier) {
          ordered[Int(test.well)] = earlier
        }

        settled = if in_tank?.hours_left == 1 { in_tank.take()?.well } else { none }
        if edit in_tank is some(test) { test.hours_left -= 1 }
        if settled is not none { counted += 1 }
        expect tab.texts(css(".age")).map(it => it == "Just tested")
          == Well.all.map(it => it == settled)
      }
    }

    // A valve that went back as its test counted has spoiled nothing.
    if tested is some(it) and in_tank is not none and ordered[Int(it)] != before[Int(it)] {
      in_tank = none
      spoiled += 1
    }

    (valves, advised) = (figures(tab, ".valve b"), advised_on_cards(tab))
    for i, it in Well.all {
      is_free = is_automatic and not locked[i] and in_tank?.well != it
      expect valves[i] == if is_free { advised[i] } else { ordered[i] }
    }

    expect tab.texts(css(".testing h3, .settling")) == match in_tank {
      some(test) => [test.well.label, "{test.hours_left} h to settle"]
      none => []
    }

    expect_shares_to_add_up(tab)
    expect_advice_to_fit(tab)
  }

  expect counted > 0 and spoiled > 0
  expect tab.count(css("#log .result")) == counted and tab.count(css("#log .lost_test")) == spoiled

  shown = readings(tab)
  tab.reload()
  expect readings(tab) == shown
}
