// The limits that README.md owns up to. If one is mended, change its test and its line there.
import test_tabs { BrowserTab, css, open_tab, wait }
import ./page_helpers { figures, in_tank, load_run, log, open_run, saved_run, step_hours, time }
import ./rules/run { Order }
import ./rules/run_helpers { both_on_auto }

with test_tabs

// What "Your own settings" gained, and the barrels sold.
fn own_settings_and_sold(tab: BrowserTab) -> List<Int> {
  tab.click("Hindsight")
  figures(tab, "#hindsight .breakdown dd")[4..]
}

test "which Auto is switched on first can change the run, and what's put down to the engineer" {
  set_time_limit(120s)
  (orders, first_test, figures_at_end) = each(
    (both_on_auto[..], "Dunlin 30%", [0, 1_083_766]),
    (both_on_auto.reversed()[..], "Dunlin 100%", [-6628, 1_078_228]),
  )

  tab = open_run(saved_run(field: 16, orders: orders))
  expect in_tank(tab) == first_test
  load_run(tab, saved_run(field: 16, hour: 672, orders: orders))
  expect own_settings_and_sold(tab) == figures_at_end
}

test "with the tests on Auto, what the steps' other tests cost isn't put down to the engineer" {
  set_time_limit(120s)
  tab = open_run(saved_run(field: 4, hour: 672, orders: both_on_auto))
  expect own_settings_and_sold(tab) == [0, 887_837]
  load_run(tab, saved_run(field: 4, hour: 672, orders: [Order.set_steps(true)] + both_on_auto))
  expect own_settings_and_sold(tab) == [-844, 871_298]
}

test "a move that eases an overload to under 3% brings no news until six hours are up" {
  tab = open_tab("/")
  step_hours(tab, 1)
  tab.type("Fulmar's valve", "30")
  before = log(tab)
  tab.click("Run")
  wait(5s)
  expect time(tab) == "Day 1, 07:00"
  expect log(tab)[0] == "Water has been over its limit for 7 h, and oil is being spoiled."
  expect log(tab)[1..] == before
}

test "wrong estimates can overload the platform badly on Auto, and the clock runs on" {
  tab = open_run(saved_run(field: 66, hour: 276, orders: both_on_auto))
  expect time(tab) == "Day 12, 12:00" and tab.value("Gannet's valve") == "100"
  tab.click("Run")
  wait(300ms)
  expect tab.texts(css(".meter.oil p")) == ["1,110 bbl/h", "867 spoiled by overload"]
  expect log(tab)[0] == "Water is over its limit, and oil is being spoiled."
  wait(250ms)
  expect time(tab) == "Day 12, 14:00"
}

test "a card's Test button starts a test that's too late, with no warning and no news" {
  set_time_limit(120s)
  tab = open_run(saved_run(hour: 664, orders: both_on_auto))
  expect time(tab) == "Day 28, 16:00"
  expect tab.is_disabled("Queue Eider") and tab.value("Eider's valve") == "0"
  about_eider = log(tab).filter(it => it.contains("Eider"))

  tab.click("Test Eider")
  expect tab.count(css("dialog, .toast")) == 0 and in_tank(tab) == "Eider 30%"
  step_hours(tab, 8)
  expect time(tab) == "Run complete"
    and tab.texts(css("#well-eider .settling")) == ["10 h to settle"]
  expect log(tab).filter(it => it.contains("Eider")) == about_eider
}

test "Auto's tests can cost more than they gain" {
  set_time_limit(120s)
  tab = open_run(saved_run(field: 50, hour: 672, orders: both_on_auto))
  tab.click("Hindsight")
  (names, short) = (tab.texts(css("#standings dt")), figures(tab, "#standings .barrels"))
  [yours, untested] = ["You", "Never testing"].map(name => {
    short[names.find_where(it => it == name) else panic("{name} isn't listed")]
  }) else panic("there are two names")

  expect yours - untested == 11_369
}

test "in a window that's a moment behind another, Stop stops whichever test is in the tank" {
  (first, second) = (open_tab("/"), open_tab("/"))
  first.click("Test Eider")
  wait(1s)
  first.click("Test Gannet")
  second.click("Stop Eider's test")
  expect log(second)[0] == "Gannet's test was stopped before it settled."
}
