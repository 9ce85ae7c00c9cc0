import test_tabs { BrowserTab, css, open_tab, wait }
import ../page_helpers { click_all, log, open_run, saved_run, step_hours, store_run, time }
import ../rules/run_helpers { both_on_auto }
import ../rules/field { FieldNumber }
import ../rules/journal { RunHour }
import ../rules/run { Order, Run }
import ../rules/wells { Well }

with test_tabs

fn run_until_paused(tab: BrowserTab) -> Text {
  tab.click("9×")
  tab.click("Run")
  wait(30s)
  time(tab)
}

fn long_overload(fluid: Str, hours: Int) -> Text {
  "{fluid} has been over its limit for {hours} h, and oil is being spoiled."
}

test "the clock stops for an overload, and not again for the same one until six hours later" {
  tab = open_tab("/")
  tab.click("Test Curlew")
  expect run_until_paused(tab) == "Day 1, 01:00"
  expect log(tab) == ["Water is over its limit, and oil is being spoiled."]
  expect run_until_paused(tab) == "Day 1, 07:00"
  expect log(tab).size == 2 and log(tab)[0] == long_overload("Water", 7)
  expect run_until_paused(tab) == "Day 1, 08:00"
  expect log(tab).size == 3 and log(tab)[0].starts_with("Curlew's test found")
}

test "on automatic, the clock only stops for a report from the deck" {
  tab = open_tab("/")
  tab.click("Automatic valves")
  tab.click("Automatic tests")
  expect run_until_paused(tab) == "Day 4, 04:00"
  expect tab.texts(css("#log .fresh.deck_report p"))
    == ["From the deck: Curlew's valve has begun to whistle, which often means more gas."]
}

test "the clock can be told not to stop" {
  tab = open_tab("/")
  tab.click("Pause for news")
  tab.click("Run")
  wait(2100ms)
  expect tab.is_visible("Day 1, 08:00") and log(tab).size == 2
}

test "tests that don't count are logged, newest first" {
  tab = open_tab("/")
  tab.click("Test Brant")
  tab.click("Stop Brant's test")
  tab.click("Test Curlew")
  tab.type("Curlew's valve", "5")
  expect log(tab) == [
    "Curlew's test was spoiled, because its valve moved.",
    "Brant's test was stopped before it settled.",
  ]
}

test "on automatic, the clock stops for an overload that only the engineer can end" {
  tab = open_tab("/")
  tab.click("Automatic valves")
  for well in Well.all { tab.type("{well.label}'s valve", "99") }
  expect run_until_paused(tab) == "Day 1, 01:00"
  expect run_until_paused(tab) == "Day 1, 07:00"
}

test "on automatic, maintenance stops the clock only if the held valves no longer fit" {
  is_locked = each(false, true)
  tab = open_run(saved_run(hour: 214, orders: [:auto_valves(true)]))
  if is_locked {
    for well in Well.all { tab.click("Lock {well.label}'s valve") }
  }

  // It begins two hours later, and the clock has time for four.
  tab.click("Run")
  wait(1100ms)
  expect tab.texts(css(".time")) == [if is_locked { "Day 10, 00:00" } else { "Day 10, 02:00" }]
}

test "the clock stops again if a valve was moved and the overload goes on" {
  tab = open_tab("/")
  tab.click("Apply the advice")
  tab.click("Test Heron")
  expect run_until_paused(tab) == "Day 1, 01:00"

  // The extra gas is all Heron's, so closing Brant a little isn't enough.
  tab.type("Brant's valve", "95")
  expect run_until_paused(tab) == "Day 1, 02:00"
  expect log(tab)[0] == "Gas is still over its limit, and oil is being spoiled."
}

test "the welcome's steps, in the order given, leave the valves within the limits" {
  tab = open_run(saved_run(field: each(1..=12)))
  welcome = tab.texts(css(".welcome"))[0].lower_ascii()
  steps = [("apply the advice", "a"), ("send a well to the tank", "t")]
  for (_, key) in steps.sorted_by(it => welcome.cut_text(it.0).0.size) { tab.press(key) }
  expect steps.all(it => welcome.contains(it.0)) and tab.count(css(".settling")) == 1
  expect tab.count(css(".forecast .alarm")) == 0
}

test "a mild overload stops the clock every six hours, counting from the last news of it" {
  set_time_limit(120s)
  tab = open_run(saved_run(field: 18))

  var stops = List<(Text, Text)>()
  for _ in 0..10 { stops.push((run_until_paused(tab), log(tab)[0])) }
  expect stops == [
    ("Day 1, 06:00", long_overload("Water", 6)),
    ("Day 1, 12:00", long_overload("Water", 12)),
    ("Day 1, 18:00", long_overload("Water", 18)),
    ("Day 2, 00:00", long_overload("Water", 24)),
    ("Day 2, 06:00", long_overload("Water", 30)),
    ("Day 2, 12:00", long_overload("Water", 36)),
    ("Day 2, 18:00", long_overload("Water", 42)),
    ("Day 2, 19:00", "Water is over its limit, and oil is being spoiled."),
    ("Day 2, 23:00", "From the deck: Auk's flowline is running hot, which often means more water."),
    ("Day 3, 01:00", long_overload("Water", 49)),
  ]
}

test "at the end of a run, the log still has all of its news, newest first" {
  tab = open_run(saved_run(hour: 672, orders: both_on_auto))
  expect tab.texts(css("#log .item:last-child p, #log .item:last-child small"))
    == ["Gas is over its limit, and oil is being spoiled.", "Day 1, 01:00"]

  var played = Run(8)
  played.obey(:auto_valves(true))
  played.obey(:auto_tests(true))
  while not played.is_over() { played.pass_hour() }
  expect log(tab) == news.so_far(played).map(it => it.text)
  expect tab.count(css("#log .result")) == played.desk.tests.size > 30
}

test "with only the tests on Auto, a result stops the clock, to make room for the next test" {
  tab = open_tab("/")
  tab.click("Automatic tests")
  tab.click("Apply the advice")
  expect run_until_paused(tab) == "Day 1, 01:00"
  expect log(tab)
    == ["Gas is over its limit, and oil is being spoiled.", overload_warning("Heron", "water", 110)]
  tab.click("Apply the advice")
  expect run_until_paused(tab) == "Day 1, 12:00"
  expect log(tab)[0] == overload_warning("Fulmar", "water", 107)
  expect log(tab)[1].starts_with("Heron's test found")
  expect tab.texts(css(".testing h3")) == ["Fulmar"]
}

fn at_first_report() -> BrowserTab {
  tab = open_tab("/")
  tab.click("Automatic valves")
  tab.click("Automatic tests")
  expect run_until_paused(tab) == "Day 4, 04:00"
  tab
}

const curlews_gas = "#well-curlew .gas > dd:not(.bar)"

test "a report's button suspects what it names, until a test of that well counts" {
  tab = at_first_report()
  tab.click("Suspect Curlew's gas")
  expect tab.is_disabled("Suspect Curlew's gas") and tab.is_visible("Gas suspected")
  step_hours(tab, 6)
  expect tab.texts(css(curlews_gas)) == ["681"] and tab.texts(css(".testing h3")) == ["Curlew"]

  step_hours(tab, 8)
  expect tab.is_visible("Day 4, 18:00") and log(tab)[0].starts_with("Curlew's test found")
  expect not tab.is_visible("Gas suspected") and tab.is_disabled("Suspect Curlew's gas")
}

test "a report does nothing by itself, and its button comes back if the suspicion is withdrawn" {
  tab = at_first_report()
  tab.click("Suspect gas in Curlew")
  expect tab.is_disabled("Suspect Curlew's gas")
  tab.click("Suspect gas in Curlew")
  step_hours(tab, 6)
  expect tab.texts(css(curlews_gas)) == ["621"] and not tab.is_disabled("Suspect Curlew's gas")
}

test "a report's button does nothing if another window has had that well tested, or started over" {
  newer =
    each(saved_run(hour: 90, orders: [:start_test(:curlew)], given_at: 80), saved_run(field: 9))

  tab = at_first_report()
  store_run(tab, newer, is_heard: false)
  tab.click("Suspect Curlew's gas")
  expect tab.texts(css(".time")) != ["Day 4, 04:00"] and not tab.is_visible("Gas suspected")
}

fn overload_warning(name: Str, fluid: Str, percent: Int) -> Text {
  "Opening {name} for its test puts {fluid} at {percent}% of its limit."
}

test "a test that Auto opens a valve for brings an overload warning at once, and the line stays" {
  tab = open_run(saved_run(field: 1859))
  click_all(tab, ["Apply the advice", "Automatic tests"])
  lines = css("#log .item p, #log .item small")
  expect tab.texts(css(".forecast:first-child :is(.gas, .water)")) == ["gas 120%", "water 102%"]
  expect tab.texts(lines) == [overload_warning("Curlew", "gas", 120), "Day 1, 00:00"]

  tab.click("Apply the advice")
  tab.click("Run one hour")
  tab.reload()
  expect tab.texts(css(".sold")) == ["1,265 bbl sold"]
  expect tab.texts(lines).reversed()[..2]
    == ["Day 1, 00:00", overload_warning("Curlew", "gas", 120)]
}

test "with the valves on Auto, a test brings no overload warning" {
  tab = open_run(saved_run(field: 1859))
  click_all(tab, ["Automatic valves", "Automatic tests"])
  expect log(tab) == []
}

test "an overload warning stops the clock, before the hour that the test would spoil" {
  tab = open_run(saved_run(field: 1859))
  click_all(tab, ["Apply the advice", "Test Auk", "Automatic tests", "Stop Auk's test"])
  expect run_until_paused(tab) == "Day 1, 01:00"
  expect log(tab)[0] == overload_warning("Curlew", "gas", 121)
}

test "a queued test brings an overload warning, but not a direct one, or one that opens no valve" {
  (name, expected): (Str, List<Text>) = each(
    ("Queue Heron", [overload_warning("Heron", "water", 110)]),
    ("Test Heron", []),
    ("Queue Curlew", []),
  )

  tab = open_tab("/")
  tab.click(name)
  expect log(tab) == expected and tab.count(css(".settling")) == 1
}

test "an order that brings an overload warning stops a clock that pauses for news, and a later order doesn't" {
  pauses = each(true, false)
  tab = open_tab("/")
  if not pauses { tab.click("Pause for news") }
  tab.click("Run")
  tab.click("Queue Heron")
  expect tab.texts(css(".play")) == [if pauses { "Run" } else { "Pause" }]
  expect log(tab) == [overload_warning("Heron", "water", 110)]

  if pauses { tab.click("Run") }
  tab.click("Queue Auk")
  expect tab.is_visible("Pause") and tab.is_visible("Day 1, 00:00")
}

test "an overload warning stops the clock even if its hour has had one in the same words" {
  earlier = [Order.set_queued(:heron, true), Order.stop_test, Order.set_valve(:heron, 0)]
  tab = open_run(saved_run(orders: earlier))
  click_all(tab, ["Run", "Queue Heron"])
  expect tab.texts(css(".play")) == ["Run"]
  expect log(tab).count(it => it == overload_warning("Heron", "water", 110)) == 2
}

test "an order doesn't stop the clock for news that its hour already had" {
  tab = open_run(saved_run(hour: 12, orders: both_on_auto))
  expect tab.count(css("#log .fresh.result")) == 1
  click_all(tab, ["Run", "Automatic valves"])
  expect tab.texts(css(".play")) == ["Pause"] and time(tab) == "Day 1, 12:00"
}

test "within an hour, the log has overload warnings and the ends of tests in the order that they came" {
  tab = open_run(saved_run(hour: 76))
  click_all(tab, ["Test Curlew", "Queue Heron", "Stop Curlew's test"])
  wait(1s)
  tab.click("Stop Heron's test")
  expect tab.texts(css("#log .fresh p")) == [
    "Heron's test was stopped before it settled.",
    overload_warning("Heron", "water", 108),
    overload_warning("Heron", "gas", 104),
    "From the deck: Curlew's valve has begun to whistle, which often means more gas.",
    "Curlew's test was stopped before it settled.",
  ]
}

test "an hour's log has the deck's report, maintenance, a result, and then water's and gas's overloads" {
  (field, hour, stamp, beginnings): (FieldNumber, RunHour, Str, List<Text>) = each(
    (
      137,
      480,
      "Day 21, 00:00",
      [
        "From the deck: Dunlin's",
        "Maintenance has cut the gas limit by a quarter, for two days.",
        "Heron's test found no surprises.",
      ],
    ),
    (
      112,
      312,
      "Day 14, 00:00",
      [
        "Maintenance is over, and the water limit is back to full.",
        "Eider's test found 8% more oil than estimated.",
        "Water ",
      ],
    ),
    (12, 589, "Day 25, 13:00", ["From the deck: Eider's", "Water ", "Gas "]),
  )

  tab = open_run(saved_run(field: field, hour: hour, orders: both_on_auto))
  lines = tab.texts(css("#log .fresh p"))
  expect time(tab) == stamp and lines.size == beginnings.size
  for i, line in lines { expect line.starts_with(beginnings[i]) }
}

const scroller = css("#log .scroller")

fn scroll_log_down(tab: BrowserTab) {
  tab.scroll_by(scroller, 0.0, 120.0)
  expect not is_at_top(tab)
}

fn is_at_top(tab: BrowserTab) -> Bool {
  tab.bounding_box(css("#log .item:first-child")).y.is_near(tab.bounding_box(scroller).y, 1.0)
}

// The oldest line only moves on the screen if the log or the page does.
fn place_in_log(tab: BrowserTab) -> F64 { tab.bounding_box(css("#log .item:last-child")).y }

fn place_in_page(tab: BrowserTab) -> F64 { tab.bounding_box(css("main")).y }

test "a report that stops the clock is in view, though the log had been scrolled" {
  set_time_limit(120s)
  tab = open_run(saved_run(hour: 200, orders: both_on_auto))
  scroll_log_down(tab)
  page_place = place_in_page(tab)
  tab.press("r")
  wait(1100ms)
  expect tab.is_visible("Day 9, 11:00") and is_at_top(tab) and place_in_page(tab) == page_place
  expect log(tab)[0].starts_with("From the deck: Gannet's flowline is running hot")
  (button, frame) = (tab.bounding_box(css("#log .fresh button")), tab.bounding_box(scroller))
  expect button.y + button.height <= frame.y + frame.height
}

test "with Pause for news off, the log goes on showing the lines that it showed" {
  set_time_limit(120s)
  tab = open_run(saved_run(hour: 200, orders: both_on_auto))
  scroll_log_down(tab)
  tab.click("Pause for news")
  place = place_in_log(tab)
  tab.press("r")
  wait(1100ms)
  expect tab.is_visible("Day 9, 12:00") and log(tab).any(it => it.contains("Gannet's flowline"))
  expect place_in_log(tab).is_near(place, 1.0)
}

test "whatever the news, the log goes to its top just when the clock stops, and the page stays put" {
  set_time_limit(120s)
  tab = open_run(saved_run(hour: 200, orders: each(both_on_auto[..], both_on_auto[1..])))
  scroll_log_down(tab)
  var stops = 0, passed_over = 0
  for _ in 0..10 {
    if is_at_top(tab) { tab.scroll_by(scroller, 0.0, 120.0) }
    (place, page_place, lines) = (place_in_log(tab), place_in_page(tab), log(tab).size)
    tab.press("r")
    wait(1100ms)
    if tab.texts(css(".play")) == ["Run"] {
      stops += 1
      expect is_at_top(tab)
    } else {
      tab.press("r")
      passed_over += log(tab).size - lines
      expect place_in_log(tab).is_near(place, 1.0)
    }

    expect place_in_page(tab) == page_place
  }

  expect stops > 0 and (passed_over > 0 or not tab.is_checked("Automatic valves"))
}

test "the log goes to its top for news that an order or a single hour brings, while the clock is still" {
  set_time_limit(120s)
  (orders, name, words) = each(
    (both_on_auto[..], "Run one hour", "From the deck"),
    (both_on_auto[..0], "Queue Heron", "Opening Heron"),
  )

  tab = open_run(saved_run(hour: 202, orders: orders))
  scroll_log_down(tab)
  tab.click(name)
  expect is_at_top(tab) and log(tab)[0].starts_with(words)
}
