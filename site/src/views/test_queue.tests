import test_tabs { BrowserTab, css, open_tab, wait }
import ../page_helpers { click_all, in_tank, log, open_run, saved_run, step_hours, time }
import ../rules/run_helpers { both_on_auto }
import ../rules/wells { Well }

with test_tabs

fn entries(tab: BrowserTab) -> List<Text> { tab.texts(css("#queue b, #queue small")) }

test "with the valves on Auto, the clock runs on until the queue has been worked through" {
  tab = open_tab("/")
  click_all(tab, ["Automatic valves", "Queue Curlew"])
  expect in_tank(tab) == "Curlew 100%" and entries(tab) == []
  click_all(tab, ["Queue Auk", "Queue Eider", "Queue Gannet"])
  expect entries(tab) == ["Auk", "Eider", "Gannet"]
  expect ["Queue Curlew", "Queue Eider"].all(it => tab.is_disabled(it))
  tab.click("Remove Eider from the queue")
  expect entries(tab) == ["Auk", "Gannet"] and not tab.is_disabled("Queue Eider")

  tab.click("Run")
  wait(2100ms)
  expect time(tab) == "Day 1, 08:00" and in_tank(tab) == "Auk 30%"
  wait(2500ms)
  expect time(tab) == "Day 1, 18:00" and in_tank(tab) == "Gannet 100%"
  wait(30s)
  expect time(tab) == "Day 2, 10:00" and in_tank(tab) == "" and entries(tab) == []
  expect tab.texts(css("#log .fresh p"))[0].starts_with("Gannet's test found")
}

test "a well waits for room, keeping its place, and goes in as soon as there is some" {
  tab = open_tab("/")
  for name in ["Brant", "Curlew", "Dunlin", "Eider", "Gannet"] { tab.click("Lock {name}'s valve") }
  click_all(tab, ["Queue Fulmar", "Queue Curlew"])
  expect entries(tab) == ["Fulmar", "Waiting for room"] and in_tank(tab) == "Curlew 100%"
  step_hours(tab, 9)
  expect entries(tab) == ["Fulmar", "Waiting for room"] and in_tank(tab) == ""

  tab.click("Lock Eider's valve")
  expect entries(tab) == [] and in_tank(tab) == "Fulmar 36%"
  step_hours(tab, 10)
  expect time(tab) == "Day 1, 19:00" and tab.texts(css("#well-fulmar .age")) == ["Just tested"]
}

test "a well that's locked shut isn't suggested, but the queue opens it at once" {
  tab = open_tab("/")
  tab.click("Lock Heron's valve")
  expect tab.texts(css("#test-advice .name")) == ["Fulmar", "Brant", "Eider"]
  tab.click("Queue Heron")
  expect in_tank(tab) == "Heron 30%"
  expect log(tab) == ["Opening Heron for its test puts water at 110% of its limit."]
}

fn heron_behind_curlew() -> BrowserTab {
  tab = open_tab("/")
  click_all(tab, ["Lock Heron's valve", "Automatic valves", "Test Curlew", "Queue Heron"])
  step_hours(tab, 3)
  tab
}

test "stopping a test lets the next in, and a double click doesn't stop that one too" {
  tab = heron_behind_curlew()
  tab.double_click("Stop Curlew's test")
  expect in_tank(tab) == "Heron 30%"
  step_hours(tab, 12)
  expect time(tab) == "Day 1, 15:00" and tab.value("Heron's valve") == "0"
}

test "dragging a slider never starts a queued test" {
  tab = heron_behind_curlew()
  tab.type("Curlew's valve", "50")
  expect tab.is_visible("Curlew's valve moved, so its test won't count.")
  expect in_tank(tab) == "" and entries(tab) == ["Heron"]
  step_hours(tab, 1)
  expect time(tab) == "Day 1, 04:00" and in_tank(tab) == "Heron 30%"
}

test "the Test button goes ahead of the queue" {
  tab = heron_behind_curlew()
  click_all(tab, ["Test Auk", "Test Auk instead"])
  step_hours(tab, 9)
  expect entries(tab) == ["Heron"]
  step_hours(tab, 1)
  expect time(tab) == "Day 1, 13:00" and entries(tab) == [] and in_tank(tab) == "Heron 30%"
}

test "a test that could no longer count is dropped with news, and the clock runs on" {
  tab = open_run(saved_run(hour: 648, orders: both_on_auto))
  click_all(tab, ["Test Gannet", "Test Gannet instead", "Queue Eider", "Run"])
  wait(1300ms)
  expect time(tab) == "Day 28, 05:00" and entries(tab) == ["Eider"]
  wait(250ms)
  expect time(tab) == "Day 28, 06:00" and entries(tab) == [] and tab.is_visible("Pause")
  expect tab.texts(css("#log .fresh p"))
    == ["Eider's queued test was dropped, because it's too late to help."]
  expect tab.is_disabled("Queue Eider") and not tab.is_disabled("Queue Brant")
}

fn depth_of_cards(tab: BrowserTab) -> F64 {
  tab.bounding_box(css("#well-auk")).y - tab.bounding_box(css("main")).y
}

test "a full queue and every suspicion fit a phone, a tablet and a laptop" {
  set_time_limit(120s)
  tab = open_tab("/")
  tab.resize(1240, 800)
  before = depth_of_cards(tab)
  for well in Well.all {
    click_all(tab, ["Lock {well.label}'s valve", "Queue {well.label}"])
  }

  expect depth_of_cards(tab) == before and entries(tab).has("Waiting for room")

  for well in Well.all { tab.click("Suspect water in {well.label}") }
  for width in [360, 800, 1240] {
    tab.resize(width, 800)
    for part in ["html", "#queue", "#well-auk", "#well-heron"] {
      expect not tab.overflows_horizontally(css(part))
    }
  }
}

test "Enter on Stop leaves the focus in its panel, and a second Enter stops nothing" {
  is_queued = each(true, false)
  tab = open_tab("/")
  tab.click("Test Curlew")
  if is_queued { tab.click("Queue Eider") }
  tab.press_in("Stop Curlew's test", "enter")
  expect tab.count(css("#test-advice:focus-within")) == 1
  wait(1s)
  tab.press("enter")
  expect in_tank(tab) == if is_queued { "Eider 100%" } else { "" }
}
