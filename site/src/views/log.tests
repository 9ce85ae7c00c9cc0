import test_tabs { BrowserTab, css, open_tab, wait }

with test_tabs

fn log(tab: BrowserTab) -> List<Text> { tab.texts(css("#log .item p")) }

fn run_until_paused(tab: BrowserTab) -> Text {
  tab.click("9×")
  tab.click("Run")
  wait(30s)
  tab.texts(css(".time")).join("")
}

test "the clock stops for an overload, and doesn't stop again for the same one" {
  tab = open_tab("/")
  tab.click("Test Curlew")
  expect run_until_paused(tab) == "Day 1, 01:00"
  expect log(tab) == ["Water is over its limit, and oil is being spoiled."]
  expect run_until_paused(tab) == "Day 1, 08:00"
  expect log(tab).size == 2 and log(tab)[0].starts_with("Curlew's test found")
}

test "on automatic, the clock only stops for a report from the deck" {
  tab = open_tab("/")
  tab.click("Automatic valves")
  tab.click("Automatic tests")
  expect run_until_paused(tab) == "Day 4, 04:00"
  expect tab.texts(css("#log .fresh.deck_report p"))
    == ["From the deck: Curlew's valve has begun to whistle, which often means more gas."]
}

test "the clock can be told not to stop" {
  tab = open_tab("/")
  tab.click("Pause for news")
  tab.click("Run")
  wait(2100ms)
  expect tab.is_visible("Day 1, 08:00") and log(tab).size == 1
}

test "tests that don't count are logged, newest first" {
  tab = open_tab("/")
  tab.click("Test Brant")
  tab.click("Stop Brant's test")
  tab.click("Test Curlew")
  tab.type("Curlew's valve", "5")
  expect log(tab) == [
    "Curlew's test was spoiled, because its valve moved.",
    "Brant's test was stopped before it settled.",
  ]
}
