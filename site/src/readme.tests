import test_tabs { BrowserTab, css, open_tab, wait }
import ./page_helpers { click_all, log, time }

with test_tabs

fn run_until_it_stops(tab: BrowserTab) {
  tab.click("Run")
  wait(1m)
}

test "the run in README.md goes as it says" {
  set_time_limit(120s)
  tab = open_tab("/")
  expect tab.has_text(css("hgroup"), "Field 8 ")
  tab.click("Send Heron to the tank")
  expect tab.texts(css("#well-heron .settling")) == ["12 h to settle"]

  tab.click("Apply the advice")
  run_until_it_stops(tab)
  expect time(tab) == "Day 1, 01:00"
  expect log(tab) == ["Gas is over its limit, and oil is being spoiled."]

  tab.click("Apply the advice")
  run_until_it_stops(tab)
  expect time(tab) == "Day 1, 12:00"
  expect log(tab)[0] == "Heron's test found 89% more gas than estimated."

  click_all(tab, ["Automatic valves", "Automatic tests"])
  run_until_it_stops(tab)
  expect time(tab) == "Day 4, 04:00" and log(tab)[0].contains("Curlew's valve has begun to whistle")

  tab.click("Suspect Curlew's gas")
  expect tab.texts(css("#test-advice .name"))[0] == "Curlew"

  tab.click("Pause for news")
  run_until_it_stops(tab)
  expect tab.texts(css("dialog .headline p"))[..2] == ["Outdated estimates cost", "2,630 barrels"]
}
