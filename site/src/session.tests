import test_tabs { BrowserTab, css, open_blank_tab, open_tab, wait }

with test_tabs

fn readings(tab: BrowserTab) -> List<Text> {
  tab.texts(css(".controls p, .meter, .well, #log .item"))
}

test "a reload brings the run back as it was, with the clock stopped" {
  tab = open_tab("/")
  tab.click("Automatic valves")
  tab.click("Test Eider")
  tab.click("Run")
  wait(1100ms)
  tab.type("Auk's valve", "15")
  before = readings(tab)
  tab.reload()
  wait(2s)
  expect readings(tab) == before and tab.is_visible("14 h to settle")
  expect tab.is_checked("Automatic valves")
}

test "a test that was spoiled stays spoiled after a reload" {
  tab = open_tab("/")
  tab.click("Test Curlew")
  tab.type("Curlew's valve", "99")
  tab.type("Curlew's valve", "100")
  tab.reload()
  expect tab.is_visible("Test Curlew") and tab.count(css(".lost_test")) == 1
}

test "hindsight comes back too, for just the weeks that are over" {
  tab = open_blank_tab()
  tab.visit("/")
  tab.store(:local, "run", `{"field":8,"hour":200}`)
  tab.reload()
  tab.click("Hindsight")
  expect tab.is_visible("Day 9, 08:00") and tab.count(css(".day")) == 7
}

test "a saved run that makes no sense gives way to a new one" {
  tab = open_tab("/")
  tab.store(:local, "run", `{"field":8,"hour":99999}`)
  tab.reload()
  expect tab.is_visible("Day 1, 00:00")
}

test "a second tab follows the first, and stops it by taking over" {
  first = open_tab("/")
  second = open_tab("/")
  first.click("Pause for news")
  first.click("Run")
  wait(2100ms)
  second.click("Test Eider")
  wait(5s)
  expect first.is_visible("Run") and first.is_visible("Day 1, 08:00")
  expect readings(first) == readings(second) and first.is_visible("18 h to settle")
}

test "a new run needs a field that exists, and leaves nothing of the old one" {
  tab = open_tab("/")
  tab.store(:local, "run", `{"field":8,"hour":200}`)
  tab.reload()
  tab.click("Automatic tests")
  tab.click("New run")
  expect tab.is_visible("This ends the run that you're in.")
  tab.type("Field number", "0")
  expect tab.is_disabled("Start")
  tab.click("Cancel")
  expect tab.is_visible("Day 9, 08:00")

  tab.click("New run")
  tab.type("Field number", "21")
  tab.click("Start")
  tab.click("Hindsight")
  expect tab.count(css(".day, .settling, #log .item")) == 0
    and not tab.is_checked("Automatic tests")
  tab.reload()
  expect tab.is_visible("Day 1, 00:00") and tab.has_text(css("hgroup"), "Field 21 ")
}

test "a week's report closes when another tab starts over" {
  first = open_tab("/")
  first.store(:local, "run", `{"field":8,"hour":167}`)
  first.reload()
  first.click("Run one hour")
  expect first.is_visible("On to week 2")
  first.store(:local, "run", `{"field":9}`)
  wait(1s)
  expect not first.is_visible("On to week 2") and first.is_visible("Day 1, 00:00")
}
