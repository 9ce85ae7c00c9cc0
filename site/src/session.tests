import test_tabs { css, open_tab, wait }
import ./page_helpers { open_run, readings, saved_run }
import ./rules/run_helpers { both_on_auto }

with test_tabs

test "a reload brings the run back as it was, with the clock stopped" {
  tab = open_tab("/")
  tab.click("Automatic valves")
  tab.click("Test Eider")
  tab.click("Run")
  wait(1100ms)
  tab.type("Auk's valve", "15")
  before = readings(tab)
  tab.reload()
  wait(2s)
  expect readings(tab) == before and tab.is_visible("14 h to settle")
  expect tab.is_checked("Automatic valves")
}

test "a test that was spoiled stays spoiled after a reload" {
  tab = open_tab("/")
  tab.click("Test Curlew")
  tab.type("Curlew's valve", "99")
  tab.type("Curlew's valve", "100")
  tab.reload()
  expect tab.is_visible("Test Curlew") and tab.count(css(".lost_test")) == 1
}

// When this was saved, the advice spoiled Fulmar's test, and Auk stayed at 30% after its own.
test "a run that was saved under older rules opens, and replays under today's" {
  locks: List<Text> = ["auk", "brant", "curlew", "dunlin", "eider", "gannet"].map(
    name => `{"hour":0,"order":{"set_locked":["` + name + `",true]}}`
  )
  orders: List<Text> = [
    `{"hour":0,"order":{"start_test":"fulmar"}}`,
    `{"hour":0,"order":"apply_advice"}`,
    `{"hour":10,"order":{"start_test":"auk"}}`,
  ]

  tab = open_tab("/")
  tab.store(:local, "run", `{"field":8,"hour":20,"entries":[` + (locks + orders).join(",") + `]}`)
  tab.reload()
  expect tab.texts(css(".valve b")).join(" ") == "Shut 67% 100% 100% 84% 36% 100% Shut"
  expect tab.count(css("#log .result")) == 2 and tab.count(css("#log .lost_test")) == 0
}

test "a reload brings hindsight back, for just the weeks that are over" {
  tab = open_run(saved_run(hour: 200))
  tab.click("Hindsight")
  expect tab.is_visible("Day 9, 08:00") and tab.count(css(".day")) == 7
}

test "a saved run that makes no sense gives way to a new one" {
  tab = open_tab("/")
  tab.store(:local, "run", `{"field":8,"hour":99999}`)
  tab.reload()
  expect tab.is_visible("Day 1, 00:00")
}

test "a new run needs a field that exists, and leaves nothing of the old one" {
  tab = open_run(saved_run(hour: 200))
  tab.click("Automatic tests")
  tab.click("New run")
  expect tab.is_visible("This ends the run that you're in.")
  tab.type("Field number", "0")
  expect tab.is_disabled("Start")
  tab.click("Cancel")
  expect tab.is_visible("Day 9, 08:00")

  tab.click("New run")
  tab.type("Field number", "21")
  tab.click("Start")
  tab.click("Hindsight")
  expect tab.count(css(".day, .settling, #log .item")) == 0
    and not tab.is_checked("Automatic tests")
  tab.reload()
  expect tab.is_visible("Day 1, 00:00") and tab.has_text(css("hgroup"), "Field 21 ")
}

test "a new run warns of just what it would replace, and Cancel leaves that as it was" {
  (played, warning) = each(
    (0, ""),
    (671, "This ends the run that you're in."),
    (672, "This replaces your finished run and its hindsight."),
  )

  tab = open_run(saved_run(hour: played, orders: both_on_auto))
  (shown, kept) = (readings(tab), tab.stored(:local, "run"))
  tab.click("New run")
  expect tab.texts(css("dialog .warning")).join("") == warning
  tab.click("Cancel")
  expect readings(tab) == shown and tab.stored(:local, "run") == kept
}
