import test_tabs { css, open_tab, wait }
import ./page_helpers { load_run, open_run, saved_run }
import ./rules/run { Order }

with test_tabs

test "the clock moves four hours a second, and only while it's running" {
  tab = open_tab("/")
  tab.click("Pause for news")
  wait(1s)
  expect tab.is_visible("Day 1, 00:00")
  tab.click("Run")
  wait(1100ms)
  tab.click("Pause")
  wait(1s)
  expect tab.is_visible("Day 1, 04:00")
  tab.click("Run one hour")
  expect tab.is_visible("Day 1, 05:00")
}

test "the meters show the combined flow, and what an overload spoils" {
  tab = open_tab("/")
  expect tab.texts(css(".reading")) == ["1,676 bbl/h", "2,109 Mscf/h", "2,643 bbl/h"]

  // The water is 3.65% over, which spoils 7.3% of 1,676 barrels.
  expect tab.texts(css(".meter .note"))
    == ["123 spoiled by overload", "241 under the limit of 2,350", "93 over the limit of 2,550"]
}

test "only the oil that isn't spoiled is counted as sold" {
  tab = open_tab("/")
  tab.click("Run one hour")
  expect tab.texts(css(".meter.oil p")) == ["1,676 bbl/h", "125 spoiled by overload"]
  expect tab.texts(css(".sold")) == ["1,551 bbl sold"]
}

test "the keys do what the help says" {
  tab = open_tab("/")
  tab.press("t")
  tab.press("a")
  tab.press("h")
  expect tab.is_visible("Day 1, 01:00")
    and tab.texts(css("#well-heron .settling")) == ["11 h to settle"]
  expect tab.value("Fulmar's valve") != "36"
  tab.press("r")
  expect tab.is_visible("Pause")
}

test "the help stops the clock, and no key starts it behind the help" {
  tab = open_tab("/")
  tab.click("Run")
  tab.click("Help")
  tab.press("r")
  wait(2s)
  tab.click("Got it")
  expect tab.is_visible("Day 1, 00:00") and tab.is_visible("Run")
}

test "the help explains the steps" {
  tab = open_tab("/")
  tab.click("Help")
  expect tab.has_text(
    css(".topics"),
    "“Steps of 5%” on, each free valve is advised to the nearest 5%",
  )
}

test "the keyboard can reach every tip, on every screen" {
  set_time_limit(120s)
  mouse_only = css(`[data-tip]:not(button):not([tabindex="0"])`)
  tab = open_run(saved_run(hour: 167))
  tab.click("Run one hour")
  expect tab.count(css("dialog [data-tip]")) > 0 and tab.count(mouse_only) == 0
  tab.click("On to week 2")
  for name in ["Who made what", "Well history", "Tests", "Hindsight", "Help"] {
    tab.click(name)
    expect tab.count(mouse_only) == 0
  }
}

test "the keyboard can suspect a well, heed a report, and queue and remove tests" {
  tab = open_run(saved_run(hour: 76, orders: [:start_test(:eider)], given_at: 76))

  // After its slider, a card has Gas, Water, Test and Queue.
  tab.focus("Auk's valve")
  for key in ["tab", "tab", "space", "tab", "tab", "enter"] { tab.press(key) }
  tab.press_in("Queue Brant", "enter")
  expect tab.texts(css(".suspicions .any, #queue b")) == ["Water suspected", "Auk", "Brant"]

  // The focus stays in the queue as an entry goes.
  tab.focus("Stop Eider's test")
  for key in ["tab", "enter"] { tab.press(key) }
  expect tab.texts(css("#queue b")) == ["Brant"] and tab.is_focused(css("#queue"))
  tab.press("tab")
  expect tab.is_focused("Remove Brant from the queue")

  // The shortcuts still work once a press has turned its own button off.
  tab.press_in("Suspect Curlew's gas", "enter")
  tab.press("h")
  expect tab.is_visible("Gas suspected") and tab.texts(css(".time")) == ["Day 4, 05:00"]
}

test "whichever button of a panel is pressed by key, the focus stays in that panel" {
  set_time_limit(120s)
  (panel, is_tank_busy) =
    (each("#test-advice", "#valve-advice", "#well-auk", "#log"), each(true, false))
  orders: List<Order> = if is_tank_busy {
    [:start_test(:curlew), :set_queued(:eider, true)]
  } else {
    []
  }

  start = saved_run(hour: 76, orders: orders, given_at: 76)
  tab = open_run(start)

  expect tab.count(css("{panel} button")) > 0
  for text in tab.texts(css("{panel} button")) {
    tab.press_in(css("{panel} button", text: text), "enter")
    expect tab.count(css("{panel}:focus-within")) == 1
    load_run(tab, start)
  }
}

test "the keyboard can switch the steps, and the shortcuts work from there" {
  tab = open_tab("/")
  tab.focus("Apply the advice")
  for key in ["tab", "space", "h"] { tab.press(key) }
  expect tab.is_checked("Steps of 5%") and tab.is_visible("Day 1, 01:00")
  tab.press("space")
  expect not tab.is_checked("Steps of 5%")
}

test "nothing that's clicked or typed at random breaks the page" {
  set_time_limit(120s)
  open_tab("/").run_random_steps(150)
}

test "a finished run fits a phone, a tablet and a laptop" {
  set_time_limit(120s)
  tab = open_run(saved_run(hour: 672, orders: [:auto_valves(true)]))
  for width in [360, 800, 1240] {
    tab.resize(width, 800)
    for name in ["Who made what", "Well history", "Tests", "Hindsight"] {
      tab.click(name)
      expect tab.is_visible("Run complete") and not tab.overflows_horizontally(css("html"))
    }

    for name in ["auk", "heron"] { expect not tab.overflows_horizontally(css("#well-{name}")) }
  }
}

test "maintenance is marked in advance, and cuts the limit when it comes" {
  tab = open_run(saved_run(hour: 215, orders: [:auto_valves(true)]))

  // It runs from hour 216 to hour 264, of 672.
  expect tab.attribute(css(".outage.water"), "style") == "left: 32.1%; width: 7.1%;"
  expect tab.attribute(css(".outage.water"), "data-tip")
    == "Maintenance takes a quarter of the water handling on days 10 and 11."

  // The hour that has just been read still had the full limit.
  tab.click("Run one hour")
  expect tab.texts(css("#log .fresh p"))
    == ["Maintenance has cut the water limit by a quarter, for two days."]
  expect tab.has_text(css(".meter.water .note"), "under the limit of 2,550")
  tab.click("Run one hour")
  expect tab.has_text(css(".meter.water .note"), "the limit of 1,912")
}

test "a meter's trace ends at the latest reading, against its own limit" {
  tab = open_tab("/")
  tab.click("Run one hour")
  for name in ["Brant", "Curlew", "Dunlin", "Eider", "Fulmar", "Gannet"] {
    tab.type("{name}'s valve", "0")
  }

  tab.click("Run one hour")

  // The gas reads 2,111 and then 0. The 60 units cover 0 to 2,492, which is 6% above the limit.
  expect tab.attribute(css(".meter.gas .trace"), "points") == "147.9,9.2 150,60"
  expect tab.attribute(css(".meter.gas .limit"), "points") == "0,3.4 147.9,3.4 150,3.4"
  expect tab.count(css(".meter.oil .limit")) == 0
}
