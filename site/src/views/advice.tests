import test_tabs { BrowserTab, css, open_tab }
import ../page_helpers { click_all, in_tank, open_run, saved_run, step_hours, time }
import ../rules/run_helpers { both_on_auto }

with test_tabs

fn valves(tab: BrowserTab) -> Text { tab.texts(css(".valve b")).join(" ") }

fn headline(tab: BrowserTab) -> Text { tab.texts(css("#valve-advice .headline")).join("") }

test "the advice says what it would gain, and applying it sets the valves" {
  tab = open_tab("/")

  // From the cards, the advised oil is 345 + 346 + 392 + 284 + 319, 5% of 289 and 10% of 264.
  expect tab.texts(css(".forecast span")) == [
    "As set", "1,553 bbl/h", "gas 90%", "water 104%",
    "Advised", "1,726 bbl/h", "gas 99%", "water 99%",
  ]
  expect headline(tab) == "Move 3 valves to sell 173 bbl/h more."

  tab.click("Apply the advice")
  expect valves(tab) == "Shut 100% 100% 100% 100% 5% 100% 10%"
  expect headline(tab) == "The valves are as advised." and tab.is_disabled("Apply the advice")
}

test "the advice doesn't say to ease off when the valves already keep 1% spare" {
  tab = open_tab("/")
  for key in ["t", "a", "h", "a", "h"] { tab.press(key) }
  expect tab.texts(css(".forecast span"))[..4] == ["As set", "1,639 bbl/h", "gas 99%", "water 99%"]
  expect headline(tab) == "The valves are as good as advised."
}

test "hour after hour, the headline agrees with the figures under it" {
  set_time_limit(120s)
  tab = open_tab("/")
  var said = Set<Text>()
  for _ in 0..30 {
    for key in ["t", "a", "h"] { tab.press(key) }
    [oil, gas, water, advised_oil, _, _] = tab.texts(css(".forecast span:not(.muted)"))
        .map(text => {
          text.replace(",", "").replace("%", "").words().list().filter_map(it => it.to_int())[0]
        })
      else panic("there are six figures")

    moving = tab.count(css(".advised.differs"))
    expect headline(tab)
      == if moving == 0 {
        "The valves are as advised."
      } else if advised_oil > oil {
        "Move {moving.with_noun("valve", "valves")} to sell {advised_oil - oil} bbl/h more."
      } else if max(gas, water) > 99 {
        "Ease off, to keep 1% below the limits."
      } else {
        "The valves are as good as advised."
      }

    said.add(if advised_oil > oil { "Move" } else { headline(tab) })
  }

  expect said.size == 4
}

test "the suggested test can be started and stopped" {
  tab = open_tab("/")
  expect tab.texts(css("#test-advice .name")) == ["Heron", "Fulmar", "Brant"]
  expect tab.texts(css("#test-advice .worth")) == ["+34 bbl/h", "+23 bbl/h", "+18 bbl/h"]
  tab.click("Send Heron to the tank")
  expect tab.texts(css("#well-heron .settling")) == ["12 h to settle"]
  expect tab.texts(css("#test-advice .name")) == ["Fulmar", "Brant", "Eider"]
  tab.click("Stop Heron's test")
  expect tab.count(css(".settling")) == 0
}

test "applying the advice doesn't spoil a test" {
  tab = open_tab("/")
  tab.click("Test Fulmar")
  tab.click("Apply the advice")
  expect tab.value("Fulmar's valve") == "36" and tab.count(css("#well-fulmar .settling")) == 1
}

test "with automatic valves, one that's moved by hand stays put and the others make way" {
  tab = open_tab("/")
  tab.click("Automatic valves")
  tab.type("Fulmar's valve", "100")
  expect tab.attribute("Lock Fulmar's valve", "aria-pressed") == "true"
  expect tab.value("Fulmar's valve") == "100" and tab.value("Eider's valve") != "100"
  expect tab.count(css(".forecast .alarm")) == 0
}

test "automatic tests fill the tank at once, and again when it empties" {
  tab = open_tab("/")
  tab.click("Automatic tests")
  step_hours(tab, 12)
  expect tab.texts(css("#well-heron .age")) == ["Just tested"] and tab.count(css(".settling")) == 1
}

test "switching the tests off Auto lets the running one count, and starts no other" {
  tab = open_tab("/")
  click_all(tab, ["Automatic tests", "Automatic tests"])
  expect not tab.is_checked("Automatic tests") and in_tank(tab) == "Heron 30%"
  step_hours(tab, 12)
  expect time(tab) == "Day 1, 12:00"
  expect tab.texts(css("#log .fresh.result p"))
    == ["Heron's test found 88% more gas than estimated."]
  step_hours(tab, 1)
  expect in_tank(tab) == ""
}

test "when held valves break a limit, the advice says what it has to do about it" {
  tab = open_tab("/")
  for name in ["Brant", "Curlew", "Dunlin", "Eider", "Fulmar"] { tab.click("Lock {name}'s valve") }
  tab.click("Test Gannet")

  // Fulmar has the most water for its oil. The water is 93 over, which is 11% of Fulmar's 844.
  expect headline(tab) == "The held valves alone break a limit, so Fulmar has to close further."
  tab.click("Apply the advice")
  expect valves(tab) == "Shut 67% 100% 100% 100% 25% 100% Shut"
  expect tab.count(css(".forecast .alarm")) == 0 and tab.count(css(".settling")) == 1
}

test "the advice spares the tested valve, locked or not, and cuts a locked one in its place" {
  tab = open_tab("/")
  for name in ["Brant", "Curlew", "Dunlin", "Eider", "Gannet"] { tab.click("Lock {name}'s valve") }
  if each(false, true) { tab.click("Lock Fulmar's valve") }
  tab.click("Test Fulmar")
  expect headline(tab) == "The held valves alone break a limit, so Eider has to close further."
  expect tab.texts(css(".advised.differs")) == ["Advice: 84%"]
  tab.click("Apply the advice")
  expect valves(tab) == "Shut 67% 100% 100% 84% 36% 100% Shut"
  expect tab.count(css(".forecast .alarm")) == 0

  step_hours(tab, 10)
  tab.click("Tests")
  row = tab.texts(css("tbody td"))
  expect row[..3] == ["Day 1, 10:00", "Fulmar", "36"] and row[6].starts_with("Counted")
}

test "the advice warns if the tested valve breaks a limit by itself" {
  tab = open_run(saved_run(field: 19, hour: 456, orders: both_on_auto))
  tab.type("Auk's valve", "100")
  tab.click("Test Auk")
  tab.click("Test Auk instead")

  // The gas limit is 1,725.
  expect tab.texts(css(".time, #well-auk .gas > dd:not(.bar)")) == ["Day 20, 00:00", "1,831"]
  expect tab.texts(css("#well-auk .advised")) == ["Advice: 94%"]
  expect headline(tab)
    == "The held valves alone break a limit, so Auk has to close further. That spoils the test."
  tab.click("Apply the advice")
  expect tab.count(css(".forecast .alarm")) == 0 and tab.count(css(".settling")) == 0
}

test "with every valve shut and locked, there's no test to suggest" {
  tab = open_tab("/")
  for well in Well.all {
    tab.type("{well.label}'s valve", "0")
    tab.click("Lock {well.label}'s valve")
  }

  tab.click("Run one hour")
  expect tab.is_visible("The locked valves leave no test to suggest.")
  expect tab.texts(css(".reading b")) == ["0", "0", "0"]
}

test "asking twice for the suggested test starts it once" {
  tab = open_tab("/")
  tab.double_click("Send Heron to the tank")
  tab.press("t")
  expect tab.count(css("#well-heron .settling")) == 1 and tab.count(css("#log .item")) == 0
}

test "as maintenance begins, the advice goes by the new limit, and not the last reading's" {
  tab = open_run(saved_run(hour: 215, orders: [:auto_valves(true)]))
  tab.click("Automatic valves")
  tab.click("Run one hour")

  // The valves give 1,162 of oil and 2,512 of water. That's 600 over the new limit of 1,912, which
  // spoils 62.8% of the oil.
  expect tab.texts(css(".forecast span")) == [
    "As set", "432 bbl/h", "gas 99%", "water 132%",
    "Advised", "1,012 bbl/h", "gas 99%", "water 99%",
  ]
  expect headline(tab) == "Move 2 valves to sell 580 bbl/h more."
}

test "no test is suggested that would still be settling when the run ends" {
  tab = open_run(saved_run(hour: 663))

  // Nine hours are left. Curlew settles in eight, and the others in ten or more.
  expect tab.texts(css("#test-advice .name")) == ["Curlew"]
  tab.click("Run one hour")
  expect tab.count(css("#test-advice .name")) == 0
  expect tab.is_visible("It's too late for another test to help.")
}

fn changes(tab: BrowserTab) -> List<Text> { tab.texts(css(".advised.differs")) }

test "the steps change the advice and its figures, but no valve and no ranking" {
  tab = open_run(saved_run(field: 3))
  (panel, unmoved) = (css("#valve-advice p"), css(".valve b, #test-advice li"))
  (said, before) = (tab.texts(panel), tab.texts(unmoved))
  expect not tab.is_checked("Steps of 5%")
  expect changes(tab) == ["Advice: 17%", "Advice: 100%", "Advice: 94%"]
  expect tab.texts(css(".forecast .oil")) == ["1,648 bbl/h", "1,675 bbl/h"]

  tab.click("Steps of 5%")
  expect tab.texts(css(":is(#well-curlew, #well-eider) .advised")) == ["Advice: 15%", "Advice: 95%"]
  expect tab.texts(css(".forecast .oil")) == ["1,648 bbl/h", "1,672 bbl/h"]
  expect headline(tab) == "Move 3 valves to sell 24 bbl/h more." and tab.texts(unmoved) == before
  expect tab.texts(css("#test-advice :is(.name, .worth)"))[..2] == ["Eider", "+62 bbl/h"]

  tab.click("Steps of 5%")
  expect changes(tab) == ["Advice: 17%", "Advice: 100%", "Advice: 94%"] and tab.texts(panel) == said
}

test "applying the advice in steps shuts a valve that would be barely open" {
  tab = open_run(saved_run(field: 61))
  expect tab.texts(css(":is(#well-brant, #well-heron) .advised")) == ["Advice: 1%", "Advice: 24%"]
  tab.click("Steps of 5%")
  tab.click("Apply the advice")
  expect valves(tab) == "100% Shut Shut 100% 100% 100% 100% 25%"
  expect headline(tab) == "The valves are as advised."
}

test "on Auto a free valve takes its step at once, and the tested one stays" {
  tab = open_run(saved_run(hour: 22, orders: both_on_auto))
  shown = css(":is(#well-eider, #well-fulmar) :is(.valve b, .settling)")
  expect tab.texts(shown) == ["69%", "18 h to settle", "32%"]
  tab.click("Steps of 5%")
  expect tab.texts(shown) == ["69%", "18 h to settle", "30%"]
}

test "a slider still moves by 1%, and Auto works around it in steps" {
  tab = open_tab("/")
  tab.click("Automatic valves")
  tab.click("Steps of 5%")
  tab.type("Brant's valve", "62")
  shown = css(":is(#well-brant, #well-eider, #well-heron) .valve b")
  expect tab.texts(shown) == ["62%", "75%", "70%"]
  expect tab.texts(css("#well-brant .advised")) == ["Locked"]
  tab.click("Steps of 5%")
  expect tab.texts(shown) == ["62%", "77%", "72%"]
}

test "a locked valve is cut back to the whole percent, with the steps on or off" {
  tab = open_run(saved_run(field: 2))
  for well in Well.all { tab.click("Lock {well.label}'s valve") }
  if each(false, true) { tab.click("Steps of 5%") }
  expect changes(tab) == ["Advice: 23%"]
  expect headline(tab) == "The held valves alone break a limit, so Dunlin has to close further."
}

test "the advice takes the step below when the nearest steps would break a limit" {
  tab = open_run(saved_run(field: 1, hour: 191, orders: both_on_auto))
  expect valves(tab) == "63% 3% 100% 100% 100% Shut 45% 100%"

  // With 65% and 5%, the gas would be 2,456 and its limit is 2,450. Auk has more oil than Brant.
  tab.click("Steps of 5%")
  expect valves(tab) == "65% Shut 100% 100% 100% Shut 45% 100%"
  expect tab.count(css(".forecast .alarm")) == 0
}

test "the headline only promises 1% spare if the steps leave it" {
  tab = open_tab("/")
  click_all(tab, ["Automatic valves", "Test Heron", "Run one hour", "Steps of 5%"])
  tab.click("Automatic valves")
  expect valves(tab) == "Shut 60% 100% 100% 100% 10% 100% 30%"
  expect tab.texts(css(".forecast .water")) == ["water 100%", "water 100%"]

  tab.type("Brant's valve", "61")
  expect headline(tab) == "The valves are as good as advised."
  tab.type("Brant's valve", "64")
  expect headline(tab) == "Ease off, to keep within the limits."
  expect tab.count(css(".forecast .alarm")) > 0

  // An hour on, both steps are down.
  tab.type("Brant's valve", "60")
  tab.click("Run one hour")
  expect changes(tab) == ["Advice: 5%"]
    and headline(tab) == "Ease off, to keep 1% below the limits."
}

test "the steps' switch fits a phone, a tablet and a laptop" {
  set_time_limit(120s)
  tab = open_tab("/")
  for width in [320, 360, 800, 1240] {
    tab.resize(width, 800)
    expect tab.is_visible("Steps of 5%")
    for part in ["#valve-advice", "#valve-advice button"] {
      expect not tab.overflows_horizontally(css(part))
    }
  }
}
