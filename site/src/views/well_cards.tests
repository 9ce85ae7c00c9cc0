import test_tabs { css, open_tab, role, wait }

with test_tabs

test "a card shows its own well's estimate, test age, valve and advice" {
  tab = open_tab("/")
  expect tab.texts(css("#well-brant .rate > dd:not(.bar)")) == ["345", "734", "282"]
  expect tab.texts(css("#well-brant .age")) == ["Tested 5 d ago"]
  expect tab.texts(css(".valve b"))
    == ["Shut", "67%", "100%", "100%", "100%", "36%", "100%", "Shut"]
  expect tab.texts(css(".advised.differs")) == ["Advice: 100%", "Advice: 5%", "Advice: 10%"]

  // Brant's test found 822 of gas. Its oil and water have moved too little to point out.
  expect tab.texts(css("#well-brant dt small")) == ["▼10%"]
}

test "the keyboard can find out what a well's last test found" {
  tab = open_tab("/")
  tab.press_in("Brant's valve", "shift+tab")
  tab.press("shift+tab")
  wait(1s)
  expect tab.texts(role(:tooltip))
    == ["Its last test found oil at 343 bbl/h, gas at 822 Mscf/h and water at 268 bbl/h."]
}

test "a test counts once its well has settled" {
  tab = open_tab("/")
  tab.click("Test Curlew")
  for _ in 0..7 { tab.click("Run one hour") }
  expect tab.is_visible("1 h to settle")
    and tab.texts(css("#well-curlew .age")) == ["Tested 4 d ago"]
  tab.click("Run one hour")
  expect tab.texts(css("#well-curlew .age")) == ["Just tested"] and tab.is_visible("Test Curlew")
}

test "moving the valve spoils the test, even if it's moved back" {
  tab = open_tab("/")
  tab.click("Test Curlew")
  tab.click("Run one hour")
  tab.type("Curlew's valve", "80")
  tab.type("Curlew's valve", "100")
  expect tab.count(css(".toast")) == 1
  expect tab.is_visible("Curlew's valve moved, so its test won't count.")
  for _ in 0..10 { tab.click("Run one hour") }
  expect tab.texts(css("#well-curlew .age")) == ["Tested 5 d ago"]
}

test "a shut well is opened to 30% for its test" {
  tab = open_tab("/")
  tab.click("Test Auk")
  expect tab.value("Auk's valve") == "30"
    and tab.texts(css("#well-auk .advised")) == ["Keep it still"]
}

test "taking the tank from another well stops the clock and asks first" {
  tab = open_tab("/")
  tab.click("Test Eider")
  tab.click("Pause for news")
  tab.click("Run")
  wait(600ms)
  tab.click("Test Curlew")
  wait(10s)
  tab.click("Let it finish")
  expect tab.texts(css(".settling")) == ["16 h to settle"]

  tab.click("Test Curlew")
  tab.click("Test Curlew instead")
  expect tab.texts(css(".settling")) == ["8 h to settle"] and tab.is_visible("Test Eider")
}

test "the advice works around a locked valve" {
  tab = open_tab("/")
  tab.click("Lock Fulmar's valve")
  expect tab.texts(css("#well-fulmar .advised")) == ["Locked"]
  tab.click("Lock Fulmar's valve")
  expect tab.texts(css("#well-fulmar .advised")) == ["Advice: 5%"]
}

test "a rate's bar is the estimate, and its tick is the last test" {
  tab = open_tab("/")

  // Brant's gas is estimated at 734 and was tested at 822, on a scale of 1,600.
  expect tab.attribute(css("#well-brant .gas .bar span"), "style") == "width: 45.9%;"
  expect tab.attribute(css("#well-brant .gas .bar i"), "style") == "left: 51.4%;"
}

test "the Test button's tip says whether the valve will go back, and to what" {
  tab = open_tab("/")
  opens = "This opens the valve to 30%."
  expect tab.attribute("Test Auk", "data-tip") == opens
  tab.click("Lock Auk's valve")
  expect tab.attribute("Test Auk", "data-tip")
    == "{opens} It's locked, so it goes back to shut when the test counts or is stopped."
  tab.type("Auk's valve", "29")
  expect tab.attribute("Test Auk", "data-tip")
    == "{opens} It's locked, so it goes back to 29% when the test counts or is stopped."
  tab.type("Auk's valve", "30")
  expect tab.attribute("Test Auk", "data-tip") is none
}

test "a locked valve shuts again as its test counts, and is credited with the test's last hour" {
  tab = open_tab("/")
  tab.click("Lock Heron's valve")
  tab.click("Automatic valves")
  tab.click("Test Heron")
  for _ in 0..12 {
    expect tab.value("Heron's valve") == "30"
    tab.click("Run one hour")
  }

  expect tab.texts(css("#well-heron .valve b, #well-heron .advised")) == ["Shut", "Locked"]
  expect tab.is_visible("The valves are as advised.")

  // Its share is 30% of the oil that's on its card.
  expect tab.texts(css("#well-heron .oil > dd:not(.bar)")) == ["223"]
  herons_oil = css("tbody tr:last-child td:nth-child(2)")
  expect tab.texts(herons_oil) == ["67"]
  tab.click("Run one hour")
  expect tab.texts(herons_oil) == ["0"]

  tab.click("Tests")
  row = tab.texts(css("tbody td"))
  expect row[..3] == ["Day 1, 12:00", "Heron", "30"] and row[6].starts_with("Counted")
}
