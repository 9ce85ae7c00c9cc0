import random
import test_tabs { BrowserTab, css, open_tab, role, wait }
import ../page_helpers { click_all, open_run, saved_run, step_hours }
import ../rules/run_helpers { both_on_auto }
import ../rules/wells { Well }

with test_tabs

test "a card shows its own well's estimate, test age, valve and advice" {
  tab = open_tab("/")
  expect tab.texts(css("#well-brant .rate > dd:not(.bar)")) == ["345", "734", "282"]
  expect tab.texts(css("#well-brant .age")) == ["Tested 5 d ago"]
  expect tab.texts(css(".valve b"))
    == ["Shut", "67%", "100%", "100%", "100%", "36%", "100%", "Shut"]
  expect tab.texts(css(".advised.differs")) == ["Advice: 100%", "Advice: 5%", "Advice: 10%"]

  // Brant's test found 822 of gas. Its oil and water have moved too little to point out.
  expect tab.texts(css("#well-brant dt small")) == ["▼10%"]
}

test "the keyboard can find out what a well's last test found" {
  tab = open_tab("/")
  tab.press_in("Brant's valve", "shift+tab")
  tab.press("shift+tab")
  wait(1s)
  expect tab.texts(role(:tooltip))
    == ["Its last test found oil at 343 bbl/h, gas at 822 Mscf/h and water at 268 bbl/h."]
}

test "a test counts once its well has settled" {
  tab = open_tab("/")
  tab.click("Test Curlew")
  step_hours(tab, 7)
  expect tab.is_visible("1 h to settle")
    and tab.texts(css("#well-curlew .age")) == ["Tested 4 d ago"]
  tab.click("Run one hour")
  expect tab.texts(css("#well-curlew .age")) == ["Just tested"] and tab.is_visible("Test Curlew")
}

test "moving the valve spoils the test, even if it's moved back" {
  tab = open_tab("/")
  tab.click("Test Curlew")
  tab.click("Run one hour")
  tab.type("Curlew's valve", "80")
  tab.type("Curlew's valve", "100")
  expect tab.count(css(".toast")) == 1
  expect tab.is_visible("Curlew's valve moved, so its test won't count.")
  step_hours(tab, 10)
  expect tab.texts(css("#well-curlew .age")) == ["Tested 5 d ago"]
}

test "a shut well is opened to 30% for its test" {
  tab = open_tab("/")
  tab.click("Test Auk")
  expect tab.value("Auk's valve") == "30"
    and tab.texts(css("#well-auk .advised")) == ["Keep it still"]
}

test "taking the tank from another well stops the clock and asks first" {
  tab = open_tab("/")
  tab.click("Test Eider")
  tab.click("Pause for news")
  tab.click("Run")
  wait(600ms)
  tab.click("Test Curlew")
  wait(10s)
  tab.click("Let it finish")
  expect tab.texts(css(".settling")) == ["16 h to settle"]

  tab.click("Test Curlew")
  tab.click("Test Curlew instead")
  expect tab.texts(css(".settling")) == ["8 h to settle"] and tab.is_visible("Test Eider")
}

test "the advice works around a locked valve" {
  tab = open_tab("/")
  tab.click("Lock Fulmar's valve")
  expect tab.texts(css("#well-fulmar .advised")) == ["Locked"]
  tab.click("Lock Fulmar's valve")
  expect tab.texts(css("#well-fulmar .advised")) == ["Advice: 5%"]
}

test "a rate's bar is the estimate, and its tick is the last test" {
  tab = open_tab("/")

  // Brant's gas is estimated at 734 and was tested at 822, on a scale of 1,600.
  expect tab.attribute(css("#well-brant .gas .bar span"), "style") == "width: 45.9%;"
  expect tab.attribute(css("#well-brant .gas .bar i"), "style") == "left: 51.4%;"
}

test "the Test button's tip says whether the valve will go back, and to what" {
  tab = open_tab("/")
  opens = "This opens the valve to 30%."
  expect tab.attribute("Test Auk", "data-tip") == opens
  tab.click("Lock Auk's valve")
  expect tab.attribute("Test Auk", "data-tip")
    == "{opens} It's locked, so it goes back to shut when the test counts or is stopped."
  tab.type("Auk's valve", "29")
  expect tab.attribute("Test Auk", "data-tip")
    == "{opens} It's locked, so it goes back to 29% when the test counts or is stopped."
  tab.type("Auk's valve", "30")
  expect tab.attribute("Test Auk", "data-tip") is none
}

test "a locked valve shuts again as its test counts, and is credited with the test's last hour" {
  tab = open_tab("/")
  tab.click("Lock Heron's valve")
  tab.click("Automatic valves")
  tab.click("Test Heron")
  for _ in 0..12 {
    expect tab.value("Heron's valve") == "30"
    tab.click("Run one hour")
  }

  expect tab.texts(css("#well-heron .valve b, #well-heron .advised")) == ["Shut", "Locked"]
  expect tab.is_visible("The valves are as advised.")

  // Its share is 30% of the oil that's on its card.
  expect tab.texts(css("#well-heron .oil > dd:not(.bar)")) == ["223"]
  herons_oil = css("tbody tr:last-child td:nth-child(2)")
  expect tab.texts(herons_oil) == ["67"]
  tab.click("Run one hour")
  expect tab.texts(herons_oil) == ["0"]

  tab.click("Tests")
  row = tab.texts(css("tbody td"))
  expect row[..3] == ["Day 1, 12:00", "Heron", "30"] and row[6].starts_with("Counted")
}

fn ranking(tab: BrowserTab) -> List<Text> {
  tab.texts(css("#test-advice .name, #test-advice .worth"))
}

fn suspected(tab: BrowserTab, name: Str) -> Text {
  tab.texts(css("#well-{name} .suspicions p")).join("")
}

test "a suspicion changes the ranking at once, and no rate, date or advice" {
  tab = open_tab("/")
  figures = css(".rate, .age, .valve, #valve-advice")
  (ranked, shown) = (ranking(tab), tab.texts(figures))
  expect ranked[0] == "Heron"

  tab.click("Suspect water in Eider")
  expect ranking(tab)[..2] == ["Eider", "+69 bbl/h"]
    and suspected(tab, "eider") == "Water suspected"
  expect tab.texts(css(`.suspicions [aria-pressed="true"]`)) == ["Water"]
  tab.click("Suspect gas in Eider")
  expect ranking(tab)[..2] == ["Eider", "+76 bbl/h"] and suspected(tab, "eider") == "Both suspected"
  expect tab.texts(figures) == shown and tab.texts(css("#well-eider .age")) == ["Tested 4 d ago"]

  tab.click("Suspect water in Eider")
  expect suspected(tab, "eider") == "Gas suspected"
  tab.click("Suspect gas in Eider")
  expect ranking(tab) == ranked and suspected(tab, "eider") == "Suspect its…"
}

test "a suspected well takes more of the blame at the next reading" {
  (is_suspected, brant, heron) = each((true, "809", "660"), (false, "818", "593"))
  tab = open_tab("/")
  tab.click("Automatic valves")
  tab.click("Test Heron")
  if is_suspected { tab.click("Suspect gas in Heron") }
  tab.click("Run one hour")
  expect tab.texts(css(":is(#well-brant, #well-heron) .gas > dd:not(.bar)")) == [brant, heron]
}

test "a suspicion outlasts a stopped test, and ends as one counts" {
  tab = open_tab("/")
  click_all(tab, ["Automatic valves", "Test Heron", "Suspect gas in Heron", "Run one hour"])
  tab.click("Stop Heron's test")
  tab.click("Test Heron")
  for _ in 0..12 {
    expect suspected(tab, "heron") == "Gas suspected"
    tab.click("Run one hour")
  }

  expect tab.is_visible("Day 1, 13:00") and suspected(tab, "heron") == "Suspect its…"
}

const phone = (390, 800)

// A finger lands `x` pixels along the target, and goes through each of these offsets from there.
// This returns how far the page scrolled.
fn swipe(tab: BrowserTab, target: Str, x: F64, path: [(F64, F64)]) -> F64 {
  // The finger and the page both need room to go up or down.
  tab.scroll_by(css("main"), 0.0, tab.bounding_box(target).y - 250.0)
  y = tab.bounding_box(target).height / 2.0
  tab.finger_down(target, x, y)
  start = tab.bounding_box(target)
  for (right, down) in path {
    scrolled = start.y - tab.bounding_box(target).y
    on_screen = (start.x + x + right).clamp(1.0, 389.0)
    tab.finger_move(target, on_screen - start.x, y + down + scrolled)
  }

  tab.finger_up()
  wait(500ms)
  start.y - tab.bounding_box(target).y
}

// On a busy machine Chromium scrolls short by a few of the finger's moves, so these are kept small.
const straight_up = [(0.0, -30.0), (0.0, -60.0), (0.0, -90.0), (0.0, -120.0), (0.0, -150.0)]

test "a swipe up from a tested well's slider scrolls the page, and its test still counts" {
  set_time_limit(120s)
  tab = open_run(saved_run(hour: 17, orders: [:start_test(:eider)]), screen: phone, has_touch: true)
  width = tab.bounding_box("Eider's valve").width

  // The second is just off the center of the knob.
  for x in [width / 2.0, width - 14.0] {
    expect swipe(tab, "Eider's valve", x, straight_up) > 100.0
    expect tab.value("Eider's valve") == "100" and tab.is_visible("1 h to settle")
  }

  tab.click("Run one hour")
  expect tab.texts(css("#well-eider .age")) == ["Just tested"]
}

test "on Auto, a swipe up from a slider locks nothing, but dragging its knob sideways does" {
  set_time_limit(120s)
  tab = open_run(saved_run(orders: both_on_auto), screen: phone, has_touch: true)
  curlew = css("#well-curlew .valve b, #well-curlew .advised")
  expect swipe(tab, "Curlew's valve", 16.0, straight_up) > 100.0
  expect tab.texts(curlew) == ["100%", "As advised"] and tab.value("Curlew's valve") == "100"
  expect tab.texts(css(".forecast .oil"))[0] == "1,714 bbl/h"

  width = tab.bounding_box("Curlew's valve").width
  expect swipe(tab, "Curlew's valve", width - 8.0, [(8.0 - width / 2.0, 0.0)]) == 0.0
  expect tab.texts(curlew) == ["50%", "Locked"]
}

test "a swipe that scrolls changes nothing, whatever it starts on and however it wanders" {
  set_time_limit(120s)
  var rng = random.new(1)
  tab = open_run(saved_run(hour: 76, orders: both_on_auto), screen: phone, has_touch: true)
  tab.click("Queue Eider")
  shown = css(".time, .well, aside")
  before = (tab.stored(:local, "run"), tab.texts(shown))
  others: List<Text> = [
    "Lock Auk's valve", "Suspect gas in Auk", "Test Auk", "Queue Auk", "Automatic valves",
    "Steps of 5%", css("#test-advice > button"), "Remove Eider from the queue",
  ]

  for target in Well.all.map(it => "{it.label}'s valve") + others {
    // It may waver sideways first, and then slants, and may end up going sideways.
    (waver, slant) = (F64(rng.between(-9, 9)), F64(rng.between(-70, 70)))
    down = if rng.chance(0.5) { 100.0 } else { -100.0 }
    path = [(waver, 0.0), (slant, down), (slant * 2.0, down)]
    x = tab.bounding_box(target).width * (0.05 + 0.9 * rng.float())
    expect swipe(tab, target, x, path).abs() > 50.0
    tab.scroll_by(target, 0.0, -down)
    expect (tab.stored(:local, "run"), tab.texts(shown)) == before
    expect Well.all.map(it => "{tab.value("{it.label}'s valve")}%")
      == tab.texts(css(".valve b")).map(it => it.replace("Shut", "0%"))
  }
}

test "after a swipe, a slider still takes a tap, a short drag, a long one, the mouse and the keys" {
  set_time_limit(120s)
  tab = open_run(saved_run(), screen: phone, has_touch: true)
  (slider, shown) = ("Eider's valve", css("#well-eider .valve b"))
  box = tab.bounding_box(slider)
  (x, y) = (box.width / 2.0, box.height / 2.0)

  _ = swipe(tab, slider, x, straight_up)
  tab.press_in(slider, "left")
  expect tab.texts(shown) == ["99%"]
  tab.tap(slider)
  expect tab.texts(shown) == ["50%"]

  // The valve follows a drag before the finger lifts.
  tab.finger_down(slider, x, y)
  tab.finger_move(slider, box.width, y)
  expect tab.texts(shown) == ["100%"]
  tab.finger_up()
  expect swipe(tab, slider, x, [(6.0, 2.0)]) == 0.0 and tab.texts(shown) == ["50%"]

  _ = swipe(tab, slider, 16.0, straight_up)
  tab.point_at(slider, 2.0, y)
  tab.pointer_down()
  expect tab.texts(shown) == ["Shut"]
  tab.pointer_up()
}

test "a second finger doesn't move a slider that it lands on during a scroll" {
  set_time_limit(120s)
  tab = open_run(saved_run(), screen: phone, has_touch: true)
  _ = swipe(tab, "Eider's valve", 16.0, straight_up)
  tab.finger_down(css("#well-fulmar h3"), 5.0, 5.0)
  tab.finger_move(css("#well-fulmar h3"), 5.0, 65.0)
  tab.finger_down("Eider's valve", 40.0, 8.0, finger: 2)
  tab.finger_up(finger: 2)
  tab.finger_up()
  expect tab.texts(css("#well-eider .valve b")) == ["100%"]
}
