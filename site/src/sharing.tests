// Each of test_tabs's tabs stands for a window.
import random
import test_tabs { BrowserTab, css, open_blank_tab, open_tab, wait }
import ./page_helpers {
  click_all, load_run, open_run, readings, saved_run, step_hours, store_run, stored_run,
}
import ./rules/journal { Entry }
import ./rules/run_helpers { both_on_auto }
import ./rules/wells { Well }

with test_tabs

test "a second window follows the first, and stops it by taking over" {
  first = open_tab("/")
  second = open_tab("/")
  first.click("Pause for news")
  first.click("Run")
  wait(2100ms)
  second.click("Test Eider")
  wait(5s)
  expect first.is_visible("Run") and first.is_visible("Day 1, 08:00")
  expect readings(first) == readings(second) and first.is_visible("18 h to settle")
}

test "two windows share the suspicions and the queue, which a reload keeps and a new run clears" {
  (first, second) = (open_tab("/"), open_tab("/"))

  // Neither window has time to take up what the other has just done.
  first.click("Queue Curlew")
  second.click("Queue Eider")
  first.click("Suspect gas in Brant")
  second.click("Suspect water in Brant")
  first.click("Queue Auk")
  second.click("Queue Auk")
  wait(1s)

  said = css(".testing h3, #queue b, .suspicions .any")
  expect first.texts(said) == ["Both suspected", "Curlew", "Eider", "Auk"]
  expect readings(second) == readings(first)
  second.reload()
  expect readings(second) == readings(first)

  second.click("New run")
  second.click("Start")
  wait(1s)
  expect first.texts(said) == []
}

test "two windows share the steps' switch, which a reload keeps and a new run turns off" {
  (first, second) = (open_tab("/"), open_tab("/"))
  load_run(first, saved_run(field: 3))
  first.click("Steps of 5%")
  first.reload()
  wait(1s)
  for tab in [first, second] {
    expect tab.is_checked("Steps of 5%")
    expect tab.texts(css("#well-curlew .advised")) == ["Advice: 15%"]
  }

  second.click("New run")
  second.type("Field number", "8")
  second.click("Start")
  wait(1s)
  expect not first.is_checked("Steps of 5%") and not second.is_checked("Steps of 5%")
}

test "a window that slept through another's weeks doesn't save over them" {
  tab = open_tab("/")
  store_run(tab, saved_run(field: 21, hour: 400), is_heard: false)
  tab.click("Run one hour")
  tab.reload()
  expect tab.has_text(css("hgroup"), "Field 21 ") and tab.is_visible("Day 17, 17:00")
}

type Act =
  | move_valve
  | lock
  | send_to_tank
  | send_best
  | apply
  | switch_auto
  | step
  | run
  | suspect
  | queue
  | switch_steps

fn perform(tab: BrowserTab, act: Act) {
  match act {
    :move_valve => tab.type("Auk's valve", "15")
    :lock => tab.click("Lock Auk's valve")
    :send_to_tank => tab.click("Test Eider")
    :send_best => tab.press("t")
    :apply => tab.press("a")
    :switch_auto => tab.click("Automatic valves")
    :step => tab.click("Run one hour")
    :run => tab.click("Run")
    :suspect => tab.click("Suspect gas in Auk")
    :queue => tab.click("Queue Eider")
    :switch_steps => tab.click("Steps of 5%")
  }

  wait(600ms)
}

test "whatever a window does next, it does to the newest run, even if it hasn't heard of that" {
  set_time_limit(120s)
  (act, is_heard) = (Act.all[each(0..Act.all.size)], each(false, true))
  given = [Entry { hour: 0, order: :start_test(:eider) }, Entry { hour: 4, order: :stop_test }]
  newest = Journal { field: 21, hour: 5, entries: given }

  behind = open_tab("/")
  store_run(behind, newest, is_heard: is_heard)
  perform(behind, act)

  up_to_date = open_blank_tab(browser: "another")
  store_run(up_to_date, newest)
  up_to_date.visit("/")
  expect up_to_date.is_visible("Day 1, 05:00")
  kept = behind.stored(:local, "run")
  perform(up_to_date, act)
  expect up_to_date.stored(:local, "run") == kept
}

test "a window that wakes with its clock running stops, and takes up the newer run" {
  tab = open_tab("/")
  tab.click("Run")
  store_run(tab, saved_run(field: 21, hour: 400), is_heard: false)
  wait(2s)
  expect tab.is_visible("Day 17, 16:00") and tab.is_visible("Run")
}

test "New run warns about a run that another window has saved, even before this one has heard of it" {
  tab = open_tab("/")
  store_run(tab, saved_run(field: 21, hour: 5), is_heard: false)
  tab.click("New run")
  expect tab.is_visible("This ends the run that you're in.")
}

test "a run goes on when the browser has no room to save it" {
  tab = open_tab("/")
  tab.click("Run one hour")
  tab.set_storage_full(true)
  tab.click("Test Eider")
  step_hours(tab, 3)
  wait(1s)
  expect tab.is_visible("Day 1, 04:00") and tab.is_visible("15 h to settle")

  tab.set_storage_full(false)
  tab.click("Run one hour")
  tab.reload()
  expect tab.is_visible("Day 1, 05:00") and tab.is_visible("14 h to settle")
}

test "agreeing to stop one test doesn't stop another that has taken its place" {
  tab = open_tab("/")
  tab.click("Test Eider")
  tab.click("Run one hour")
  tab.click("Test Curlew")
  store_run(tab, saved_run(hour: 15, orders: [:start_test(:gannet)]))
  wait(1s)
  tab.click("Test Curlew instead")
  expect tab.texts(css(".testing h3, .settling")) == ["Gannet", "1 h to settle"]
}

test "a week's report closes when another window starts over" {
  first = open_run(saved_run(hour: 167))
  first.click("Run one hour")
  expect first.is_visible("On to week 2")
  store_run(first, saved_run(field: 9))
  wait(1s)
  expect not first.is_visible("On to week 2") and first.is_visible("Day 1, 00:00")
}

fn notices(tab: BrowserTab) -> List<Text> { tab.texts(css(".toast")) }

fn is_auk_locked(tab: BrowserTab) -> Bool {
  tab.attribute("Lock Auk's valve", "aria-pressed") == "true"
}

// Test tabs hear of a save at once, and real windows take some milliseconds. So this test makes the
// save that the first window's clock would, if it hadn't yet heard of the lock.
test "an order that's given just as another window's clock passes an hour is kept in both" {
  set_time_limit(120s)
  pace = each("1×", "9×")
  (first, second) = (open_tab("/"), open_tab("/"))
  load_run(first, saved_run(hour: 510, orders: both_on_auto))
  click_all(first, ["Pause for news", pace, "Run"])
  wait(1100ms)

  unaware = stored_run(first)
  second.click("Lock Auk's valve")
  store_run(second, Journal { ..unaware, hour: unaware.hour + 1 })
  wait(1s)
  for tab in [first, second] {
    expect is_auk_locked(tab) and tab.is_visible("Run") and notices(tab) == []
  }

  expect readings(first) == readings(second) and stored_run(first).hour == unaware.hour
}

test "a slider's whole drag, or a new run, is kept though another window's clock saves over it" {
  starts_over = each(false, true)
  tab = open_tab("/")
  tab.click("Run one hour")
  if starts_over {
    tab.click("New run")
    tab.type("Field number", "21")
    tab.click("Start")
  } else {
    for opening in ["10", "20", "30"] { tab.type("Auk's valve", opening) }
  }

  (shown, wanted) = (readings(tab), stored_run(tab))
  for hour in 2..=4 { store_run(tab, saved_run(hour: hour)) }

  wait(1s)
  expect readings(tab) == shown and stored_run(tab) == wanted and notices(tab) == []
}

test "an order that can't be kept is said to be lost, until that's dismissed" {
  lost = "An order was lost, because another window saved over it. Check, and give it again."
  replaced = "Another window has replaced this run with a new one."

  // These leave fields out, as the page never does, so that it shows if one is saved again.
  (delay, newest, notice) = each(
    (0s, `{"field":8,"entries":[{"hour":0,"order":"apply_advice"}]}`, lost),
    (1m, `{"field":8,"hour":100}`, lost),
    (0s, `{"field":8}`, replaced),
    (0s, `{"field":9,"hour":1}`, replaced),
  )

  tab = open_tab("/")
  tab.click("Lock Auk's valve")
  wait(delay)
  tab.store(:local, "run", newest)
  wait(1m)
  expect not is_auk_locked(tab) and notices(tab) == ["{notice} ×"]
  expect tab.stored(:local, "run") == newest
}

// The other window starts from any of the last few saves, runs on, may give an order or start over,
// and then saves. This window hears of that at once, late or never.
test "whatever another window saves, this one keeps each order that it has shown, or says that it hasn't" {
  set_time_limit(120s)
  var rng = random.new(each(1, 2, 3))
  tab = open_tab("/")
  tab.click("Run one hour")
  var told = 0, untold = 0

  for _ in 0..20 {
    var saves: List<Journal> = [stored_run(tab)]
    for _ in 0..rng.between(1, 3) {
      tab.click("Suspect gas in {Well.all[rng.below(8)].label}")
      saves.push(stored_run(tab))
    }

    shown = stored_run(tab)
    var other = copy saves[rng.below(saves.size)]
    other.hour += rng.between(1, 3)
    match rng.below(6) {
      0 | 1 => other.entries.push(Entry { hour: other.hour, order: :apply_advice })
      2 => other = Journal { field: rng.between(8, 9) }
      else => {}
    }

    if rng.chance(0.25) { wait(1m) }
    store_run(tab, other, is_heard: rng.chance(0.7))
    tab.click("Run one hour")
    wait(3s)

    now = stored_run(tab)
    is_kept = now.field == shown.field
      and shown.entries == now.entries[..min(shown.entries.size, now.entries.size)]
    expect notices(tab).size == if is_kept { 0 } else { 1 }
    if is_kept {
      untold += 1
    } else {
      told += 1
      tab.click("Dismiss")
    }

    // Nor is the other window's order the price of keeping this one's.
    expect other.entries.all(it => now.entries.has(it))
  }

  expect told > 0 and untold > 0
}
