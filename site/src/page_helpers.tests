// What the page's tests share: opening the page on a saved run, and reading figures back from it.
import json
import test_tabs { BrowserTab, css, open_blank_tab }
import ./rules/field { FieldNumber }
import ./rules/journal { Entry, Journal, RunHour }
import ./rules/run { Order }

// A run that has reached `hour`, and whose orders were all given in one hour.
pub fn saved_run(
  field: FieldNumber = 8,
  hour: RunHour = 0,
  orders: [Order] = [],
  given_at: RunHour = 0,
) -> Journal {
  Journal { field, hour, entries: orders.map(order => Entry { hour: given_at, order }) }
}

// The page takes this for another window's save.
pub fn store_run(tab: BrowserTab, kept: Journal, is_heard: Bool = true) {
  tab.store(:local, "run", json.encode(kept), is_heard: is_heard)
}

pub fn stored_run(tab: BrowserTab) -> Journal {
  json.decode<Journal>(tab.stored(:local, "run") else panic("nothing is saved"))
}

pub fn load_run(tab: BrowserTab, kept: Journal) {
  store_run(tab, kept)
  tab.reload()
}

pub fn open_run(kept: Journal, screen: (Int, Int)? = none, has_touch: Bool = false) -> BrowserTab {
  tab = open_blank_tab()
  if has_touch { tab.add_touch_screen() }
  if screen is some((width, height)) { tab.resize(width, height) }
  store_run(tab, kept)
  tab.visit("/")
  tab
}

pub fn click_all(tab: BrowserTab, names: [Str]) {
  for name in names { tab.click(name) }
}

pub fn step_hours(tab: BrowserTab, hours: Int) {
  for _ in 0..hours { tab.click("Run one hour") }
}

pub fn time(tab: BrowserTab) -> Text { tab.texts(css(".time")).join("") }

// The well in the tank and its valve's opening, or nothing if the tank is empty.
pub fn in_tank(tab: BrowserTab) -> Text {
  tab.texts(css(".testing h3, .testing .valve b")).join(" ")
}

// The log's lines, from the top.
pub fn log(tab: BrowserTab) -> List<Text> { tab.texts(css("#log .item p")) }

// All that shows where a run stands, to compare after a reload or between windows.
pub fn readings(tab: BrowserTab) -> List<Text> {
  tab.texts(css(".controls p, .meter, .well, #queue, #log .item"))
}

// The number that each of these elements begins with. A shut valve's is 0.
pub fn figures(tab: BrowserTab, selector: Str) -> List<Int> {
  tab.texts(css(selector)).map(text => {
    word = text.cut(' ').0.replace("Shut", "0").replace("−", "-")
    word.replace(",", "").replace("%", "").to_int() else panic("{text} isn't a number")
  })
}

// The oil, gas and water that "Who made what" credits to all the wells together.
pub fn total_shares(tab: BrowserTab) -> List<Int> {
  [2, 3, 4].map(column => figures(tab, "tbody td:nth-child({column})").sum())
}
