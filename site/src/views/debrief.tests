import test_tabs { BrowserTab, css, open_tab, wait }
import ../page_helpers { figures, open_run, saved_run }
import ../rules/run_helpers { both_on_auto }
import ../rules/field { Field }
import ../rules/optimum

with test_tabs

fn finish_week(tab: BrowserTab) {
  tab.click("Run")
  wait(6s)
}

fn without_stops(is_automatic: Bool) -> BrowserTab {
  tab = open_tab("/")
  tab.click("Pause for news")
  tab.click("9×")
  if is_automatic {
    tab.click("Automatic valves")
    tab.click("Automatic tests")
  }

  tab
}

fn best_possible(from: Int, until: Int) -> Int {
  site = Field(8)
  List
    .filled_by(until - from, i => {
      optimum.solve(site.potentials(from + i), site.limits(from + i)).oil.round().to_int_clamped()
    })
    .sum()
}

test "there's no hindsight before the week is out" {
  tab = open_tab("/")
  tab.click("Run one hour")
  tab.click("Hindsight")
  expect tab.count(css(".empty")) == 1 and tab.count(css(".breakdown")) == 0
}

test "a week's report stops the clock, and accounts for every barrel of that week" {
  set_time_limit(120s)
  tab = without_stops(is_automatic: false)
  finish_week(tab)
  expect tab.is_visible("Day 8, 00:00")
  first = figures(tab, "dialog .breakdown dd")
  expect first[0] == best_possible(0, 168) and first[..5].sum() == first[5]
  expect figures(tab, ".sold") == [first[5]] and figures(tab, "dialog .cost") == [-first[1]]

  // Nothing was tested, and the advice was ignored.
  expect first[2] == 0 and first[3] < 0 and first[4] < 0

  tab.click("On to week 2")
  finish_week(tab)
  second = figures(tab, "dialog .breakdown dd")
  expect second[0] == best_possible(168, 336) and figures(tab, ".sold") == [first[5] + second[5]]
  expect figures(tab, "dialog .day small") == [8, 9, 10, 11, 12, 13, 14]

  tab.press("escape")
  tab.click("Hindsight")
  expect figures(tab, "#hindsight .breakdown dd") == List.filled_by(6, i => first[i] + second[i])
  expect tab.count(css("#misjudged")) == 0
}

test "a whole run on automatic ties with the console, and then the controls are off" {
  set_time_limit(120s)
  tab = without_stops(is_automatic: true)
  expect tab.is_visible("Steps of 5%")
  for week in 2..=4 {
    finish_week(tab)
    tab.click("On to week {week}")
  }

  finish_week(tab)
  [best, estimates, testing, headroom, engineer, sold] =
    figures(tab, "dialog .breakdown dd") else panic("six figures")
  expect best == best_possible(0, 672) and engineer == 0 and sold == 978_452
  expect tab.texts(css("#standings dt"))
    == ["You", "Testing what the console picks", "Testing each well in turn", "Never testing"]
  expect figures(tab, "#standings .barrels")[..2] == [best - sold, best - sold]

  // Heron's gas doubled before the run, so it starts near 1,100 where the estimate has 581.
  tab.click("See what the wells really did")
  tab.click("Heron")
  expect tab.texts(css(".upsets li"))[0] == "Gas broke in before you came."
  expect tab.texts(css(".plot.gas p")) == ["Gas 0 to 1,400 Mscf/h"]
  expect (tab.attribute(css(".plot.gas .truth"), "points") else "").contains(" 8,21.7 ")
  expect (tab.attribute(css(".plot.gas .estimate"), "points") else "").starts_with("0,58.5 ")

  expect tab.is_visible("Run complete")
  expect ["Run", "Run one hour", "Auk's valve", "Test Auk"].all(it => tab.is_disabled(it))
  expect not tab.is_visible("Steps of 5%")
  tab.click("Hindsight")
  expect figures(tab, "#misjudged .barrels").sum() == -estimates - testing - headroom
  expect figures(tab, "#misjudged .barrels").all(it => it >= 0)
}

fn height(tab: BrowserTab, selector: Str) -> F64 {
  style = tab.attribute(css(selector), "style") else panic("{selector} has no style")
  style.replace("height: ", "").replace("%;", "").to_float() else panic("{style} isn't a height")
}

test "the daily columns and the headline agree with the sum" {
  tab = open_run(saved_run(hour: 168, orders: [:auto_tests(true)]))
  tab.click("Hindsight")
  breakdown = figures(tab, ".breakdown dd")
  (best, cost) = (breakdown[0], -breakdown[1])
  expect tab.texts(css("#hindsight .headline p"))[2]
    == "That's {(F64(cost * 100) / F64(best)).to_fixed(1)}% of the best possible, or ${(cost * 75).with_commas()} at $75 a barrel."

  // A column's height is a percentage of the worst day, which the caption gives.
  caption = tab.texts(css(".daily figcaption"))[0]
  worst = caption.cut('.').0.cut_last(' ').1?.replace(",", "").to_float() else panic("no figure")
  for i, cause in ["estimates", "testing", "headroom"] {
    var drawn = 0.0
    for day in 1..=7 {
      drawn += height(tab, ".day:nth-child({day}) .pile:not(.gain) .{cause}") * worst / 100.0
    }

    // Each of the seven is rounded to a thousandth.
    expect drawn.is_near(F64(-breakdown[i + 1]), worst * 0.0035)
  }
}

test "each well is shown with its own part of the cost, and only gains hang below the line" {
  kept = saved_run(hour: 672, orders: [:auto_tests(true), :auto_valves(true), :set_valve(:auk, 60)])
  tab = open_run(kept)
  tab.click("Hindsight")

  expected = hindsight.review(8, kept.replay().history)
  (names, barrels) = (tab.texts(css("#misjudged dt")), figures(tab, "#misjudged .barrels"))
  for well in Well.all {
    row = names.find_where(it => it == well.label) else panic("{well.label} isn't listed")
    expect barrels[row] == expected.misjudged[Int(well)]
  }

  expect expected.days.any(it => it.sold > it.followed)
  for i, day in expected.days {
    expect (height(tab, ".day:nth-child({i + 1}) .gain .engineer") > 0.0)
      == (day.sold > day.followed)
  }
}

test "the chart by well is the same whether the valves were left alone or put on Auto" {
  runs = [saved_run(hour: 672), saved_run(hour: 672, orders: [:auto_valves(true)])]
  charts = runs.map(kept => {
    tab = open_run(kept)
    tab.click("Hindsight")
    (tab.texts(css("#misjudged dt")), figures(tab, "#misjudged .barrels"))
  })

  expect charts[0] == charts[1]
  (names, barrels) = charts[0]
  expect (names[0], barrels[0]) == ("Brant", 21_907)
}

test "a run that heeds every report beats the console, and none of that is put down to its valves" {
  set_time_limit(120s)
  is_heeding = each(true, false)
  tab = without_stops(is_automatic: true)
  tab.click("Pause for news")
  button = css("#log .fresh button:not([disabled])")
  while not tab.is_visible("Run complete") {
    if tab.count(css("dialog")) > 0 { tab.press("escape") }
    if is_heeding and tab.count(button) > 0 { tab.click(button) }
    finish_week(tab)
  }

  for _ in 0..2 {
    if tab.count(css("dialog")) > 0 { tab.press("escape") }
    tab.click("Hindsight")
    expect figures(tab, "#hindsight .breakdown dd")[4..]
      == [0, if is_heeding { 984_787 } else { 978_452 }]
    expect tab.texts(css("#standings dt"))[..2] == ["You", "Testing what the console picks"]
    short = figures(tab, "#standings .barrels")
    expect short[1] - short[0] == if is_heeding { 6335 } else { 0 }
    tab.reload()
  }

  expect tab.count(css("#log button")) == tab.count(css("#log .deck_report")) > 0
  expect tab.count(css(":is(#log, .wells) button:not([disabled])")) == 0
}

test "six hours in steps cost 96 barrels, which are put down to the engineer" {
  set_time_limit(120s)
  has_steps = each(true, false)
  tab = without_stops(is_automatic: false)
  tab.click("Automatic valves")
  tab.click("Test Heron")
  for hour in 0..=8 {
    if has_steps and hour is 2 | 8 { tab.click("Steps of 5%") }
    if has_steps and 2 <= hour < 8 {
      expect tab.texts(css(":is(#well-brant, #well-fulmar) .valve b")) == ["60%", "5%"]
    }

    tab.click("Run one hour")
  }

  finish_week(tab)
  [_, estimates, _, _, engineer, sold] =
    figures(tab, "dialog .breakdown dd") else panic("six figures")
  expect (estimates, engineer, sold)
    == if has_steps { (-9051, -96, 260_907) } else { (-9051, 0, 261_003) }
}

fn is_wholly_in_view(tab: BrowserTab, selector: Str) -> Bool {
  (part, frame) = (tab.bounding_box(css(selector)), tab.bounding_box(css("dialog")))
  0.0 <= frame.y <= part.y and part.y + part.height <= frame.y + frame.height
}

test "on a short screen, a week's report opens at its headline, and Enter goes on" {
  set_time_limit(120s)
  tab = open_run(saved_run(hour: 167, orders: both_on_auto), screen: each((360, 640), (375, 667)))
  tab.click("Run one hour")
  expect tab.texts(css("dialog h2")) == ["Week 1 of 4, in hindsight"]
  expect figures(tab, "dialog .cost") == [2640]
  expect is_wholly_in_view(tab, "dialog h2") and is_wholly_in_view(tab, "dialog .cost")
  tab.press("enter")
  expect tab.count(css("dialog")) == 0 and tab.is_visible("Day 8, 00:00")
}

test "every report and other dialog opens at its top, however short the screen" {
  set_time_limit(120s)
  (hour, name) = each(
    (167, "Run one hour"),
    (503, "Run one hour"),
    (671, "Run one hour"),
    (5, "Help"),
    (5, "New run"),
    (5, "Test Auk"),
  )

  tab = open_run(saved_run(hour: hour, orders: both_on_auto), screen: (320, 280))
  tab.click(name)
  expect is_wholly_in_view(tab, "dialog h2")
}
