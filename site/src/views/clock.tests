import test_tabs { BrowserTab, css, open_tab }
import ../page_helpers { load_run, open_run, saved_run }
import ../rules/field { Field }

with test_tabs

const labels = css(".week span, .outage span")

fn has_overlap(tab: BrowserTab) -> Bool {
  boxes = tab.bounding_boxes(labels)
  boxes.any(box => boxes.count(it => it.overlaps(box)) > 1)
}

test "maintenance that begins with a week doesn't hide that week's label, or its own" {
  set_time_limit(120s)
  tab = open_run(saved_run(field: 3))
  for width in [1100, 1440] {
    tab.resize(width, 800)
    expect tab.texts(labels) == ["Week 1", "Week 2", "Week 3", "Week 4", "Water −25%", "Gas −25%"]
    expect not has_overlap(tab)
  }
}

test "whichever day maintenance begins on, no labels overlap, and each week's is in that week" {
  set_time_limit(120s)
  var days_seen = Set<Int>()
  tab = open_tab("/")
  for number in 1..=100 {
    days = Field(number).outages.map(it => it.from / 24)
    if days.all(it => days_seen.has(it)) { continue }
    for day in days { days_seen.add(day) }
    load_run(tab, saved_run(field: number))

    // The third is the narrowest that names the maintenance.
    for width in [320, 960, 961, 1600] {
      tab.resize(width, 800)
      expect not has_overlap(tab)
      weeks = tab.bounding_boxes(css(".week"))
      for i, label in tab.bounding_boxes(css(".week span")) {
        expect weeks[i].x <= label.x and label.x + label.width <= weeks[i].x + weeks[i].width
        expect weeks[i].width.is_near(weeks[0].width, 3.0)
      }
    }
  }

  // The water's can begin on five days, and the gas's on seven.
  expect days_seen.size == 12
}
