import test_tabs { BrowserTab, css, open_tab }

with test_tabs

fn on_field(number: Int) -> BrowserTab {
  tab = open_tab("/")
  tab.store(:local, "run", `{"field":` + "{number}" + `}`)
  tab.reload()
  tab
}

const labels = css(".week span, .outage span")

fn has_overlap(tab: BrowserTab) -> Bool {
  boxes = tab.bounding_boxes(labels)
  boxes.any(box => boxes.count(it => it.overlaps(box)) > 1)
}

test "maintenance that begins with a week doesn't hide that week's label, or its own" {
  set_time_limit(120s)
  tab = on_field(3)
  for width in [1100, 1440] {
    tab.resize(width, 800)
    expect tab.texts(labels) == ["Week 1", "Week 2", "Week 3", "Week 4", "Water −25%", "Gas −25%"]
    expect not has_overlap(tab)
  }
}
