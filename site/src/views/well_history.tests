import test_tabs { BrowserTab, css, open_tab }
import ../page_helpers { step_hours }

with test_tabs

fn points(tab: BrowserTab, selector: Str) -> List<Text> {
  drawn = tab.attribute(css(selector), "points") else panic("nothing is drawn for {selector}")
  drawn.words().list().map(it => "{it}")
}

test "a well's plots show its own estimates, tests and valve, and keep the truth hidden" {
  tab = open_tab("/")
  tab.click("Well history")
  tab.click("Curlew")
  tab.click("Test Curlew")
  step_hours(tab, 8)
  tab.type("Curlew's valve", "25")
  tab.click("Run one hour")

  // The plot's 100 units cover 600 barrels, from the top. The estimate was 440, and the test 401.
  expect tab.texts(css(".plot.water p")) == ["Water 0 to 600 bbl/h"]
  expect points(tab, ".plot.water .estimate")[0] == "0,26.7"
  expect tab.attribute(css(".plot.water .tested"), "d") == "M 8 33.2 h 0"
  expect points(tab, ".valve-plot polygon")[8..] == ["7,0", "8,75", "9,100"]
  expect tab.count(css("polyline.truth")) == 0 and tab.count(css(".upsets")) == 0

  tab.click("Dunlin")
  expect tab.count(css("path.tested")) == 0
}
