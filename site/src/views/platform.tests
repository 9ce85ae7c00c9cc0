import test_tabs { css, open_tab }
import ../page_helpers { step_hours }

with test_tabs

test "a riser's strands and handle follow its well's flow and valve" {
  tab = open_tab("/")

  // Brant makes 345, 734 and 282 when fully open. It's at 67%, and 110 is one unit wide.
  widths = ["oil", "gas", "water"].map(
    it => tab.attribute(css("#riser-brant .{it}"), "stroke-width") else ""
  )
  expect widths == ["2.1", "4.5", "1.7"]
  tab.type("Brant's valve", "0")
  expect tab.attribute(css("#riser-brant .gas"), "stroke-width") == "0"
  expect tab.attribute(css("#riser-brant .handle"), "transform") == "rotate(0 195 155)"
  expect tab.attribute(css("#riser-curlew .handle"), "transform") == "rotate(-90 325 155)"
}

test "only the tested well is routed to the tank, which fills as it settles" {
  tab = open_tab("/")
  expect tab.count(css(".route")) == 0 and tab.is_visible("Test tank: empty")
  tab.click("Test Curlew")
  step_hours(tab, 4)
  expect tab.count(css(".route")) == 1 and tab.count(css("#riser-curlew .route")) == 1
  expect tab.is_visible("Testing Curlew") and tab.attribute(css(".level"), "y") == "77"
}

test "the picture marks the plant that's overloaded, and flares spare gas" {
  tab = open_tab("/")
  expect tab.texts(css(".outlet.over")) == ["Water treatment: overload"]
    and tab.count(css(".roaring")) == 0
  tab.type("Heron's valve", "100")
  tab.type("Dunlin's valve", "0")
  tab.click("Run one hour")
  expect tab.texts(css(".outlet.over")) == ["Gas compressor: overload"]
    and tab.count(css(".roaring")) == 1
}

test "the separator's layers are in the proportion that the meters read" {
  tab = open_tab("/")

  // Water is 2,643 of 4,319 barrels, or 61.2% of the liquid's 34 units.
  depth = tab.attribute(css(".layers .water"), "height")?.to_float() else panic("there's no water")
  expect depth.is_near(20.8, 0.05)
}
