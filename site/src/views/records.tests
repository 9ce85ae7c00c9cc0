import test_tabs { BrowserTab, css, open_tab }
import ../page_helpers { figures, step_hours, total_shares }

with test_tabs

fn column(tab: BrowserTab, number: Int) -> List<Text> {
  tab.texts(css("tbody td:nth-child({number})"))
}

test "the last hour's shares follow the valves, and add up to the meters" {
  tab = open_tab("/")

  // The shares are 67% of Brant's 345, 36% of Fulmar's 289, and all of the other open wells' oil.
  expect column(tab, 1)
    == ["Auk", "Brant", "Curlew", "Dunlin", "Eider", "Fulmar", "Gannet", "Heron"]
  expect column(tab, 2) == ["0", "231", "346", "392", "284", "104", "319", "0"]
  expect column(tab, 5)[1..3] == ["45", "56"]
  expect total_shares(tab) == [1676, 2109, 2643]
  expect tab.texts(css(".totals dd")) == ["1,676 bbl", "2,109 Mscf", "2,643 bbl"]
}

test "the run's shares add up to all the hours' readings, through tests and valve moves" {
  tab = open_tab("/")
  tab.click("Run so far")
  expect total_shares(tab)[0] == 0
  tab.click("Automatic valves")
  tab.click("Automatic tests")

  var metered = [0, 0, 0]
  for _ in 0..26 {
    tab.click("Run one hour")
    for i, reading in figures(tab, ".reading") { metered[i] += reading }
  }

  expect total_shares(tab) == metered
  expect figures(tab, ".totals dd") == metered
}

test "the tests are listed newest first, and only one that counted has rates" {
  tab = open_tab("/")
  tab.click("Tests")
  expect tab.is_visible("No test has ended yet.")
  tab.click("Test Curlew")
  step_hours(tab, 8)
  tab.click("Test Fulmar")
  tab.type("Fulmar's valve", "50")

  // Curlew really makes 325, 380 and 407 in that hour, and the tank is out by up to 2%.
  expect tab.texts(css("tbody td")).chunks(7).map(row => row.join(" | ")) == [
    "Day 1, 08:00 | Fulmar | 36 |  |  |  | Spoiled: the valve moved",
    "Day 1, 08:00 | Curlew | 100 | 330 | 375 | 401 | Counted: 9% less water than estimated",
  ]
}
