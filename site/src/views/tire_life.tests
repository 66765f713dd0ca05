// The dates and counts here come from wearing the example down a day at a time, outside this
// program.
import test_tabs { BrowserTab, css, open_tab, wait }
import ../page_tests/driving { days_later, go_to, inspect, move }

with test_tabs

fn monthly_counts(tab: BrowserTab) -> Text { tab.texts(css(".chart b")).join(" ") }

test "tires are listed and counted by when they wear out" {
  tab = open_tab("/")
  go_to(tab, "Tire life")
  expect tab.texts(css("tbody tr"))[..2] == [
    "R5K4306 HT-202 3 46/90R57 Cut-resistant 3,406 mm 14 mm Mar 1, 2027 14 0 Now",
    "K5M1260 HT-104 5 59/80R63 Standard 3,873 mm 19 mm Mar 1, 2027 14 2 Mar 16, 2027",
  ]
  expect monthly_counts(tab) == "3 3 1 8 6 4 2 4 2 3 0 0 0"
  expect tab.texts(css(".chart small")).join(" ")
    == "Mar Apr May Jun Jul Aug Sep Oct Nov Dec Jan Feb Later"
  expect tab.bounding_boxes(css(".pile"))[2..5].map(box => box.height) == [15.0, 120.0, 90.0]
}

test "the chart follows the search, and a front tire's bar has both parts of its life" {
  tab = open_tab("/")
  go_to(tab, "Tire life")
  tab.type(css("input[type=search]"), "R7C5520")
  wait(1s)
  expect monthly_counts(tab) == "0 0 0 0 0 0 0 0 0 1 0 0 0"
  expect tab.texts(css("tbody tr")) == [
    "R7C5520 HT-201 1 46/90R57 Cut-resistant 3,556 mm 90 mm Mar 1, 2027 18 0 Jun 14, 2027 Dec 31, 2027",
  ]

  // It has the longest life, of which 105 days are at the front and 200 at the rear.
  expect tab.attribute(css(".life .on-front"), "style") == "width: 34%;"
  expect tab.attribute(css(".life .on-rear"), "style") == "width: 65%;"
}

test "the forecast follows the plan" {
  tab = open_tab("/")
  move(tab, "R5M4590", 6, 3)
  go_to(tab, "Tire life")
  expect monthly_counts(tab) == "2 4 1 8 6 4 2 4 2 3 0 0 0"
}

test "tires sort by rate and by when they were gauged, and a measured rate is marked" {
  set_time_limit(120s)
  tab = days_later(open_tab("/"), 35)
  inspect(tab, "HT-104", "2027-03-26", [("K6F1893", 44)])
  inspect(tab, "HT-101", "2027-04-02", [("K6C1730", 39)])
  go_to(tab, "Tire life")
  slow = "K6C1730 HT-101 3 59/80R63 Standard 3,911 mm 39 mm Apr 2, 2027 measured 8 0 Aug 30, 2027"
  fast = "K6F1893 HT-104 4 59/80R63 Standard 3,907 mm 40 mm Mar 26, 2027 measured 20 0 Jun 7, 2027"
  for wanted in [slow, fast] {
    tab.click(css("th button", showing: "Rate"))
    expect tab.texts(css("tbody tr"))[0] == wanted
  }

  for _ in 0..2 { tab.click(css("th button", showing: "Last gauged")) }
  expect tab.texts(css("tbody tr"))[..2] == [slow, fast]
  expect tab.count(css("tbody .badge")) == 2
}

test "the chart follows a measured rate" {
  set_time_limit(120s)
  tab = days_later(open_tab("/"), 25)
  go_to(tab, "Tire life")

  // K7A2041 has stayed on the front, which has brought it from August 2 to July 26.
  expect monthly_counts(tab) == "3 3 1 8 7 3 2 4 2 3 0 0 0"
  go_to(tab, "Board")
  inspect(tab, "HT-104", none, [("K6F1893", 44)])
  go_to(tab, "Tire life")
  expect monthly_counts(tab) == "3 3 1 9 6 3 2 4 2 3 0 0 0"
}
