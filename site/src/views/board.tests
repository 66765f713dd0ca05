import test_tabs { css, open_tab }
import ../page_tests/driving { serial_on, tire }

with test_tabs

test "the example's troubles are flagged and counted" {
  tab = open_tab("/")
  expect tab.texts(css(".summary li"))
    == ["4 mismatched pairs", "3 wheel faults", "2 due soon", "0 to move"]
  expect tab.texts(css("#truck-1 .gauge")) == ["4 mm apart", "48 mm apart"]
  expect tab.texts(css(".gauge.is-bad"))
    == ["48 mm apart", "42 mm apart", "47 mm apart", "Mixed types"]
  expect tab.texts(css(".has-fault .serial")) == ["K7A2041", "M7B3167", "R5K4306"]
  expect tab.texts(css(".has-warning .serial")) == ["K7A2096", "K5M1260"]
  expect tab.texts(css(".findings li")) == [
    "Right pair: 48 mm apart, limit 20 mm",
    "Position 1: has reached the 60 mm front limit",
    "Left pair: 42 mm apart, limit 20 mm",
    "Left pair: 47 mm apart, limit 20 mm",
    "Position 2: repaired tire on the front",
    "Position 1: due off in 17 days",
    "Position 5: due off in 15 days",
    "Nothing to flag",
    "Right pair: mixed types, 2 mm apart",
    "Position 3: worn out",
  ]
}

test "a tire shows its own figures, and spares stand in order of size" {
  tab = open_tab("/")
  expect tab.texts(css("#wheel-1-4 .tire")) == ["K6C1752 Ø3918 42 mm STD"]
  expect tab.attribute(css("#wheel-1-4 .tread-bar span"), "style") == "width: 42%;"
  expect tab.count(css("#truck-1 .patch")) == 1 and tab.is_visible(css("#wheel-1-4 .patch"))
  expect tab.texts(css("#rack .diameter")) == ["Ø4025", "Ø4024", "Ø4003", "Ø3570", "Ø3481", "Ø3430"]
}

test "a suggestion mends the example, and is one step for Undo however often it's asked for" {
  tab = open_tab("/")
  tab.click("Suggest swaps")
  expect tab.is_visible("The plan now mends 7 more problems. The job card has the steps.")
  expect tab.texts(css(".summary b")) == ["0", "0", "2", "11"]
  tab.click("Suggest swaps")
  expect tab.is_visible("There's nothing to mend.")
  tab.click("Undo")
  expect tab.texts(css(".summary b")) == ["4", "3", "2", "0"]
}

test "a front wheel stays flagged if the only spare is repaired" {
  tab = open_tab("/")
  for serial in ["K7G2603", "M7G3580"] {
    tab.click(tire(serial))
    tab.click("Scrap")
  }

  tab.click("Suggest swaps")
  expect tab.is_visible(
    "The plan now mends 4 more problems. No suitable tire was found for 3 problems."
  )
  expect serial_on(tab, 1, 1) == "K7A2041"
}
