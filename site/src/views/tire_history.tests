import test_tabs { BrowserTab, css, open_tab, role, wait }
import ../page_tests/driving { days_later, fact, figures, go_to, listed, move, sign_off_all, tire }

with test_tabs

fn add_depth(tab: BrowserTab, serial: Str, depth: Int, date: Str? = none) {
  tab.click(tire(serial))
  if date is some(typed) { tab.type("Date", typed) }
  tab.type("Tread (mm)", "{depth}")
  for button in ["Add reading", "Close"] { tab.click(button) }
}

// The rate of the tire's latest stay.
fn rate(tab: BrowserTab, serial: Str) -> Text {
  listed(tab, serial, ".stays small:last-child")[0].replace(" mm/1,000 h", "")
}

test "a depth that's only 480 hours on, or that shows no loss, leaves the site's rate" {
  set_time_limit(120s)
  (days, depth, shown, wears_out) =
    each((24, 44, "3915 / 44", "Jul 7, 2027"), (25, 54, "3935 / 54", "Aug 13, 2027"))
  tab = days_later(open_tab("/"), days)
  add_depth(tab, "K6F1893", depth)
  expect figures(tab, "K6F1893") == shown and rate(tab, "K6F1893") == "Site's rate 14"
  expect fact(tab, "K6F1893", "Wears out") == wears_out
}

test "a truck's new hours count only for later days" {
  set_time_limit(120s)
  first = days_later(open_tab("/"), 10)
  first.click("Edit HT-104")
  first.type("Hours worked a day", "10")
  first.click("Save")
  tab = days_later(first, 30)
  add_depth(tab, "K6F1893", 44)
  expect rate(tab, "K6F1893") == "Measured rate 20"
  expect fact(tab, "K6F1893", "Wears out") == "Sep 2, 2027"
}

test "a depth from before the board knew a tire measures its rate, until it's deleted" {
  set_time_limit(120s)
  tab = open_tab("/")
  add_depth(tab, "K6F1893", 70, date: "2027-01-10")
  expect figures(tab, "K6F1893") == "3935 / 54" and rate(tab, "K6F1893") == "Measured rate 16"
  expect fact(tab, "K6F1893", "Wears out") == "Jul 1, 2027"

  tab.click(tire("K6F1893"))
  expect tab.texts(css(".readings div"))
    == ["Mar 1, 2027 Tread 54 mm, diameter 3,935 mm", "Jan 10, 2027 Tread 70 mm"]
  expect tab.count(css(".readings button")) == 1
  for button in ["Delete the reading of Jan 10, 2027", "Close"] { tab.click(button) }
  expect rate(tab, "K6F1893") == "Site's rate 14"
  expect fact(tab, "K6F1893", "Wears out") == "Jul 19, 2027"
}

test "a front tire's rate stays with its stay, which a late reading can still change" {
  set_time_limit(5m)
  march_26 = days_later(open_tab("/"), 25)
  add_depth(march_26, "K7E2415", 79)
  expect rate(march_26, "K7E2415") == "Measured rate 24"
  expect fact(march_26, "K7E2415", "Front limit") == "May 5, 2027"
  expect fact(march_26, "K7E2415", "Wears out") == "Oct 12, 2027"

  april_5 = days_later(march_26, 10)
  expect figures(april_5, "K7E2415") == "3983 / 75"
  for target in [tire("K7E2415"), "To rack"] { april_5.click(target) }
  sign_off_all(april_5)
  expect figures(april_5, "K7E2415") == "3983 / 75"

  tab = days_later(april_5, 10)
  expect figures(tab, "K7E2415") == "3983 / 75"
  add_depth(tab, "K7E2415", 76, date: "2027-03-31")
  expect listed(tab, "K7E2415", ".stays li") == [
    "HT-104 position 2 From before the board knew it, until Apr 5, 2027 Measured rate 25 mm/1,000 h",
  ]
  expect figures(tab, "K7E2415") == "3982 / 74"

  move(tab, "K7E2415", 1, 1)
  expect fact(tab, "K7E2415", "Front limit") == "May 23, 2027"
  go_to(tab, "Tire life")
  tab.type(css("input[type=search]"), "K7E2415")
  wait(1s)
  expect tab.texts(css("tbody tr"))[0]
    .contains("HT-101 1 59/80R63 Standard 3,982 mm 74 mm Mar 31, 2027 18 0 May 23, 2027")
}

test "stays keep a deleted truck's name, and each of the site's rates that they ran at" {
  set_time_limit(120s)
  first = open_tab("/")
  expect listed(first, "K7G2603", ".stays li").is_empty()
  move(first, "K7A2041", 4, 6)
  sign_off_all(first)
  for button in ["Edit HT-101", "Delete truck", "Delete"] { first.click(button) }

  tab = days_later(first, 2)
  tab.click("Site rules")
  tab.type(css("[name=rear_wear]"), "30")
  tab.click("Save")
  expect listed(tab, "K7A2041", ".stays li") == [
    "HT-104 position 6 From Mar 1, 2027, until now Site's rate 14, then 30 mm/1,000 h",
    "HT-101 position 1 From before the board knew it, until Mar 1, 2027 Site's rate 18 mm/1,000 h",
  ]
}

test "a reading with no figure, or with a later date, isn't added" {
  tab = open_tab("/")
  for target in [tire("K6F1893"), "Add reading"] { tab.click(target) }
  expect tab.texts(role(:alert)) == ["Enter a tread depth, a diameter or both."]
  tab.type("Diameter (mm)", "3930")
  tab.type("Date", "2027-03-02")
  tab.click("Add reading")
  expect tab.texts(role(:alert)) == ["A reading's date must be today, or up to 1,000 days earlier."]

  tab.type("Date", "2027-02-28")
  tab.click("Add reading")
  expect tab.texts(css(".readings div"))[1..] == ["Feb 28, 2027 Diameter 3,930 mm"]
  expect tab.count(role(:alert)) == 0 and tab.value("Diameter (mm)") == ""
}
