// Correcting a mistyped serial on the page.
import test_tabs { css, open_tab, role, wait }
import ./driving {
  choose_file, correct, days_later, fact, figures, formerly, go_to, inspect, listed, move,
  open_editor, restore_backup, saved_board, serial_on, sign_off_all, take_backup, tire,
}

with test_tabs

test "a corrected tire keeps its readings, its stay and its rate, and Undo brings the serial back" {
  set_time_limit(120s)
  tab = days_later(open_tab("/"), 25)
  inspect(tab, "HT-104", none, [("K6F1881", 48), ("K6F1893", 44)])
  correct(tab, "K6F1893", "k6f 1898")
  expect serial_on(tab, 4, 4) == "K6F1898" and figures(tab, "K6F1898") == "3915 / 44"
  past: List<Text> = [
    "HT-104 position 4 From before the board knew it, until now Measured rate 20 mm/1,000 h",
    "Mar 26, 2027 Tread 44 mm",
    "Mar 1, 2027 Tread 54 mm, diameter 3,935 mm",
  ]
  expect listed(tab, "K6F1898", ".stays li, .readings div") == past
  expect fact(tab, "K6F1898", "Wears out") == "Jun 7, 2027"
  expect formerly(tab, "K6F1898") == ["Formerly K6F1893"]
  expect tab.is_visible("Left pair: out of tolerance in 15 days")
  expect tab.count(css(".place .tire")) == 42 and tab.is_visible("0 to move")

  go_to(tab, "Tire life")
  tab.type(css("input[type=search]"), "K6F189")
  wait(1s)
  expect tab.texts(css("tbody tr button")) == ["K6F1898"]

  go_to(tab, "Board")
  tab.click("Undo")
  expect listed(tab, "K6F1893", ".stays li, .readings div") == past
  expect formerly(tab, "K6F1893").is_empty()
}

test "a card that's partly signed off goes on under the corrected serials" {
  set_time_limit(120s)
  tab = open_tab("/")
  move(tab, "K7G2603", 1, 1)
  go_to(tab, "Job card")
  tab.click("Sign off step 1")
  go_to(tab, "Board")
  correct(tab, "K7G2603", "K7G2630")
  correct(tab, "K7A2041", "K7A2014")
  expect not tab.has_text(css("body"), "Called off")

  go_to(tab, "Job card")
  expect tab.is_visible("Mar 1, 2027 · 1 of 2 steps done")
  expect tab.texts(css(".line :is(.order, button)")) == [
    "Remove K7A2014 from position 1, left front",
    "✓ Done",
    "Fit K7G2630 to position 1, left front",
    "Sign off",
  ]
  tab.click("Sign off step 2")
  go_to(tab, "Board")
  expect fact(tab, "K7G2630", "Now at") == "HT-101 position 1"
}

test "the same serial changes nothing, and a form is saved or refused as a whole" {
  set_time_limit(120s)
  tab = open_tab("/")
  correct(tab, "K6F1893", "k6f 1893")
  expect tab.count(css("dialog")) == 0 and tab.is_disabled("Undo")

  open_editor(tab, "K6F1893")
  expect tab.value("Serial number") == "K6F1893"
  tab.type("Tread depth (mm)", "50")
  for (typed, message) in [
    ("K6F/1898", "A serial number has 1 to 20 letters, digits or hyphens."),
    ("k6f 1881", "There's already a tire with that serial number."),
  ] {
    tab.type("Serial number", typed)
    tab.click("Save")
    expect tab.texts(role(:alert)) == [message] and tab.stored(:unsent, "workshop") is none
    expect figures(tab, "K6F1893") == "3935 / 54"
  }

  tab.type("Serial number", "K6F1898")
  tab.click("Save")
  expect figures(tab, "K6F1898") == "3935 / 50"
  tab.click("Undo")
  expect figures(tab, "K6F1893") == "3935 / 54" and tab.is_disabled("Undo")
}

test "former serials are listed oldest first, are saved, and go with their tire" {
  set_time_limit(120s)
  tab = open_tab("/")
  correct(tab, "K6F1893", "K6F1898")
  correct(tab, "K6F1898", "K6F1899")
  expect formerly(tab, "K6F1899") == ["Formerly K6F1893, K6F1898"]
  tab.reload()
  backup = take_backup(tab)
  other = open_tab("/", browser: "office")
  restore_backup(other, backup)
  for shown in [tab, other] {
    expect formerly(shown, "K6F1899") == ["Formerly K6F1893, K6F1898"]
  }

  correct(tab, "K6F1899", "K6F1893")
  expect formerly(tab, "K6F1893") == ["Formerly K6F1898, K6F1899"]
  open_editor(tab, "K6F1893")
  for button in ["Delete tire", "Delete"] { tab.click(button) }
  before = saved_board(tab)
  choose_file(tab, "Readings", "Serial,Date,Tread\nK6F1898,2027-03-01,44")
  expect tab.is_visible("Nothing was imported. Line 2: K6F1898 isn't on the board.")
  expect saved_board(tab) == before
}

test "a scrapped tire is corrected, and no other tire can then have its former serial" {
  set_time_limit(120s)
  tab = open_tab("/")
  for target in [tire("R5M4590"), "Scrap"] { tab.click(target) }
  sign_off_all(tab)
  correct(tab, "R5M4590", "R5M4598")
  expect tab.texts(css("#scrap .serial")) == ["R5M4598"]

  if each(true, false) { open_editor(tab, "R6G5064") } else { tab.click("Add tire") }

  tab.type("Serial number", "r5m 4590")
  tab.type("Diameter (mm)", "3500")
  tab.type("Tread depth (mm)", "70")
  before = saved_board(tab)
  tab.click("Save")
  expect tab.is_visible("That's a former serial number of R5M4598, so no other tire can have it.")
  expect saved_board(tab) == before
}

test "dropping one former serial keeps the others and a printed card, and is one step for Undo" {
  set_time_limit(120s)
  tab = open_tab("/")
  for (from, to) in [("K7G2603", "X1"), ("X1", "X2"), ("X2", "X3")] { correct(tab, from, to) }
  move(tab, "X3", 1, 1)
  go_to(tab, "Job card")
  tab.click("Print")
  go_to(tab, "Board")
  before = saved_board(tab)

  for target in [tire("X3"), "Drop the former serial X1"] { tab.click(target) }
  expect tab.texts(css(".former")) == ["Formerly K7G2603, X2"]
  tab.click("Close")
  go_to(tab, "Job card")
  expect tab.texts(css(".job-card h2")) == ["Card 1"] and tab.count(role(:alert)) == 0

  go_to(tab, "Board")
  tab.click("Undo")
  expect saved_board(tab) == before and formerly(tab, "X3") == ["Formerly K7G2603, X1, X2"]
}
