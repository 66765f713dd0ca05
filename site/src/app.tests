// Tests of the page as a whole.
import test_tabs { css, open_tab }
import ./page_tests/driving {
  choose_file, correct, go_to, moving_serials, saved_board, serial_on, tire, wheel,
}
import ./rules/sample_sheets { tire_sheet }
import ./rules/samples { march }

with test_tabs

test "the README's example runs as shown" {
  set_time_limit(120s)
  tab = open_tab("/")
  expect tab.has_text(css("#truck-1"), "Position 1: has reached the 60 mm front limit")
  tab.drag(tire("K7G2603"), wheel(1, 1))
  expect tab.is_visible("K7A2041 makes way, and goes to the spare rack.")
  expect moving_serials(tab) == ["K7G2603", "K7A2041"]

  go_to(tab, "Job card")
  expect tab.texts(css(".job-card :is(h2, .order)")) == [
    "Draft",
    "Remove K7A2041 from position 1, left front",
    "Fit K7G2603 to position 1, left front",
  ]
  tab.click("Print")
  expect tab.texts(css(".job-card h2")) == ["Card 1"]
  for button in ["Sign off all", "Close the card", "Go to the board"] { tab.click(button) }
  expect serial_on(tab, 1, 1) == "K7G2603" and moving_serials(tab).is_empty()
}

// Each truck has a mismatched left pair and a worn front tire, and there's a new spare for each.
fn large_sheet(trucks: Int) -> Text {
  var rows = ""
  tires = [(3500, 55), (3560, 90), (3400, 30), (3450, 45), (3470, 50), (3470, 50)]
  for truck in 1..=trucks {
    rows.add("NEW{truck},40.00R57,Standard,3570,95,,,\n")
    for index, (diameter, tread) in tires {
      rows.add("S{truck}-{index + 1},40.00R57,Standard,{diameter},{tread},,T{truck},{index + 1}\n")
    }
  }

  tire_sheet(rows)
}

test "a fleet of a hundred trucks can be planned" {
  set_time_limit(120s)
  tab = open_tab("/")
  for button in ["Start your own", "Replace"] { tab.click(button) }
  choose_file(tab, "Spreadsheet", large_sheet(100))
  expect tab.texts(css(".summary b")) == ["100", "100", "0", "0"]
  tab.click("Suggest swaps")
  expect tab.texts(css(".summary b")) == ["0", "0", "0", "300"]
  tab.drag(tire("S1-5"), wheel(2, 5))
  expect serial_on(tab, 1, 5) == "S2-5" and tab.texts(css(".steps-left")) == ["404"]
}

test "two years of monthly readings for a hundred trucks outlast a reload" {
  set_time_limit(5m)
  var readings = "Serial,Date,Tread,Diameter\n"
  for months in 1..=24 {
    date = march(1).plus_months(-months) else panic("it's on the calendar")
    for index in 0..600 {
      readings.add(
        "S{index / 6 + 1}-{index % 6 + 1},{date},{90 + 4 * months},{3560 + 8 * months}\n"
      )
    }
  }

  tab = open_tab("/")
  for button in ["Start your own", "Replace"] { tab.click(button) }
  choose_file(tab, "Spreadsheet", large_sheet(100))
  correct(tab, "S100-6", "S100-9")
  choose_file(tab, "Readings", readings)
  expect tab.is_visible("Added 14,400 readings, and updated 0.")
  tab.reload()
  tab.drag(tire("S1-5"), wheel(2, 5))
  expect serial_on(tab, 1, 5) == "S2-5"
  expect saved_board(tab).histories.count((_, history) => history.readings.size == 25) == 600
  tab.click(tire("S100-9"))
  expect tab.count(css(".readings li")) == 25
}

test "every screen fits a phone" {
  tab = open_tab("/")
  tab.resize(360, 740)
  tab.click("Suggest swaps")
  for screen in ["Board", "Tire life", "Job card"] {
    go_to(tab, screen)
    expect not tab.overflows_horizontally(css("html"))
  }
}

test "random use never breaks the page" {
  set_time_limit(120s)
  tab = open_tab("/")
  if each(true, false) {
    tab.click("Suggest swaps")
    go_to(tab, "Job card")
  }

  tab.run_random_steps(80)
}
