// Sheets that are made from an export, filled in, and imported on a later day.
import csv
import test_tabs { BrowserTab, css, open_tab }
import ./driving {
  choose_file, days_later, export, fact, figures, go_to, listed, move, sign_off_all,
}
import ./rules/sample_sheets { csv_text, tire_sheet }

with test_tabs

fn with_tread(exported: Str, serial: Str, depth: Int) -> Text {
  var rows = csv.rows(exported, ',')
  for edit row in rows {
    if row[0] == serial { row[4] = "{depth}" }
  }

  csv_text(rows)
}

// HT-104's left pair has been gauged, and these serials' rows are dated March 26.
fn left_pair_sheet(exported: Str, is_dated: fn(Str) -> Bool) -> Text {
  var rows = csv.rows(with_tread(with_tread(exported, "K6F1881", 48), "K6F1893", 44), ',')
  rows[0].push("Date")
  for edit row in rows[1..] {
    row.push(if is_dated(row[0]) { "2027-03-26" } else { "" })
  }

  csv_text(rows)
}

test "an export that's imported as readings gives only the figures that were typed into it" {
  set_time_limit(120s)
  first = open_tab("/")
  are_all_dated = each(true, false)
  sheet = left_pair_sheet(export(first), serial => are_all_dated or serial.starts_with("K6F18"))
  tab = days_later(first, 25)
  choose_file(tab, "Readings", sheet)

  expect figures(tab, "K5M1260") == "3859 / 12" and fact(tab, "K5M1260", "Flag") == "worn out"
  expect figures(tab, "K6F1881") == "3932 / 48" and figures(tab, "K6F1893") == "3915 / 44"
  expect tab.is_visible("Added 2 readings, and updated 0.")
  expect listed(tab, "K6F1893", ".stays small:last-child") == ["Measured rate 20 mm/1,000 h"]
  expect fact(tab, "K6F1893", "Last entered") == "3,935 mm on Mar 1, 2027"
  expect tab.texts(css(".summary b"))[1] == "6"
  expect tab.is_visible("Left pair: out of tolerance in 15 days")
}

test "a figure that was typed into an export still needs its date" {
  set_time_limit(120s)
  first = open_tab("/")
  sheet = left_pair_sheet(export(first), serial => serial == "K6F1881")
  tab = days_later(first, 25)
  choose_file(tab, "Readings", sheet)
  expect tab.is_visible("Nothing was imported. Line 23: the date must be written like 2027-03-26.")
  expect tab.stored(:unsent, "workshop") is none
}

test "a depth that's typed into the tire sheet is a reading, even if it equals the estimate" {
  set_time_limit(5m)
  march_2 = days_later(open_tab("/"), 1)
  move(march_2, "K7G2603", 1, 1)
  sign_off_all(march_2)
  exported = export(march_2)

  march_8 = days_later(march_2, 6)
  expect figures(march_8, "K7G2603") == "4021 / 93"
  choose_file(march_8, "Spreadsheet", with_tread(exported, "K7G2603", 93))
  expect march_8.is_visible("Added 0 tires, and updated 1.")
  expect listed(march_8, "K7G2603", ".readings div")[0] == "Mar 8, 2027 Tread 93 mm"

  tab = days_later(march_8, 30)
  choose_file(tab, "Spreadsheet", with_tread(exported, "K7G2603", 75))
  expect figures(tab, "K7G2603") == "3985 / 75"
  expect listed(tab, "K7G2603", ".stays small:last-child") == ["Measured rate 30 mm/1,000 h"]
  expect fact(tab, "K7G2603", "Front limit") == "May 2, 2027"
}

test "figures that have no copies are a reading, even if both equal the estimates" {
  set_time_limit(120s)
  tab = days_later(open_tab("/"), 25)
  expect figures(tab, "K6F1893") == "3921 / 47"
  choose_file(tab, "Spreadsheet", tire_sheet("K6F1893,59/80R63,Standard,3921,47,,HT-104,4"))
  expect listed(tab, "K6F1893", ".stays small:last-child, .readings div") == [
    "Measured rate 14 mm/1,000 h",
    "Mar 26, 2027 Tread 47 mm, diameter 3,921 mm",
    "Mar 1, 2027 Tread 54 mm, diameter 3,935 mm",
  ]
}
