// Sheets that are made from an export, filled in, and imported on a later day.
import csv
import test_tabs { BrowserTab, css, open_tab }
import ./driving { choose_file, days_later, fact, figures, listed }

with test_tabs

fn export(tab: BrowserTab) -> List<List<Text>> {
  for button in ["Files", "Export CSV", "Close"] { tab.click(button) }
  csv.rows(tab.downloads().last()?.text() else panic("nothing was downloaded"), ',')
}

fn with_tread(take rows: List<List<Text>>, serial: Str, depth: Int) -> List<List<Text>> {
  for edit row in rows {
    if row[0] == serial { row[4] = "{depth}" }
  }

  rows
}

fn text_of(rows: [List<Text>]) -> Text { rows.map(row => row.join(",")).join("\n") }

// HT-104's left pair has been gauged, and these serials' rows are dated March 26.
fn left_pair_sheet(exported: List<List<Text>>, is_dated: fn(Str) -> Bool) -> Text {
  var rows = with_tread(with_tread(exported, "K6F1881", 48), "K6F1893", 44)
  rows[0].push("Date")
  for edit row in rows[1..] {
    row.push(if is_dated(row[0]) { "2027-03-26" } else { "" })
  }

  text_of(rows)
}

test "an export that's imported as readings gives only the figures that were typed into it" {
  set_time_limit(120s)
  first = open_tab("/")
  are_all_dated = each(true, false)
  sheet = left_pair_sheet(export(first), serial => are_all_dated or serial.starts_with("K6F18"))
  tab = days_later(first, 25)
  choose_file(tab, "Readings", sheet)

  expect figures(tab, "K5M1260") == "3859 / 12" and fact(tab, "K5M1260", "Flag") == "worn out"
  expect figures(tab, "K6F1881") == "3932 / 48" and figures(tab, "K6F1893") == "3915 / 44"
  expect tab.is_visible("Added 2 readings, and updated 0.")
  expect listed(tab, "K6F1893", ".stays small:last-child") == ["Measured rate 20 mm/1,000 h"]
  expect fact(tab, "K6F1893", "Last entered") == "3,935 mm on Mar 1, 2027"
  expect tab.texts(css(".summary b"))[1] == "6"
  expect tab.is_visible("Left pair: out of tolerance in 15 days")
}

test "a figure that was typed into an export still needs its date" {
  set_time_limit(120s)
  first = open_tab("/")
  sheet = left_pair_sheet(export(first), serial => serial == "K6F1881")
  tab = days_later(first, 25)
  choose_file(tab, "Readings", sheet)
  expect tab.is_visible("Nothing was imported. Line 23: the date must be written like 2027-03-26.")
  expect tab.stored(:unsent, "workshop") is none
}
