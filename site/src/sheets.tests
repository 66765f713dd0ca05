// Exporting and importing on the page. What becomes of each row is tested in rules/sheets/.
import csv
import json
import test_tabs { css, open_tab, wait }
import ./page_tests/driving {
  choose_file, correct, days_later, export, fact, figures, formerly, listed, move, open_editor,
  saved_board, serial_on, sign_off_all, tire,
}
import ./rules/sample_sheets { csv_text, tire_headings, tire_sheet }
import ./rules/samples { a_tire, a_workshop }

with test_tabs

test "a sheet that was exported and then edited is imported as one step" {
  tab = open_tab("/")
  edited = export(tab).replace("Standard,3902,33", "Standard,3940,52")
  choose_file(tab, "Spreadsheet", "{edited}N1,27.00R49,Standard,2700,80,,HT-300,1,,")
  expect tab.is_visible("Added 1 tire, and updated 1.") and tab.is_visible("HT-300")
  expect tab.texts(css("#truck-1 .gauge-right")) == ["10 mm apart"]
  tab.click("Undo")
  expect tab.count(css(".truck")) == 6
}

test "a sheet with one bad row imports nothing" {
  tab = open_tab("/")
  good = tire_sheet("N1,59/80R63,Standard,4000,80,,,")
  choose_file(tab, "Spreadsheet", "{good}\nN2,59/80R63,Standard,4000,80,,HT-101,1")
  expect tab.is_visible("Nothing was imported. Line 3: that position is taken.")
  expect tab.count(css("#rack .tire")) == 6
}

test "a row's unknown size or type, or a position with no truck, refuses the sheet" {
  (row, reason) = each(
    (
      "N1,59/80R64,Standard,4000,80,,,",
      "the size must be one that the board lists, such as 40.00R57",
    ),
    ("N1,59/80R63,Rock,4000,80,,,", "the type must be Standard, Cut-resistant or Heat-resistant"),
    ("N1,59/80R63,Standard,4000,80,,,3", "a truck's name has 1 to 20 characters"),
  )
  tab = open_tab("/")
  choose_file(tab, "Spreadsheet", tire_sheet(row))
  expect tab.is_visible("Nothing was imported. Line 2: {reason}.")
  expect tab.stored(:unsent, "workshop") is none
}

test "neither import takes a file that isn't UTF-8" {
  tab = open_tab("/")
  latin_1 = concat([tire_sheet("N1,59/80R63,Standard,4000,80,,Cami"), [u8(0xf3)], "n,3"])
  choose_file(tab, each("Spreadsheet", "Readings"), latin_1)
  expect tab.is_visible("Nothing was imported. Save the sheet as CSV in UTF-8 first.")
  expect tab.stored(:unsent, "workshop") is none
}

test "a sheet adds a new truck once, with the size of its first tire" {
  set_time_limit(120s)
  tab = open_tab("/")
  rows = "N1,27.00R49,Standard,2700,80,,HT-300,3\nN2,40.00R57,Standard,3500,80,,ht-300,1"
  choose_file(tab, "Spreadsheet", tire_sheet(rows))
  expect tab.is_visible("Added 2 tires, and updated 0.") and tab.count(css(".truck")) == 7
  expect tab.texts(css("#truck-7 header :is(h2, small)")) == ["HT-300", "27.00R49 · 18 h a day"]
  expect tab.texts(css("#truck-7 .findings li")) == [
    "Position 1: wrong size for this truck",
    "Position 2: no tire",
    "Position 4: no tire",
    "Position 5: no tire",
    "Position 6: no tire",
  ]
  expect fact(tab, "N1", "Wears out") == "Nov 14, 2027"
}

test "importing an earlier export doesn't clear a tire that has since been measured as worn out" {
  tab = open_tab("/")
  sheet = export(tab)
  open_editor(tab, "K6C1730")
  tab.type("Diameter (mm)", "3862")
  tab.type("Tread depth (mm)", "14")
  tab.click("Save")
  edited = sheet.replace("Standard,3902,33", "Standard,3900,32")
  choose_file(tab, "Spreadsheet", edited)
  expect tab.texts(tire("K6C1730")) == ["K6C1730 Ø3862 14 mm STD"]
  expect tab.texts(tire("K6B1517")) == ["K6B1517 Ø3900 32 mm STD"]
  expect tab.is_visible("Added 0 tires, and updated 1.")
}

test "an export that comes back unchanged updates nothing, and a new one has today's diameters" {
  set_time_limit(120s)
  first = open_tab("/")
  sheet = export(first)

  tab = days_later(first, 90)
  choose_file(tab, "Spreadsheet", sheet)
  expect tab.is_visible("Added 0 tires, and updated 0.")
  expect tab.texts(tire("R6H5102")) == ["R6H5102 Ø3448 36 mm CUT"]
  expect export(tab).contains("R6H5102,46/90R57,Cut-resistant,3448,36,,HT-201,3,3448,36")
}

test "a row that gives a known serial another type doesn't overwrite that tire" {
  tab = open_tab("/")
  choose_file(tab, "Spreadsheet", tire_sheet("K7A2041,59/80R63,Heat-resistant,3940,52,,HT-101,1"))
  expect tab.texts(tire("K7A2041")) == ["K7A2041 Ø3952 58 mm STD"]
  expect tab.is_visible(
    "Nothing was imported. Line 2: K7A2041 is Heat-resistant in the sheet, but Standard on the board."
  )
}

test "a tire that's listed in another place takes its figures, and is named until that's dismissed" {
  tab = open_tab("/")
  choose_file(tab, "Spreadsheet", tire_sheet("K7A2041,59/80R63,Standard,3940,52,,HT-101,2"))
  expect tab.texts(tire("K7A2041")) == ["K7A2041 Ø3940 52 mm STD"]
    and serial_on(tab, 1, 1) == "K7A2041"
  message = "Listed in another place in the sheet, and not moved: K7A2041."
  wait(10m)
  expect tab.is_visible(message)
  tab.click("Dismiss")
  wait(1s)
  expect not tab.is_visible(message)
}

test "only the first ten tires that are listed in another place are named" {
  (count, ending) = each((10, "S10."), (11, "S10 and 1 more."))
  serials: List<Serial> = List.filled_by(count, index => "S{index + 1}")
  expect elsewhere_text(serials).ends_with(": S1, S2, S3, S4, S5, S6, S7, S8, S9, {ending}")
}

const reading_rows: List<Text> = ["K6F1893,2027-03-26,44,", "K6F1893,2027-03-11,51,3925"]

fn readings_sheet(rows: [Text]) -> Text { "Serial,Date,Tread,Diameter\n{rows.join("\n")}\n" }

test "readings are imported in either order, and importing them again changes nothing" {
  set_time_limit(120s)
  tab = days_later(open_tab("/"), 35)
  rows = if each(true, false) { copy reading_rows } else { reading_rows.reversed() }
  choose_file(tab, "Readings", readings_sheet(rows))
  expect tab.is_visible("Added 2 readings, and updated 0.")
    and figures(tab, "K6F1893") == "3903 / 40"
  expect listed(tab, "K6F1893", ".stays small:last-child, .readings div") == [
    "Measured rate 20 mm/1,000 h",
    "Mar 26, 2027 Tread 44 mm",
    "Mar 11, 2027 Tread 51 mm, diameter 3,925 mm",
    "Mar 1, 2027 Tread 54 mm, diameter 3,935 mm",
  ]

  choose_file(tab, "Readings", readings_sheet(reading_rows))
  expect tab.is_visible("Added 0 readings, and updated 0.")
  tab.click("Undo")
  expect tab.is_disabled("Undo") and figures(tab, "K6F1893") == "3915 / 45"
}

test "one bad row refuses all of a sheet's readings" {
  set_time_limit(120s)
  tab = days_later(open_tab("/"), 35)
  for (row, reason) in [
    ("K6F1839,2027-03-26,44,", "K6F1839 isn't on the board"),
    ("K6F1881,3/26/2027,48,", "the date must be written like 2027-03-26"),
    ("K6F1881,2027-04-06,48,", "the date must be today, or up to 1,000 days earlier"),
    ("K6F1893,2027-03-11,50,", "K6F1893 is listed twice for 2027-03-11"),
  ] {
    choose_file(tab, "Readings", readings_sheet(reading_rows + [Text(row)]))
    expect tab.is_visible("Nothing was imported. Line 4: {reason}.")
    tab.reload()
    expect tab.stored(:unsent, "workshop") is none
  }
}

// These sheets are made from an export, filled in, and imported on a later day.

fn with_tread(exported: Str, serial: Str, depth: Int) -> Text {
  var rows = csv.rows(exported, ',')
  for edit row in rows {
    if row[0] == serial { row[4] = "{depth}" }
  }

  csv_text(rows)
}

// HT-104's left pair has been gauged, and these serials' rows are dated March 26.
fn left_pair_sheet(exported: Str, is_dated: fn(Str) -> Bool) -> Text {
  var rows = csv.rows(with_tread(with_tread(exported, "K6F1881", 48), "K6F1893", 44), ',')
  rows[0].push("Date")
  for edit row in rows[1..] {
    row.push(if is_dated(row[0]) { "2027-03-26" } else { "" })
  }

  csv_text(rows)
}

test "an export that's imported as readings gives only the figures that were typed into it" {
  set_time_limit(120s)
  first = open_tab("/")
  are_all_dated = each(true, false)
  sheet = left_pair_sheet(export(first), serial => are_all_dated or serial.starts_with("K6F18"))
  tab = days_later(first, 25)
  choose_file(tab, "Readings", sheet)

  expect figures(tab, "K5M1260") == "3859 / 12" and fact(tab, "K5M1260", "Flag") == "worn out"
  expect figures(tab, "K6F1881") == "3932 / 48" and figures(tab, "K6F1893") == "3915 / 44"
  expect tab.is_visible("Added 2 readings, and updated 0.")
  expect listed(tab, "K6F1893", ".stays small:last-child") == ["Measured rate 20 mm/1,000 h"]
  expect fact(tab, "K6F1893", "Last entered") == "3,935 mm on Mar 1, 2027"
  expect tab.texts(css(".summary b"))[1] == "6"
  expect tab.is_visible("Left pair: out of tolerance in 15 days")
}

test "a figure that was typed into an export still needs its date" {
  set_time_limit(120s)
  first = open_tab("/")
  sheet = left_pair_sheet(export(first), serial => serial == "K6F1881")
  tab = days_later(first, 25)
  choose_file(tab, "Readings", sheet)
  expect tab.is_visible("Nothing was imported. Line 23: the date must be written like 2027-03-26.")
  expect tab.stored(:unsent, "workshop") is none
}

test "a depth that's typed into the tire sheet is a reading, even if it equals the estimate" {
  set_time_limit(5m)
  march_2 = days_later(open_tab("/"), 1)
  move(march_2, "K7G2603", 1, 1)
  sign_off_all(march_2)
  exported = export(march_2)

  march_8 = days_later(march_2, 6)
  expect figures(march_8, "K7G2603") == "4021 / 93"
  choose_file(march_8, "Spreadsheet", with_tread(exported, "K7G2603", 93))
  expect march_8.is_visible("Added 0 tires, and updated 1.")
  expect listed(march_8, "K7G2603", ".readings div")[0] == "Mar 8, 2027 Tread 93 mm"

  tab = days_later(march_8, 30)
  choose_file(tab, "Spreadsheet", with_tread(exported, "K7G2603", 75))
  expect figures(tab, "K7G2603") == "3985 / 75"
  expect listed(tab, "K7G2603", ".stays small:last-child") == ["Measured rate 30 mm/1,000 h"]
  expect fact(tab, "K7G2603", "Front limit") == "May 2, 2027"
}

test "a tire sheet that's imported again on a later day is a reading on that day too" {
  set_time_limit(5m)
  first = open_tab("/")
  sheet = with_tread(export(first), "K6F1893", 44)
  march_26 = days_later(first, 25)
  choose_file(march_26, "Spreadsheet", sheet)
  expect figures(march_26, "K6F1893") == "3915 / 44"

  tab = days_later(march_26, 25)
  expect figures(tab, "K6F1893") == "3895 / 34"
  choose_file(tab, "Spreadsheet", sheet)
  expect tab.is_visible("Added 0 tires, and updated 1.") and figures(tab, "K6F1893") == "3915 / 44"
  expect listed(tab, "K6F1893", ".stays small:last-child, .readings div") == [
    "Measured rate 10 mm/1,000 h",
    "Apr 20, 2027 Tread 44 mm",
    "Mar 26, 2027 Tread 44 mm",
    "Mar 1, 2027 Tread 54 mm, diameter 3,935 mm",
  ]
  expect fact(tab, "K6F1893", "Wears out") == "Sep 12, 2027"
}

test "figures that have no copies are a reading, even if both equal the estimates" {
  set_time_limit(120s)
  tab = days_later(open_tab("/"), 25)
  expect figures(tab, "K6F1893") == "3921 / 47"
  choose_file(tab, "Spreadsheet", tire_sheet("K6F1893,59/80R63,Standard,3921,47,,HT-104,4"))
  expect listed(tab, "K6F1893", ".stays small:last-child, .readings div") == [
    "Measured rate 14 mm/1,000 h",
    "Mar 26, 2027 Tread 47 mm, diameter 3,921 mm",
    "Mar 1, 2027 Tread 54 mm, diameter 3,935 mm",
  ]
}

// These sheets have serials that have since been corrected.

test "a sheet of readings that has the former serial counts for the tire" {
  set_time_limit(120s)
  first = open_tab("/")
  correct(first, "K6F1893", "K6F1898")
  tab = days_later(first, 25)
  choose_file(tab, "Readings", "Serial,Date,Tread\nK6F1893,2027-03-26,44")
  expect serial_on(tab, 4, 4) == "K6F1898" and figures(tab, "K6F1898") == "3915 / 44"
  expect listed(tab, "K6F1898", ".stays small:last-child") == ["Measured rate 20 mm/1,000 h"]
}

test "an export from before a correction updates the tire, and a new one has the new serial" {
  set_time_limit(120s)
  tab = open_tab("/")
  sheet = export(tab)
  correct(tab, "K7C2290", "K7C2920")
  edited = sheet.replace("Standard,4003,84", "Standard,4003,80")
  choose_file(tab, "Spreadsheet", edited)
  expect tab.is_visible("Added 0 tires, and updated 1.") and tab.count(css(".place .tire")) == 42
  expect fact(tab, "K7C2920", "Now at") == "the spare rack"
    and fact(tab, "K7C2920", "Repairs") == "Shoulder"
  expect figures(tab, "K7C2920") == "4003 / 80"
  new_sheet = export(tab)
  rows = new_sheet.lines().map(line => Text(line))
  expect rows.filter(row => row.starts_with("K7C"))
    == ["K7C2920,59/80R63,Standard,4003,80,shoulder,,rack,4003,80"]
}

const new_tire_sheet = tire_sheet("K7C2290,59/80R63,Standard,4025,95,,,")

test "a row that's taken under a former serial is named until that's dismissed" {
  set_time_limit(120s)
  tab = open_tab("/")
  correct(tab, "K7C2290", "K7C2920")
  choose_file(tab, "Spreadsheet", new_tire_sheet)
  expect figures(tab, "K7C2920") == "4025 / 95"
  message = "Taken as former serials: K7C2290 (now K7C2920)."
  wait(10m)
  expect tab.is_visible(message)
  tab.click("Dismiss")
  wait(1s)
  expect not tab.is_visible(message)
}

test "either import names just the former serials that it took, up to ten of them" {
  set_time_limit(5m)
  var shop = a_workshop([])
  for number in 1..=12 {
    shop.add_tire("F{number}", a_tire(), :rack)
    shop.correct_serial("F{number}", "N{number}")
  }

  (section, headings, rest) = each(
    ("Spreadsheet", tire_headings, "40.00R57,Standard,3500,70,,,"),
    ("Readings", "Serial,Date,Tread", "2027-03-01,70"),
  )
  (count, ending) = each((0, ""), (1, "."), (10, "."), (11, " and 1 more."))
  rows = List.filled_by(12, index => "{if index < count { "f" } else { "n" }}{index + 1},{rest}")
  tab = open_tab("/")
  tab.store(:unsent, "workshop", json.encode(shop))
  choose_file(tab, section, "{headings}\n{rows.join("\n")}")

  expect saved_board(tab).tires.all((_, taken) => taken.tread_mm() == 70)
  named = List.filled_by(min(count, 10), index => "F{index + 1} (now N{index + 1})")
  wait(1m)
  expect tab.has_text(css("body"), "Taken as former serials") == (count > 0)
  expect count == 0 or tab.is_visible("Taken as former serials: {named.join(", ")}{ending}")
}

test "once a former serial is dropped, a sheet's row with it adds a new tire" {
  set_time_limit(120s)
  tab = open_tab("/")
  correct(tab, "K7C2290", "K7C2920")
  choose_file(tab, "Spreadsheet", new_tire_sheet)
  wait(1m)
  for target in ["Dismiss", "Undo", tire("K7C2920"), "Drop the former serial K7C2290", "Close"] {
    tab.click(target)
  }

  choose_file(tab, "Spreadsheet", new_tire_sheet)
  expect tab.is_visible("Added 1 tire, and updated 0.")
  expect not tab.has_text(css("body"), "Taken as former serials")
  for _ in 0..2 {
    expect tab.count(css(".place .tire")) == 43 and formerly(tab, "K7C2920").is_empty()
    expect figures(tab, "K7C2290") == "4025 / 95" and fact(tab, "K7C2290", "Repairs") == "None"
    expect figures(tab, "K7C2920") == "4003 / 84" and fact(tab, "K7C2920", "Repairs") == "Shoulder"
    tab.reload()
  }
}
