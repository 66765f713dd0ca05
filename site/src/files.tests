import test_tabs { css, open_tab, role, wait }
import ./driving {
  choose_file, days_later, export, figures, go_to, inspect, listed, move, moving_serials,
  open_editor, restore_backup, saved_board, serial_on, take_backup, tire,
}
import ./rules/older_board { older_text }
import ./rules/sample_sheets { tire_sheet }
import ./rules/samples { a_tire, a_workshop, march, on }

with test_tabs

test "a backup carries the board and its plan to another browser" {
  tab = open_tab("/")
  move(tab, "K7G2603", 1, 1)
  backup = take_backup(tab)

  other = open_tab("/", browser: "office")
  restore_backup(other, backup)
  expect moving_serials(other) == ["K7G2603", "K7A2041"]
}

test "a file that isn't a backup changes nothing" {
  tab = open_tab("/")
  choose_file(tab, "Backup", `{"tires": 3}`)
  expect tab.is_visible("That file isn't a backup of this board, so nothing has changed.")
  expect tab.count(css(".truck")) == 6
}

test "a backup whose card would fetch a fitted tire from the rack isn't opened" {
  var shop = a_workshop([("A", on(1, 1), a_tire())])
  shop.plan_move("A", on(1, 3))
  sound = json.encode(shop)
  issued = `"issued":` + json.encode(shop.rotation.issued)
  edited = sound.replace(issued, `"issued":{"places":{"A":"rack"}}`)

  tab = open_tab("/")
  choose_file(tab, "Backup", edited)
  expect tab.is_visible("That file isn't a backup of this board, so nothing has changed.")
  expect tab.count(css(".truck")) == 6

  tab.click("Close")
  restore_backup(tab, sound)
  go_to(tab, "Job card")
  expect tab.texts(css(".order"))
    == ["Remove A from position 1, left front", "Fit A to position 3, left rear outer"]
}

test "an empty board says what to do on each screen, and the example can come back" {
  tab = open_tab("/")
  tab.click("Start your own")
  tab.click("Cancel")
  expect tab.count(css(".truck")) == 6
  tab.click("Start your own")
  tab.click("Replace")
  expect tab.has_text(css(".how-to"), "Add a truck") and tab.is_visible("No spares.")
  go_to(tab, "Tire life")
  expect tab.is_visible("There are no tires yet. Add them on the board.")
  go_to(tab, "Job card")
  expect tab.is_visible("No work is planned")
  for button in ["Files", "Example fleet", "Replace"] { tab.click(button) }
  expect tab.count(css(".truck")) == 6
}

test "a sheet that was exported and then edited is imported as one step" {
  tab = open_tab("/")
  edited = export(tab).replace("Standard,3902,33", "Standard,3940,52")
  choose_file(tab, "Spreadsheet", "{edited}N1,27.00R49,Standard,2700,80,,HT-300,1,,")
  expect tab.is_visible("Added 1 tire, and updated 1.") and tab.is_visible("HT-300")
  expect tab.texts(css("#truck-1 .gauge-right")) == ["10 mm apart"]
  tab.click("Undo")
  expect tab.count(css(".truck")) == 6
}

test "a sheet with one bad row imports nothing" {
  tab = open_tab("/")
  good = tire_sheet("N1,59/80R63,Standard,4000,80,,,")
  choose_file(tab, "Spreadsheet", "{good}\nN2,59/80R63,Standard,4000,80,,HT-101,1")
  expect tab.is_visible("Nothing was imported. Line 3: that position is taken.")
  expect tab.count(css("#rack .tire")) == 6
}

test "importing an earlier export doesn't clear a tire that has since been measured as worn out" {
  tab = open_tab("/")
  sheet = export(tab)
  open_editor(tab, "K6C1730")
  tab.type("Diameter (mm)", "3862")
  tab.type("Tread depth (mm)", "14")
  tab.click("Save")
  edited = sheet.replace("Standard,3902,33", "Standard,3900,32")
  choose_file(tab, "Spreadsheet", edited)
  expect tab.texts(tire("K6C1730")) == ["K6C1730 Ø3862 14 mm STD"]
  expect tab.texts(tire("K6B1517")) == ["K6B1517 Ø3900 32 mm STD"]
  expect tab.is_visible("Added 0 tires, and updated 1.")
}

test "a backup that's dated too late to project from isn't opened" {
  tab = open_tab("/")
  text = json.encode(a_workshop([("A", on(1, 1), a_tire())]))
  choose_file(tab, "Backup", text.replace("2027-03-01", "9999-12-30"))
  expect tab.is_visible("That file isn't a backup of this board, so nothing has changed.")
}

test "a truck can be added to a backup that has the highest id" {
  tab = open_tab("/")
  restore_backup(tab, json.encode(a_workshop([])).replace("[2,", "[{Int.max_value()},"))
  tab.click("Add truck")
  tab.type("Name or fleet number", "T3")
  tab.click("Save")
  expect tab.texts(css(".truck h2")) == ["T1", "T2", "T3"]
}

test "a row that gives a known serial another type doesn't overwrite that tire" {
  tab = open_tab("/")
  choose_file(tab, "Spreadsheet", tire_sheet("K7A2041,59/80R63,Heat-resistant,3940,52,,HT-101,1"))
  expect tab.texts(tire("K7A2041")) == ["K7A2041 Ø3952 58 mm STD"]
  expect tab.is_visible(
    "Nothing was imported. Line 2: K7A2041 is Heat-resistant in the sheet, but Standard on the board."
  )
}

test "a tire that's listed in another place takes its figures, and is named until that's dismissed" {
  tab = open_tab("/")
  choose_file(tab, "Spreadsheet", tire_sheet("K7A2041,59/80R63,Standard,3940,52,,HT-101,2"))
  expect tab.texts(tire("K7A2041")) == ["K7A2041 Ø3940 52 mm STD"]
    and serial_on(tab, 1, 1) == "K7A2041"
  message = "Listed in another place in the sheet, and not moved: K7A2041."
  wait(10m)
  expect tab.is_visible(message)
  tab.click("Dismiss")
  wait(1s)
  expect not tab.is_visible(message)
}

test "only the first ten tires that are listed in another place are named" {
  (count, ending) = each((10, "S10."), (11, "S10 and 1 more."))
  serials: List<Serial> = List.filled_by(count, index => "S{index + 1}")
  expect elsewhere_text(serials).ends_with(": S1, S2, S3, S4, S5, S6, S7, S8, S9, {ending}")
}

test "a saved board that can't be read is downloaded exactly, before and after an edit" {
  set_time_limit(120s)
  text = each(`{"day":`, "\u{feff} Camión\r\n\t\u{0}", "")
  tab = open_tab("/")
  tab.store(:unsent, "workshop", text)
  tab.reload()
  expect tab.has_text(role(:alert), "couldn't be read") and tab.count(css(".truck")) == 6
  tab.click("Download the saved text")

  move(tab, "K7G2603", 1, 1)
  tab.reload()
  expect tab.count(role(:alert)) == 0
  for button in ["Files", "Download the saved text"] { tab.click(button) }
  expect tab.downloads().map(file => file.body) == [text.bytes, text.bytes]
}

test "Files offers each board that has been unreadable" {
  set_time_limit(120s)
  tab = open_tab("/")
  for text in ["first", "second"] {
    tab.store(:unsent, "workshop", text)
    tab.reload()
    move(tab, "K7G2603", 1, 1)
  }

  for button in ["Files", "Download saved text 1", "Download saved text 2"] { tab.click(button) }
  expect tab.downloads().map(file => file.text()) == ["first", "second"]
}

test "Files offers no unreadable board if there never was one" {
  tab = open_tab("/")
  move(tab, "K7G2603", 1, 1)
  tab.click("Files")
  expect tab.is_visible("Save a backup") and not tab.is_visible("Download the saved text")
}

const reading_rows: List<Text> = ["K6F1893,2027-03-26,44,", "K6F1893,2027-03-11,51,3925"]

fn readings_sheet(rows: [Text]) -> Text { "Serial,Date,Tread,Diameter\n{rows.join("\n")}\n" }

test "readings are imported in either order, and importing them again changes nothing" {
  set_time_limit(120s)
  tab = days_later(open_tab("/"), 35)
  rows = if each(true, false) { copy reading_rows } else { reading_rows.reversed() }
  choose_file(tab, "Readings", readings_sheet(rows))
  expect tab.is_visible("Added 2 readings, and updated 0.")
    and figures(tab, "K6F1893") == "3903 / 40"
  expect listed(tab, "K6F1893", ".stays small:last-child, .readings div") == [
    "Measured rate 20 mm/1,000 h",
    "Mar 26, 2027 Tread 44 mm",
    "Mar 11, 2027 Tread 51 mm, diameter 3,925 mm",
    "Mar 1, 2027 Tread 54 mm, diameter 3,935 mm",
  ]

  choose_file(tab, "Readings", readings_sheet(reading_rows))
  expect tab.is_visible("Added 0 readings, and updated 0.")
  tab.click("Undo")
  expect tab.is_disabled("Undo") and figures(tab, "K6F1893") == "3915 / 45"
}

test "one bad row refuses all of a sheet's readings" {
  set_time_limit(120s)
  tab = days_later(open_tab("/"), 35)
  for (row, reason) in [
    ("K6F1839,2027-03-26,44,", "K6F1839 isn't on the board"),
    ("K6F1881,3/26/2027,48,", "the date must be written like 2027-03-26"),
    ("K6F1881,2027-04-06,48,", "the date must be today, or up to 1,000 days earlier"),
    ("K6F1893,2027-03-11,50,", "K6F1893 is listed twice for 2027-03-11"),
  ] {
    choose_file(tab, "Readings", readings_sheet(reading_rows + [Text(row)]))
    expect tab.is_visible("Nothing was imported. Line 4: {reason}.")
    tab.reload()
    expect tab.stored(:unsent, "workshop") is none
  }
}

test "an older backup takes readings, which keep its card's number and go into a new backup" {
  set_time_limit(5m)
  tab = days_later(open_tab("/"), 25)
  restore_backup(tab, older_text(example_workshop(march(1))))
  expect figures(tab, "K6F1893") == "3921 / 47"
  expect listed(tab, "K6F1893", ".readings div") == ["Mar 1, 2027 Tread 54 mm, diameter 3,935 mm"]

  move(tab, "K7G2603", 1, 1)
  go_to(tab, "Job card")
  tab.click("Print")
  go_to(tab, "Board")
  inspect(tab, "HT-104", none, [("K6F1881", 48), ("K6F1893", 44)])
  expect figures(tab, "K6F1881") == "3932 / 48" and figures(tab, "K6F1893") == "3915 / 44"
  go_to(tab, "Job card")
  expect tab.texts(css(".job-card h2")) == ["Card 1"] and tab.count(role(:alert)) == 0

  backup = take_backup(tab)
  other = open_tab("/", browser: "office")
  restore_backup(other, backup)
  expect saved_board(other) == saved_board(tab)
  expect other.is_visible("Left pair: out of tolerance in 15 days")
  expect listed(other, "K6F1893", ".stays li, .readings div") == [
    "HT-104 position 4 From before the board knew it, until now Measured rate 20 mm/1,000 h",
    "Mar 26, 2027 Tread 44 mm",
    "Mar 1, 2027 Tread 54 mm, diameter 3,935 mm",
  ]
}
