// Correcting a mistyped serial on the page.
import json
import test_tabs { BrowserTab, css, open_tab, role, wait }
import ./driving {
  choose_file, correct, days_later, export, fact, figures, go_to, inspect, listed, move,
  open_editor, restore_backup, saved_board, serial_on, sign_off_all, take_backup, tire,
}
import ./edits { Edit, begin, finish }
import ./rules/sample_sheets { tire_headings, tire_sheet }
import ./rules/samples { a_tire, a_workshop }

with test_tabs

fn formerly(tab: BrowserTab, serial: Str) -> List<Text> { listed(tab, serial, ".former") }

test "a corrected tire keeps its readings, its stay and its rate, and Undo brings the serial back" {
  set_time_limit(120s)
  tab = days_later(open_tab("/"), 25)
  inspect(tab, "HT-104", none, [("K6F1881", 48), ("K6F1893", 44)])
  correct(tab, "K6F1893", "k6f 1898")
  expect serial_on(tab, 4, 4) == "K6F1898" and figures(tab, "K6F1898") == "3915 / 44"
  past: List<Text> = [
    "HT-104 position 4 From before the board knew it, until now Measured rate 20 mm/1,000 h",
    "Mar 26, 2027 Tread 44 mm",
    "Mar 1, 2027 Tread 54 mm, diameter 3,935 mm",
  ]
  expect listed(tab, "K6F1898", ".stays li, .readings div") == past
  expect fact(tab, "K6F1898", "Wears out") == "Jun 7, 2027"
  expect formerly(tab, "K6F1898") == ["Formerly K6F1893"]
  expect tab.is_visible("Left pair: out of tolerance in 15 days")
  expect tab.count(css(".place .tire")) == 42 and tab.is_visible("0 to move")

  go_to(tab, "Tire life")
  tab.type(css("input[type=search]"), "K6F189")
  wait(1s)
  expect tab.texts(css("tbody tr button")) == ["K6F1898"]

  go_to(tab, "Board")
  tab.click("Undo")
  expect listed(tab, "K6F1893", ".stays li, .readings div") == past
  expect formerly(tab, "K6F1893").is_empty()
}

test "a card that's partly signed off goes on under the corrected serials" {
  set_time_limit(120s)
  tab = open_tab("/")
  move(tab, "K7G2603", 1, 1)
  go_to(tab, "Job card")
  tab.click("Sign off step 1")
  go_to(tab, "Board")
  correct(tab, "K7G2603", "K7G2630")
  correct(tab, "K7A2041", "K7A2014")
  expect not tab.has_text(css("body"), "Called off")

  go_to(tab, "Job card")
  expect tab.is_visible("Mar 1, 2027 · 1 of 2 steps done")
  expect tab.texts(css(".line :is(.order, button)")) == [
    "Remove K7A2014 from position 1, left front",
    "✓ Done",
    "Fit K7G2630 to position 1, left front",
    "Sign off",
  ]
  tab.click("Sign off step 2")
  go_to(tab, "Board")
  expect fact(tab, "K7G2630", "Now at") == "HT-101 position 1"
}

test "the same serial changes nothing, and a form is saved or refused as a whole" {
  set_time_limit(120s)
  tab = open_tab("/")
  correct(tab, "K6F1893", "k6f 1893")
  expect tab.count(css("dialog")) == 0 and tab.is_disabled("Undo")

  open_editor(tab, "K6F1893")
  expect tab.value("Serial number") == "K6F1893"
  tab.type("Tread depth (mm)", "50")
  for (typed, message) in [
    ("K6F/1898", "A serial number has 1 to 20 letters, digits or hyphens."),
    ("k6f 1881", "There's already a tire with that serial number."),
  ] {
    tab.type("Serial number", typed)
    tab.click("Save")
    expect tab.texts(role(:alert)) == [message] and tab.stored(:unsent, "workshop") is none
    expect figures(tab, "K6F1893") == "3935 / 54"
  }

  tab.type("Serial number", "K6F1898")
  tab.click("Save")
  expect figures(tab, "K6F1898") == "3935 / 50"
  tab.click("Undo")
  expect figures(tab, "K6F1893") == "3935 / 54" and tab.is_disabled("Undo")
}

test "a sheet of readings that has the former serial counts for the tire" {
  set_time_limit(120s)
  first = open_tab("/")
  correct(first, "K6F1893", "K6F1898")
  tab = days_later(first, 25)
  choose_file(tab, "Readings", "Serial,Date,Tread\nK6F1893,2027-03-26,44")
  expect serial_on(tab, 4, 4) == "K6F1898" and figures(tab, "K6F1898") == "3915 / 44"
  expect listed(tab, "K6F1898", ".stays small:last-child") == ["Measured rate 20 mm/1,000 h"]
}

test "an export from before a correction updates the tire, and a new one has the new serial" {
  set_time_limit(120s)
  tab = open_tab("/")
  sheet = export(tab)
  correct(tab, "K7C2290", "K7C2920")
  edited = sheet.replace("Standard,4003,84", "Standard,4003,80")
  choose_file(tab, "Spreadsheet", edited)
  expect tab.is_visible("Added 0 tires, and updated 1.") and tab.count(css(".place .tire")) == 42
  expect fact(tab, "K7C2920", "Now at") == "the spare rack"
    and fact(tab, "K7C2920", "Repairs") == "Shoulder"
  expect figures(tab, "K7C2920") == "4003 / 80"
  new_sheet = export(tab)
  rows = new_sheet.lines().map(line => Text(line))
  expect rows.filter(row => row.starts_with("K7C"))
    == ["K7C2920,59/80R63,Standard,4003,80,shoulder,,rack,4003,80"]
}

test "former serials are listed oldest first, are saved, and go with their tire" {
  set_time_limit(120s)
  tab = open_tab("/")
  correct(tab, "K6F1893", "K6F1898")
  correct(tab, "K6F1898", "K6F1899")
  expect formerly(tab, "K6F1899") == ["Formerly K6F1893, K6F1898"]
  tab.reload()
  backup = take_backup(tab)
  other = open_tab("/", browser: "office")
  restore_backup(other, backup)
  for shown in [tab, other] {
    expect formerly(shown, "K6F1899") == ["Formerly K6F1893, K6F1898"]
  }

  correct(tab, "K6F1899", "K6F1893")
  expect formerly(tab, "K6F1893") == ["Formerly K6F1898, K6F1899"]
  open_editor(tab, "K6F1893")
  for button in ["Delete tire", "Delete"] { tab.click(button) }
  before = saved_board(tab)
  choose_file(tab, "Readings", "Serial,Date,Tread\nK6F1898,2027-03-01,44")
  expect tab.is_visible("Nothing was imported. Line 2: K6F1898 isn't on the board.")
  expect saved_board(tab) == before
}

test "a scrapped tire is corrected, and no other tire can then have its former serial" {
  set_time_limit(120s)
  tab = open_tab("/")
  for target in [tire("R5M4590"), "Scrap"] { tab.click(target) }
  sign_off_all(tab)
  correct(tab, "R5M4590", "R5M4598")
  expect tab.texts(css("#scrap .serial")) == ["R5M4598"]

  if each(true, false) { open_editor(tab, "R6G5064") } else { tab.click("Add tire") }

  tab.type("Serial number", "r5m 4590")
  tab.type("Diameter (mm)", "3500")
  tab.type("Tread depth (mm)", "70")
  before = saved_board(tab)
  tab.click("Save")
  expect tab.is_visible("That's a former serial number of R5M4598, so no other tire can have it.")
  expect saved_board(tab) == before
}

test "a move that the same form's repair calls off is named by the new serial" {
  tab = open_tab("/")
  move(tab, "K7G2603", 1, 1)
  open_editor(tab, "K7G2603")
  tab.click("Add a sidewall repair")
  tab.type("Serial number", "K7G2630")
  tab.click("Save")
  expect tab.is_visible("Called off, since the rules now forbid it: moving K7G2630.")
}

test "an open form stays with a tire that another tab corrects, and doesn't change it back" {
  set_time_limit(120s)
  (tab, other) = (open_tab("/"), open_tab("/"))
  is_inspection = each(true, false)
  if is_inspection {
    tab.click("Inspect HT-104")
    tab.type("Tread of K6F1893", "50")
  } else {
    open_editor(tab, "K6F1893")
    tab.type("Tread depth (mm)", "50")
  }

  correct(other, "K6F1893", "K6F1898")
  tab.click("Save")
  expect serial_on(other, 4, 4) == "K6F1898" and figures(other, "K6F1898") == "3935 / 50"
}

test "two tabs that correct one tire at once leave it both former serials" {
  set_time_limit(120s)
  (tab, other) = (open_tab("/"), open_tab("/"))
  open_editor(tab, "K6F1893")
  tab.type("Serial number", "K6F1899")
  correct(other, "K6F1893", "K6F1898")
  tab.click("Save")
  expect formerly(other, "K6F1899") == ["Formerly K6F1893, K6F1898"]
}

test "a tire can be looked at, carried and deleted while another tab corrects it" {
  set_time_limit(120s)
  (tab, other) = (open_tab("/"), open_tab("/"))
  tab.click(tire("K7G2603"))
  correct(other, "K7G2603", "X1")
  expect tab.texts(css(".details :is(h2, .former)")) == ["X1", "Formerly K7G2603"]

  tab.click("Move…")
  correct(other, "X1", "X2")
  tab.click(css("#wheel-1-1 .hint"))
  expect serial_on(other, 1, 1) == "X2"

  open_editor(tab, "X2")
  tab.click("Delete tire")
  correct(other, "X2", "X3")
  tab.click("Delete")
  expect serial_on(other, 1, 1) == "" and other.count(css(".place .tire")) == 41
}

const new_tire_sheet = tire_sheet("K7C2290,59/80R63,Standard,4025,95,,,")

test "a row that's taken under a former serial is named until that's dismissed" {
  set_time_limit(120s)
  tab = open_tab("/")
  correct(tab, "K7C2290", "K7C2920")
  choose_file(tab, "Spreadsheet", new_tire_sheet)
  expect figures(tab, "K7C2920") == "4025 / 95"
  message = "Taken as former serials: K7C2290 (now K7C2920)."
  wait(10m)
  expect tab.is_visible(message)
  tab.click("Dismiss")
  wait(1s)
  expect not tab.is_visible(message)
}

test "either import names just the former serials that it took, up to ten of them" {
  set_time_limit(5m)
  var shop = a_workshop([])
  for number in 1..=12 {
    shop.add_tire("F{number}", a_tire(), :rack)
    shop.correct_serial("F{number}", "N{number}")
  }

  (section, headings, rest) = each(
    ("Spreadsheet", tire_headings, "40.00R57,Standard,3500,70,,,"),
    ("Readings", "Serial,Date,Tread", "2027-03-01,70"),
  )
  (count, ending) = each((0, ""), (1, "."), (10, "."), (11, " and 1 more."))
  rows = List.filled_by(12, index => "{if index < count { "f" } else { "n" }}{index + 1},{rest}")
  tab = open_tab("/")
  tab.store(:unsent, "workshop", json.encode(shop))
  choose_file(tab, section, "{headings}\n{rows.join("\n")}")

  expect saved_board(tab).tires.all((_, taken) => taken.tread_mm() == 70)
  named = List.filled_by(min(count, 10), index => "F{index + 1} (now N{index + 1})")
  wait(1m)
  expect tab.has_text(css("body"), "Taken as former serials") == (count > 0)
  expect count == 0 or tab.is_visible("Taken as former serials: {named.join(", ")}{ending}")
}

test "once a former serial is dropped, a sheet's row with it adds a new tire" {
  set_time_limit(120s)
  tab = open_tab("/")
  correct(tab, "K7C2290", "K7C2920")
  choose_file(tab, "Spreadsheet", new_tire_sheet)
  wait(1m)
  for target in ["Dismiss", "Undo", tire("K7C2920"), "Drop the former serial K7C2290", "Close"] {
    tab.click(target)
  }

  choose_file(tab, "Spreadsheet", new_tire_sheet)
  expect tab.is_visible("Added 1 tire, and updated 0.")
  expect not tab.has_text(css("body"), "Taken as former serials")
  for _ in 0..2 {
    expect tab.count(css(".place .tire")) == 43 and formerly(tab, "K7C2920").is_empty()
    expect figures(tab, "K7C2290") == "4025 / 95" and fact(tab, "K7C2290", "Repairs") == "None"
    expect figures(tab, "K7C2920") == "4003 / 84" and fact(tab, "K7C2920", "Repairs") == "Shoulder"
    tab.reload()
  }
}

test "dropping one former serial keeps the others and a printed card, and is one step for Undo" {
  set_time_limit(120s)
  tab = open_tab("/")
  for (from, to) in [("K7G2603", "X1"), ("X1", "X2"), ("X2", "X3")] { correct(tab, from, to) }
  move(tab, "X3", 1, 1)
  go_to(tab, "Job card")
  tab.click("Print")
  go_to(tab, "Board")
  before = saved_board(tab)

  for target in [tire("X3"), "Drop the former serial X1"] { tab.click(target) }
  expect tab.texts(css(".former")) == ["Formerly K7G2603, X2"]
  tab.click("Close")
  go_to(tab, "Job card")
  expect tab.texts(css(".job-card h2")) == ["Card 1"] and tab.count(role(:alert)) == 0

  go_to(tab, "Board")
  tab.click("Undo")
  expect saved_board(tab) == before and formerly(tab, "X3") == ["Formerly K7G2603, X1, X2"]
}

// The serial is corrected and dropped, and a new tire on the rack gets it.
fn give_away(tab: BrowserTab, serial: Str, corrected: Str) {
  correct(tab, serial, corrected)
  for target in [tire(corrected), "Drop the former serial {serial}", "Close"] { tab.click(target) }
  choose_file(tab, "Spreadsheet", tire_sheet("{serial},59/80R63,Standard,4025,95,,,"))
}

test "whatever is open stays with its tire when another tab gives its serial to a new one" {
  set_time_limit(5m)
  kind = each(Edit.inspect, Edit.edit_tire, Edit.move, Edit.delete_tire)
  (tab, other) = (open_tab("/"), open_tab("/"))
  begin(tab, kind)
  give_away(other, "K6C1730", "X1")
  before = saved_board(other)
  finish(tab, kind)

  after = saved_board(other)
  expect after.tires.get("X1") != before.tires["X1"] or after.is_moving("X1")
  expect after.tires.get("K6C1730") == before.tires["K6C1730"] and not after.is_moving("K6C1730")
}

test "a tire stays in hand when another tab gives its serial to a new one" {
  set_time_limit(120s)
  (tab, other) = (open_tab("/"), open_tab("/"))
  for target in [tire("K7G2603"), "Move…"] { tab.click(target) }
  give_away(other, "K7G2603", "X1")
  tab.click(css("#wheel-1-1 .hint"))
  expect serial_on(other, 1, 1) == "X1"
}

test "an open form stays with its tire when another tab undoes a correction" {
  set_time_limit(120s)
  (tab, other) = (open_tab("/"), open_tab("/"))
  kind = each(Edit.inspect, Edit.edit_tire)
  begin(tab, kind)
  correct(other, "K6C1730", "X1")
  other.click("Undo")
  finish(tab, kind)
  expect figures(other, "K6C1730") == if kind == :inspect { "3922 / 40" } else { "3910 / 44" }
}
