// Another tab corrects the serial of a tire that this one has open, or in hand.
import test_tabs { BrowserTab, css, open_tab }
import ../rules/sample_sheets { tire_sheet }
import ./driving {
  choose_file, correct, figures, formerly, open_editor, saved_board, serial_on, tire,
}
import ./edits { Edit, begin, finish }

with test_tabs

test "an open form stays with a tire that another tab corrects, and doesn't change it back" {
  set_time_limit(120s)
  (tab, other) = (open_tab("/"), open_tab("/"))
  is_inspection = each(true, false)
  if is_inspection {
    tab.click("Inspect HT-104")
    tab.type("Tread of K6F1893", "50")
  } else {
    open_editor(tab, "K6F1893")
    tab.type("Tread depth (mm)", "50")
  }

  correct(other, "K6F1893", "K6F1898")
  tab.click("Save")
  expect serial_on(other, 4, 4) == "K6F1898" and figures(other, "K6F1898") == "3935 / 50"
}

test "two tabs that correct one tire at once leave it both former serials" {
  set_time_limit(120s)
  (tab, other) = (open_tab("/"), open_tab("/"))
  open_editor(tab, "K6F1893")
  tab.type("Serial number", "K6F1899")
  correct(other, "K6F1893", "K6F1898")
  tab.click("Save")
  expect formerly(other, "K6F1899") == ["Formerly K6F1893, K6F1898"]
}

test "a tire can be looked at, carried and deleted while another tab corrects it" {
  set_time_limit(120s)
  (tab, other) = (open_tab("/"), open_tab("/"))
  tab.click(tire("K7G2603"))
  correct(other, "K7G2603", "X1")
  expect tab.texts(css(".details :is(h2, .former)")) == ["X1", "Formerly K7G2603"]

  tab.click("Move…")
  correct(other, "X1", "X2")
  tab.click(css("#wheel-1-1 .hint"))
  expect serial_on(other, 1, 1) == "X2"

  open_editor(tab, "X2")
  tab.click("Delete tire")
  correct(other, "X2", "X3")
  tab.click("Delete")
  expect serial_on(other, 1, 1) == "" and other.count(css(".place .tire")) == 41
}

// The serial is corrected and dropped, and a new tire on the rack gets it.
fn give_away(tab: BrowserTab, serial: Str, corrected: Str) {
  correct(tab, serial, corrected)
  for target in [tire(corrected), "Drop the former serial {serial}", "Close"] { tab.click(target) }
  choose_file(tab, "Spreadsheet", tire_sheet("{serial},59/80R63,Standard,4025,95,,,"))
}

test "whatever is open stays with its tire when another tab gives its serial to a new one" {
  set_time_limit(5m)
  kind = each(Edit.inspect, Edit.edit_tire, Edit.move, Edit.delete_tire)
  (tab, other) = (open_tab("/"), open_tab("/"))
  begin(tab, kind)
  give_away(other, "K6C1730", "X1")
  before = saved_board(other)
  finish(tab, kind)

  after = saved_board(other)
  expect after.tires.get("X1") != before.tires["X1"] or after.is_moving("X1")
  expect after.tires.get("K6C1730") == before.tires["K6C1730"] and not after.is_moving("K6C1730")
}

test "a tire stays in hand when another tab gives its serial to a new one" {
  set_time_limit(120s)
  (tab, other) = (open_tab("/"), open_tab("/"))
  for target in [tire("K7G2603"), "Move…"] { tab.click(target) }
  give_away(other, "K7G2603", "X1")
  tab.click(css("#wheel-1-1 .hint"))
  expect serial_on(other, 1, 1) == "X1"
}

test "an open form stays with its tire when another tab undoes a correction" {
  set_time_limit(120s)
  (tab, other) = (open_tab("/"), open_tab("/"))
  kind = each(Edit.inspect, Edit.edit_tire)
  begin(tab, kind)
  correct(other, "K6C1730", "X1")
  other.click("Undo")
  finish(tab, kind)
  expect figures(other, "K6C1730") == if kind == :inspect { "3922 / 40" } else { "3910 / 44" }
}

test "a tire that's opened after another tab's correction is still followed when that's undone" {
  set_time_limit(120s)
  (tab, other) = (open_tab("/"), open_tab("/"))
  correct(other, "K7G2603", "X1")
  tab.click(tire("X1"))
  (button, shown) = each(("Edit", "Edit K7G2603"), ("Move…", "Choose a place for K7G2603."))
  tab.click(button)
  other.click("Undo")
  expect tab.is_visible(shown)
}
