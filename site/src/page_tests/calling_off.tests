// What the page shows when a new repair, size or rule calls off a planned move.
import test_tabs { BrowserTab, css, open_tab }
import ../rules/sample_sheets { tire_sheet }
import ./driving { choose_file, fact, go_to, move, moving_serials, open_editor, serial_on, tire }

with test_tabs

fn expect_no_work(tab: BrowserTab) {
  expect moving_serials(tab).is_empty()
  go_to(tab, "Job card")
  expect tab.is_visible("No work is planned")
}

test "a swap that a truck's wrong size calls off leaves both tires where they began" {
  set_time_limit(120s)
  tab = open_tab("/")
  move(tab, "K6C1730", 1, 5)
  for size in ["56/80R63", "59/80R63"] {
    tab.click("Edit HT-101")
    tab.type("Tire size", size)
    tab.click("Save")
  }

  expect tab.is_visible("Called off, since the rules now forbid it: moving K6C1730, K6F1904.")
  expect serial_on(tab, 1, 3) == "K6C1730" and serial_on(tab, 1, 5) == "K6F1904"
  expect_no_work(tab)
}

const first_repair = "K7A2188,59/80R63,Standard,3984,74,tread,HT-101,2"
const second_repair = "K7E2415,59/80R63,Standard,4017,91,tread,HT-104,2"

fn with_fronts_swapped() -> BrowserTab {
  tab = open_tab("/")
  move(tab, "K7A2188", 4, 2)
  tab
}

test "a swap that one sheet's two repairs call off leaves both tires where they are" {
  set_time_limit(120s)
  tab = with_fronts_swapped()
  rows = each([first_repair, second_repair], [second_repair, first_repair])
  choose_file(tab, "Spreadsheet", tire_sheet(rows.join("\n")))
  expect serial_on(tab, 1, 2) == "K7A2188" and serial_on(tab, 4, 2) == "K7E2415"
  expect_no_work(tab)
}

test "a tire makes way for the other half of its swap, until that's called off too" {
  set_time_limit(120s)
  tab = with_fronts_swapped()
  choose_file(tab, "Spreadsheet", tire_sheet(first_repair))
  expect fact(tab, "K7E2415", "Planned for") == "HT-101 position 2"
  expect fact(tab, "K7A2188", "Planned for") == "the spare rack"

  tab.reload()
  open_editor(tab, "K7E2415")
  for button in ["Add a tread repair", "Save"] { tab.click(button) }
  expect serial_on(tab, 1, 2) == "K7A2188" and serial_on(tab, 4, 2) == "K7E2415"
  expect_no_work(tab)
}

test "recording a repair calls off the tire's move to the front, and says so" {
  tab = open_tab("/")
  move(tab, "K7G2603", 1, 1)
  open_editor(tab, "K7G2603")
  tab.click("Add a sidewall repair")
  tab.click("Save")
  expect tab.is_visible("Called off, since the rules now forbid it: moving K7G2603.")
  expect serial_on(tab, 1, 1) == ""
}

test "a move that the same form's repair calls off is named by the new serial" {
  tab = open_tab("/")
  move(tab, "K7G2603", 1, 1)
  open_editor(tab, "K7G2603")
  tab.click("Add a sidewall repair")
  tab.type("Serial number", "K7G2630")
  tab.click("Save")
  expect tab.is_visible("Called off, since the rules now forbid it: moving K7G2630.")
}

test "a called-off tire's removal stays planned when its replacement is moved away" {
  set_time_limit(120s)
  tab = with_fronts_swapped()
  open_editor(tab, "K7A2188")
  for button in ["Add a tread repair", "Save"] { tab.click(button) }
  move(tab, "K7E2415", 4, 2)
  go_to(tab, "Job card")
  expect tab.texts(css(".order")) == ["Remove K7A2188 from position 2, right front"]
  expect tab.texts(css(".leftovers li")).has("HT-101 · Position 2: no tire")

  go_to(tab, "Board")
  move(tab, "K7A2188", 1, 2)
  expect tab.texts(css("#truck-1 .findings li")).has("Position 2: repaired tire on the front")
  expect_no_work(tab)
}
