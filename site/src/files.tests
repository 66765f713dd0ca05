// Backups, unreadable boards and starting over.
import test_tabs { css, open_tab, role }
import ./page_tests/driving {
  choose_file, go_to, move, moving_serials, restore_backup, take_backup,
}
import ./rules/samples { a_tire, a_workshop, on }

with test_tabs

test "a backup carries the board and its plan to another browser" {
  tab = open_tab("/")
  move(tab, "K7G2603", 1, 1)
  backup = take_backup(tab)

  other = open_tab("/", browser: "office")
  restore_backup(other, backup)
  expect moving_serials(other) == ["K7G2603", "K7A2041"]
}

test "a file that isn't a backup changes nothing" {
  tab = open_tab("/")
  choose_file(tab, "Backup", `{"tires": 3}`)
  expect tab.is_visible("That file isn't a backup of this board, so nothing has changed.")
  expect tab.count(css(".truck")) == 6
}

test "a backup whose card would fetch a fitted tire from the rack isn't opened" {
  var shop = a_workshop([("A", on(1, 1), a_tire())])
  shop.plan_move("A", on(1, 3))
  sound = json.encode(shop)
  issued = `"issued":` + json.encode(shop.rotation.issued)
  edited = sound.replace(issued, `"issued":{"places":{"A":"rack"}}`)

  tab = open_tab("/")
  choose_file(tab, "Backup", edited)
  expect tab.is_visible("That file isn't a backup of this board, so nothing has changed.")
  expect tab.count(css(".truck")) == 6

  tab.click("Close")
  restore_backup(tab, sound)
  go_to(tab, "Job card")
  expect tab.texts(css(".order"))
    == ["Remove A from position 1, left front", "Fit A to position 3, left rear outer"]
}

test "an empty board says what to do on each screen, and the example can come back" {
  tab = open_tab("/")
  tab.click("Start your own")
  tab.click("Cancel")
  expect tab.count(css(".truck")) == 6
  tab.click("Start your own")
  tab.click("Replace")
  expect tab.has_text(css(".how-to"), "Add a truck") and tab.is_visible("No spares.")
  go_to(tab, "Tire life")
  expect tab.is_visible("There are no tires yet. Add them on the board.")
  go_to(tab, "Job card")
  expect tab.is_visible("No work is planned")
  for button in ["Files", "Example fleet", "Replace"] { tab.click(button) }
  expect tab.count(css(".truck")) == 6
}

test "a backup that's dated too late to project from isn't opened" {
  tab = open_tab("/")
  text = json.encode(a_workshop([("A", on(1, 1), a_tire())]))
  choose_file(tab, "Backup", text.replace("2027-03-01", "9999-12-30"))
  expect tab.is_visible("That file isn't a backup of this board, so nothing has changed.")
}

test "a truck can be added to a backup that has the highest id" {
  tab = open_tab("/")
  restore_backup(tab, json.encode(a_workshop([])).replace("[2,", "[{Int.max_value()},"))
  tab.click("Add truck")
  tab.type("Name or fleet number", "T3")
  tab.click("Save")
  expect tab.texts(css(".truck h2")) == ["T1", "T2", "T3"]
}

test "a saved board that can't be read is downloaded exactly, before and after an edit" {
  set_time_limit(120s)
  text = each(`{"day":`, "\u{feff} Camión\r\n\t\u{0}", "")
  tab = open_tab("/")
  tab.store(:unsent, "workshop", text)
  tab.reload()
  expect tab.has_text(role(:alert), "couldn't be read") and tab.count(css(".truck")) == 6
  tab.click("Download the saved text")

  move(tab, "K7G2603", 1, 1)
  tab.reload()
  expect tab.count(role(:alert)) == 0
  for button in ["Files", "Download the saved text"] { tab.click(button) }
  expect tab.downloads().map(file => file.body) == [text.bytes, text.bytes]
}

test "Files offers each board that has been unreadable" {
  set_time_limit(120s)
  tab = open_tab("/")
  for text in ["first", "second"] {
    tab.store(:unsent, "workshop", text)
    tab.reload()
    move(tab, "K7G2603", 1, 1)
  }

  for button in ["Files", "Download saved text 1", "Download saved text 2"] { tab.click(button) }
  expect tab.downloads().map(file => file.text()) == ["first", "second"]
}

test "Files offers no unreadable board if there never was one" {
  tab = open_tab("/")
  move(tab, "K7G2603", 1, 1)
  tab.click("Files")
  expect tab.is_visible("Save a backup") and not tab.is_visible("Download the saved text")
}
