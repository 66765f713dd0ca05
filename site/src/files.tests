import test_tabs { BrowserTab, css, open_tab }
import ./driving { go_to, move, moving_serials }

with test_tabs

fn choose_file(tab: BrowserTab, section: Str, contents: [u8]) {
  tab.click("Files")
  tab.add_file("chosen", "text/plain", contents)
  tab.type(css("[aria-label={section}] input[type=file]"), "chosen")
}

test "a backup carries the board and its plan to another browser" {
  tab = open_tab("/")
  move(tab, "K7G2603", 1, 1)
  tab.click("Files")
  tab.click("Save a backup")

  other = open_tab("/", browser: "office")
  choose_file(other, "Backup", tab.downloads()[0].body)
  other.click("Replace")
  expect moving_serials(other) == ["K7G2603", "K7A2041"]
}

test "a file that isn't a backup changes nothing" {
  tab = open_tab("/")
  choose_file(tab, "Backup", `{"tires": 3}`)
  expect tab.is_visible("That file isn't a backup of this board, so nothing has changed.")
  expect tab.count(css(".truck")) == 6
}

test "an empty board says what to do on each screen, and the example can come back" {
  tab = open_tab("/")
  tab.click("Start your own")
  tab.click("Cancel")
  expect tab.count(css(".truck")) == 6
  tab.click("Start your own")
  tab.click("Replace")
  expect tab.has_text(css(".how-to"), "Add a truck") and tab.is_visible("No spares.")
  go_to(tab, "Tire life")
  expect tab.is_visible("There are no tires yet. Add them on the board.")
  go_to(tab, "Job card")
  expect tab.is_visible("No work is planned")
  for button in ["Files", "Example fleet", "Replace"] { tab.click(button) }
  expect tab.count(css(".truck")) == 6
}
