// What the page tests share.
import json
import test_tabs { BrowserTab, css, open_blank_tab, open_tab, wait }
import ../rules/workshop { Workshop }

pub fn tire(serial: Str) -> Text { css(".place .tire", showing: serial) }

// The example's trucks are numbered from 1, in the order of their names.
pub fn wheel(truck: Int, number: Int) -> Text { css("#wheel-{truck}-{number}") }

pub fn serial_on(tab: BrowserTab, truck: Int, number: Int) -> Text {
  tab.texts(css("#wheel-{truck}-{number} .serial")).join(" ")
}

pub fn moving_serials(tab: BrowserTab) -> List<Text> { tab.texts(css(".is-moving .serial")) }

pub fn go_to(tab: BrowserTab, screen: Str) { tab.click(css("[role=tab]", showing: screen)) }

// Moves a tire by clicks, which need no real browser.
pub fn move(tab: BrowserTab, serial: Str, truck: Int, number: Int) {
  tab.click(tire(serial))
  tab.click("Move…")
  tab.click(css("#wheel-{truck}-{number} .hint"))
}

pub fn open_editor(tab: BrowserTab, serial: Str) {
  tab.click(tire(serial))
  tab.click("Edit")
}

// It ends on the board.
pub fn sign_off_all(tab: BrowserTab) {
  go_to(tab, "Job card")
  tab.click("Sign off all")
  go_to(tab, "Board")
}

// These two return the file that was downloaded.
pub fn export(tab: BrowserTab) -> Text { download(tab, "Export CSV") }
pub fn take_backup(tab: BrowserTab) -> Text { download(tab, "Save a backup") }

fn download(tab: BrowserTab, button: Str) -> Text {
  for target in ["Files", button, "Close"] { tab.click(target) }
  tab.downloads().last()?.body.utf8_lossy() else panic("nothing was downloaded")
}

pub fn restore_backup(tab: BrowserTab, backup: Str) {
  choose_file(tab, "Backup", backup)
  tab.click("Replace")
}

pub fn choose_file(tab: BrowserTab, section: Str, contents: [u8]) {
  tab.click("Files")
  tab.add_file("chosen", "text/plain", contents)
  tab.type(css("[aria-label={section}] input[type=file]"), "chosen")
}

// Closes the tab, and opens another when the days have passed.
pub fn days_later(tab: BrowserTab, days: Int) -> BrowserTab {
  tab.close()
  wait(24h * days)
  open_tab("/")
}

// The page looks at the calendar once a minute, so for a while it's a day behind. After a laptop
// has slept, it can be many days behind.
pub fn open_just_before_midnight() -> BrowserTab {
  tab = open_blank_tab()
  wait(14h + 59m + 30s)
  tab.visit("/")
  tab
}

// A tile's diameter and depth, as in "3935 / 54".
pub fn figures(tab: BrowserTab, serial: Str) -> Text {
  words = tab.texts(tire(serial))[0].replace("Ø", "").words().list().map(word => Text(word))
  "{words[1]} / {words[2]}"
}

// What a tire's details have that matches the selector.
pub fn listed(tab: BrowserTab, serial: Str, selector: Str, showing: Str = "") -> List<Text> {
  tab.click(tire(serial))
  found = tab.texts(css(selector, showing: showing))
  tab.click("Close")
  found
}

pub fn fact(tab: BrowserTab, serial: Str, name: Str) -> Text {
  listed(tab, serial, ".fact", showing: name).join(" ").replace("{name} ", "")
}

// With no date, it keeps the one that the form opens with.
pub fn inspect(tab: BrowserTab, truck: Str, date: Str?, depths: [(Str, Int)]) {
  tab.click("Inspect {truck}")
  if date is some(typed) { tab.type("Date", typed) }
  for (serial, depth) in depths { tab.type("Tread of {serial}", "{depth}") }
  tab.click("Save")
}

pub fn correct(tab: BrowserTab, serial: Str, typed: Str) {
  open_editor(tab, serial)
  tab.type("Serial number", typed)
  tab.click("Save")
}

pub fn saved_board(tab: BrowserTab) -> Workshop {
  json.decode<Workshop>(tab.stored(:unsent, "workshop") else panic("nothing is saved"))
}

pub fn formerly(tab: BrowserTab, serial: Str) -> List<Text> { listed(tab, serial, ".former") }
