// What the page tests share.
import test_tabs { BrowserTab, css, open_blank_tab, open_tab, wait }

pub fn tire(serial: Str) -> Text { css(".place .tire", showing: serial) }

// The example's trucks are numbered from 1, in the order of their names.
pub fn wheel(truck: Int, number: Int) -> Text { css("#wheel-{truck}-{number}") }

pub fn serial_on(tab: BrowserTab, truck: Int, number: Int) -> Text {
  tab.texts(css("#wheel-{truck}-{number} .serial")).join(" ")
}

pub fn moving_serials(tab: BrowserTab) -> List<Text> { tab.texts(css(".is-moving .serial")) }

pub fn go_to(tab: BrowserTab, screen: Str) { tab.click(css("[role=tab]", showing: screen)) }

// Moves a tire by clicks, which need no real browser.
pub fn move(tab: BrowserTab, serial: Str, truck: Int, number: Int) {
  tab.click(tire(serial))
  tab.click("Move…")
  tab.click(css("#wheel-{truck}-{number} .hint"))
}

pub fn choose_file(tab: BrowserTab, section: Str, contents: [u8]) {
  tab.click("Files")
  tab.add_file("chosen", "text/plain", contents)
  tab.type(css("[aria-label={section}] input[type=file]"), "chosen")
}

// Closes the tab, and opens another when the days have passed.
pub fn days_later(tab: BrowserTab, days: Int) -> BrowserTab {
  tab.close()
  wait(24h * days)
  open_tab("/")
}

// The page looks at the calendar once a minute, so for a while it's a day behind. After a laptop
// has slept, it can be many days behind.
pub fn open_just_before_midnight() -> BrowserTab {
  tab = open_blank_tab()
  wait(14h + 59m + 30s)
  tab.visit("/")
  tab
}

// A tile's diameter and depth, as in "3935 / 54".
pub fn figures(tab: BrowserTab, serial: Str) -> Text {
  words = tab.texts(tire(serial))[0].replace("Ø", "").words().list().map(word => Text(word))
  "{words[1]} / {words[2]}"
}

// What a tire's details have that matches the selector.
pub fn listed(tab: BrowserTab, serial: Str, selector: Str, showing: Str = "") -> List<Text> {
  tab.click(tire(serial))
  found = tab.texts(css(selector, showing: showing))
  tab.click("Close")
  found
}

pub fn fact(tab: BrowserTab, serial: Str, name: Str) -> Text {
  listed(tab, serial, ".fact", showing: name).join(" ").replace("{name} ", "")
}

// With no date, it keeps the one that the form opens with.
pub fn inspect(tab: BrowserTab, truck: Str, date: Str?, depths: [(Str, Int)]) {
  tab.click("Inspect {truck}")
  if date is some(typed) { tab.type("Date", typed) }
  for (serial, depth) in depths { tab.type("Tread of {serial}", "{depth}") }
  tab.click("Save")
}

pub fn correct(tab: BrowserTab, serial: Str, typed: Str) {
  for target in [tire(serial), "Edit"] { tab.click(target) }
  tab.type("Serial number", typed)
  tab.click("Save")
}
