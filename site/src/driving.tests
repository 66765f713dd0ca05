// What the page tests share.
import test_tabs { BrowserTab, css }

pub fn tire(serial: Str) -> Text { css(".place .tire", showing: serial) }

// The example's trucks are numbered from 1, in the order of their names.
pub fn wheel(truck: Int, number: Int) -> Text { css("#wheel-{truck}-{number}") }

pub fn serial_on(tab: BrowserTab, truck: Int, number: Int) -> Text {
  tab.texts(css("#wheel-{truck}-{number} .serial")).join(" ")
}

pub fn moving_serials(tab: BrowserTab) -> List<Text> { tab.texts(css(".is-moving .serial")) }

pub fn go_to(tab: BrowserTab, screen: Str) { tab.click(css("[role=tab]", showing: screen)) }

// Moves a tire by clicks, which need no real browser.
pub fn move(tab: BrowserTab, serial: Str, truck: Int, number: Int) {
  tab.click(tire(serial))
  tab.click("Move…")
  tab.click(css("#wheel-{truck}-{number} .hint"))
}

pub fn choose_file(tab: BrowserTab, section: Str, contents: [u8]) {
  tab.click("Files")
  tab.add_file("chosen", "text/plain", contents)
  tab.type(css("[aria-label={section}] input[type=file]"), "chosen")
}
