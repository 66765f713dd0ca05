// Diameters shrink with wear, wherever the page shows or judges them.
import test_tabs { BrowserTab, css, open_tab, wait }
import ./driving { tire }

with test_tabs

// Closes the tab, and opens another when the days have passed.
fn days_later(tab: BrowserTab, days: Int) -> BrowserTab {
  tab.close()
  wait(24h * days)
  open_tab("/")
}

test "a spare isn't offered as a match for a tire that has worn away from it" {
  first = open_tab("/")
  for button in ["Suggest swaps", "Undo"] { first.click(button) }
  tab = days_later(first, 90)
  for target in [tire("R6G5064"), "Move…"] { tab.click(target) }
  expect tab.texts(css("#wheel-5-4 .hint")) == ["✕ 33 mm"]
  tab.click(css("#wheel-5-4 .hint"))
  expect tab.is_visible("Left pair: 33 mm apart, limit 20 mm")
}
