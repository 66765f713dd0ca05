// The date that a form gives a reading, on a page that has been left open.
import test_tabs { BrowserTab, css, open_tab, wait }
import ./driving { figures, listed, open_just_before_midnight, tire }

with test_tabs

// A test takes minutes to leave a page open for weeks, so these begin on the last evening.
fn late_on_march_25() -> BrowserTab {
  open_tab("/").close()
  wait(24h * 24)
  open_just_before_midnight()
}

fn expect_two_readings(tab: BrowserTab) {
  expect figures(tab, "K6F1893") == "3915 / 44"
  expect listed(tab, "K6F1893", ".stays small:last-child, .readings div") == [
    "Measured rate 20 mm/1,000 h",
    "Mar 26, 2027 Tread 44 mm",
    "Mar 1, 2027 Tread 54 mm, diameter 3,935 mm",
  ]
}

test "Inspect opens on today, within seconds of the change of date" {
  set_time_limit(120s)
  tab = late_on_march_25()
  wait(35s)
  tab.click("Inspect HT-104")
  expect tab.value("Date") == "2027-03-26"
  tab.type("Tread of K6F1881", "48")
  tab.type("Tread of K6F1893", "44")
  tab.click("Save")
  expect_two_readings(tab)
}

test "details that have been open since an earlier day add a reading today" {
  set_time_limit(120s)
  tab = late_on_march_25()
  tab.click(tire("K6F1893"))
  wait(10m)
  tab.type("Tread (mm)", "44")
  for button in ["Add reading", "Close"] { tab.click(button) }
  expect_two_readings(tab)
}

test "a date that was typed stays when the day changes" {
  set_time_limit(120s)
  tab = late_on_march_25()
  tab.click(tire("K6F1893"))
  tab.type("Date", "2027-03-20")
  tab.type("Tread (mm)", "47")
  wait(10m)
  tab.click("Add reading")
  expect tab.texts(css(".readings div"))
    == ["Mar 20, 2027 Tread 47 mm", "Mar 1, 2027 Tread 54 mm, diameter 3,935 mm"]
}
