// The date that a form gives a reading, on a page that has been left open.
import test_tabs { BrowserTab, css, open_tab, wait }
import ./driving { figures, listed, open_just_before_midnight, saved_board, tire }
import ./edits { Edit, begin, finish }

with test_tabs

// A test takes minutes to leave a page open for weeks, so these begin on the last evening.
fn late_on_march_25() -> BrowserTab {
  open_tab("/").close()
  wait(24h * 24)
  open_just_before_midnight()
}

fn expect_two_readings(tab: BrowserTab) {
  expect figures(tab, "K6F1893") == "3915 / 44"
  expect listed(tab, "K6F1893", ".stays small:last-child, .readings div") == [
    "Measured rate 20 mm/1,000 h",
    "Mar 26, 2027 Tread 44 mm",
    "Mar 1, 2027 Tread 54 mm, diameter 3,935 mm",
  ]
}

test "Inspect opens on today, within seconds of the change of date" {
  set_time_limit(120s)
  tab = late_on_march_25()
  wait(35s)
  tab.click("Inspect HT-104")
  expect tab.value("Date") == "2027-03-26"
  tab.type("Tread of K6F1881", "48")
  tab.type("Tread of K6F1893", "44")
  tab.click("Save")
  expect_two_readings(tab)
}

test "details that have been open since an earlier day add a reading today" {
  set_time_limit(120s)
  tab = late_on_march_25()
  tab.click(tire("K6F1893"))
  wait(10m)
  tab.type("Tread (mm)", "44")
  for button in ["Add reading", "Close"] { tab.click(button) }
  expect_two_readings(tab)
}

test "a date that was typed stays when the day changes" {
  set_time_limit(120s)
  tab = late_on_march_25()
  tab.click(tire("K6F1893"))
  tab.type("Date", "2027-03-20")
  tab.type("Tread (mm)", "47")
  wait(10m)
  tab.click("Add reading")
  expect tab.texts(css(".readings div"))
    == ["Mar 20, 2027 Tread 47 mm", "Mar 1, 2027 Tread 54 mm, diameter 3,935 mm"]
}

test "in both forms, a reading has the date that was typed, or else the day of saving" {
  set_time_limit(5m)
  kind = each(Edit.inspect, Edit.add_reading)

  // The page sees the new date only after a minute, and its field shows that once it has.
  (waited, page_date) = each((40s, "2027-03-01"), (2m, "2027-03-02"))

  // March 1 is also what the field opens on.
  typed: Str? = each(none, some("2027-02-20"), some("2027-03-01"))
  tab = open_just_before_midnight()
  begin(tab, kind)
  before = saved_board(tab).histories["K6C1730"]
  if typed is some(date) { tab.type("Date", date) }
  wait(waited)
  expect tab.value("Date") == (typed else page_date)
  finish(tab, kind)

  after = saved_board(tab).histories["K6C1730"]
  changed = after.readings.filter((date, reading) => before.readings.get(date) != reading)
  expect changed.keys().map(date => "{date}") == [Text(typed else "2027-03-02")]
}
