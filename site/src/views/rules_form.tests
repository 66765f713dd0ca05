import test_tabs { css, open_tab }
import ../driving { move, serial_on }

with test_tabs

// A field that has a hint has too long a label to find it by.
fn field(name: Str) -> Text { css("[name={name}]") }

test "pairs are judged by the tolerance that the workshop sets" {
  tab = open_tab("/")
  tab.click("Site rules")
  tab.type(field("tolerance"), "47")
  tab.click("Paired tires must be the same type")
  tab.click("Save")
  expect tab.texts(css(".gauge.is-bad")) == ["48 mm apart"]
  expect tab.is_visible("Right pair: 48 mm apart, limit 47 mm")
    and tab.is_visible("1 mismatched pair")
}

test "a site may allow repaired tires on the front" {
  tab = open_tab("/")
  tab.click("Site rules")
  tab.click("Keep repaired tires off the front")
  tab.click("Save")
  move(tab, "K7C2290", 1, 1)
  expect serial_on(tab, 1, 1) == "K7C2290" and tab.is_visible("1 wheel fault")
}

test "each limit and rate reaches the projection" {
  tab = open_tab("/")
  tab.click("Site rules")
  tab.type(field("front_limit"), "56")
  tab.type(field("scrap_limit"), "14")
  tab.type("Front wear (mm/1,000 h)", "25")
  tab.type("Rear wear (mm/1,000 h)", "10")
  tab.type(field("notice_days"), "25")
  tab.click("Save")
  expect tab.texts(css("#truck-4 .findings li"))
    == ["Position 1: due off in 20 days", "Position 5: due off in 25 days"]
}

test "limits that cross, or a blank one, aren't saved" {
  tab = open_tab("/")
  tab.click("Site rules")
  tab.type(field("front_limit"), each("14", ""))
  tab.click("Save")
  tab.click("Cancel")
  expect tab.is_disabled("Undo")
}

test "an open form takes up another tab's rules" {
  (first, second) = (open_tab("/"), open_tab("/"))
  for tab in [first, second] { tab.click("Site rules") }
  second.type(field("tolerance"), "12")
  second.click("Save")
  expect first.value(field("tolerance")) == "12"
}
