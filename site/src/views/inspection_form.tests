import test_tabs { BrowserTab, css, open_tab, role }
import ../page_tests/driving {
  days_later, fact, figures, inspect, move, open_editor, saved_board, tire,
}
import ../rules/samples { a_reading, march }

with test_tabs

const left_pair: List<(Str, Int)> = [("K6F1881", 48), ("K6F1893", 44)]

fn left_pair_findings(tab: BrowserTab) -> List<Text> {
  tab.texts(css("#truck-4 .findings li", showing: "Left pair"))
}

test "an inspection measures a pair's rates, and warns before they part it" {
  set_time_limit(120s)
  tab = days_later(open_tab("/"), 25)
  due_before = tab.texts(css(".summary b"))
  inspect(tab, "HT-104", none, left_pair)
  expect figures(tab, "K6F1881") == "3932 / 48"
    and fact(tab, "K6F1881", "Wears out") == "Jul 22, 2027"
  expect figures(tab, "K6F1893") == "3915 / 44"
    and fact(tab, "K6F1893", "Wears out") == "Jun 7, 2027"
  expect tab.texts(css("#truck-4 .gauge-left.is-good")) == ["17 mm apart"]
  expect tab.texts(css("#truck-4 .findings .is-due"))[0] == "Left pair: out of tolerance in 15 days"
  expect due_before == ["4", "6", "2", "0"] and tab.texts(css(".summary b")) == ["4", "6", "3", "0"]
  expect saved_board(tab).histories.filter((_, history) => history.readings.size > 1).keys()
    == ["K6F1881", "K6F1893"]

  tab.click("Undo")
  expect saved_board(tab).histories.all((_, history) => history.readings.size == 1)
  expect tab.is_disabled("Undo")
  tab.click("Redo")
  expect left_pair_findings(days_later(tab, 15)) == ["Left pair: 21 mm apart, limit 20 mm"]
}

test "an inspection gives the same figures if it's entered ten days late" {
  set_time_limit(120s)
  first = days_later(open_tab("/"), 25)
  is_late = each(true, false)
  if not is_late { inspect(first, "HT-104", none, left_pair) }
  tab = days_later(first, 10)
  if is_late { inspect(tab, "HT-104", "2027-03-26", left_pair) }
  expect figures(tab, "K6F1881") == "3926 / 46" and figures(tab, "K6F1893") == "3907 / 40"
  expect left_pair_findings(tab) == ["Left pair: out of tolerance in 5 days"]
}

test "an inspection that's dated tomorrow, or 1,001 days ago, is refused" {
  set_time_limit(120s)
  tab = days_later(open_tab("/"), 35)
  inspect(tab, "HT-104", each("2027-04-06", "2024-07-08"), left_pair)
  expect tab.is_visible("A reading's date must be today, or up to 1,000 days earlier.")
  expect tab.value("Tread of K6F1893") == "44" and tab.stored(:unsent, "workshop") is none
}

test "an inspection has blank fields for the tires that are really on the truck" {
  tab = open_tab("/")
  move(tab, "K7G2603", 4, 1)
  tab.click("Inspect HT-104")
  expect tab.texts(css("dialog b"))
    == ["K7A2096", "K7E2415", "K6F1881", "K6F1893", "K5M1260", "K5M1274"]
  expect tab.value("Date") == "2027-03-01"
  expect tab.value("Tread of K7A2096") == "" and tab.value("Diameter of K7A2096") == ""
}

test "a typed figure counts even if it equals the estimate" {
  set_time_limit(120s)
  tab = days_later(open_tab("/"), 25)
  expect figures(tab, "K6F1893") == "3921 / 47"
  tab.click("Inspect HT-104")
  tab.type("Diameter of K6F1881", "3932")
  tab.type("Tread of K6F1893", "47")
  tab.click("Save")
  histories = saved_board(tab).histories
  expect histories["K6F1881"].readings[march(26)] == a_reading(diameter: 3932)
  expect histories["K6F1893"].readings[march(26)] == a_reading(depth: 47)
}

test "an inspection with an impossible figure isn't saved" {
  tab = open_tab("/")
  inspect(tab, "HT-104", none, [("K6F1881", 48), ("K6F1893", 201)])
  expect tab.is_visible("Save") and tab.stored(:unsent, "workshop") is none
}

test "two tabs that inspect one truck at once keep each other's figures" {
  set_time_limit(120s)
  (first, second) = (open_tab("/"), open_tab("/"))
  for tab in [first, second] { tab.click("Inspect HT-104") }
  first.type("Tread of K6F1893", "50")
  second.type("Diameter of K6F1893", "3930")
  for tab in [first, second] { tab.click("Save") }
  expect figures(first, "K6F1893") == "3930 / 50"
}

test "an inspection is refused while it has a figure for a tire that another tab has deleted" {
  set_time_limit(120s)
  (tab, other) = (open_tab("/"), open_tab("/"))
  tab.click("Inspect HT-104")
  for (serial, depth) in left_pair { tab.type("Tread of {serial}", "{depth}") }
  open_editor(other, "K6F1893")
  for button in ["Delete tire", "Delete"] { other.click(button) }
  tab.click("Save")
  expect tab.texts(role(:alert)) == ["That tire or truck has been deleted."]
  expect figures(tab, "K6F1881") == "3946 / 55"

  tab.type("Tread of K6F1893", "")
  tab.click("Save")
  expect figures(tab, "K6F1881") == "3946 / 48"
}
