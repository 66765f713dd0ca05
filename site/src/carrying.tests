import test_tabs { BrowserTab, css, open_tab, wait }
import ./page_tests/driving { go_to, move, moving_serials, serial_on, sign_off_all, tire, wheel }

with test_tabs

fn hold_over(tab: BrowserTab, serial: Str, place: Str) {
  tab.hover(tire(serial))
  tab.pointer_down()
  tab.point_at(place, 30.0, 40.0)
}

test "one swap between two trucks mends both their pairs" {
  tab = open_tab("/")
  tab.drag(tire("M6E2890"), wheel(2, 4))
  expect serial_on(tab, 2, 4) == "M6E2890" and serial_on(tab, 3, 3) == "M6A2402"
  expect tab.texts(css(":is(#truck-2, #truck-3) .gauge-left")) == ["2 mm apart", "3 mm apart"]
  expect tab.is_visible("M6A2402 makes way, and goes to HT-103 position 3.")
  expect tab.is_visible("2 mismatched pairs")

  tab.drag(tire("M6E2890"), wheel(3, 3))
  expect moving_serials(tab).is_empty()
}

test "a tire that's dragged to the scrap bay leaves a bare wheel" {
  tab = open_tab("/")
  tab.drag(tire("K6B1517"), css("#scrap"))
  expect tab.texts(css("#scrap .serial")) == ["K6B1517"] and tab.count(tire("K6B1517")) == 1
  expect tab.is_visible("Position 6: no tire")
}

test "a scrapped tire that's planned for a wheel goes to the rack when it makes way" {
  set_time_limit(120s)
  tab = open_tab("/")
  for target in [tire("K7G2603"), "Scrap"] { tab.click(target) }
  sign_off_all(tab)
  move(tab, "K7G2603", 1, 6)
  go_to(tab, "Job card")
  expect tab.texts(css(".line", showing: "Fit"))[0].contains("Fetch it from the scrap bay.")

  go_to(tab, "Board")
  move(tab, "K6B1517", 1, 6)
  expect tab.is_visible("K7G2603 makes way, and goes to the spare rack.")
  go_to(tab, "Job card")
  expect tab.texts(css(".order")) == ["Carry K7G2603 to the spare rack"]
}

test "a drop that the rules forbid is refused, with the reason" {
  tab = open_tab("/")
  tab.drag(tire("K7C2290"), wheel(1, 1))
  expect tab.is_visible("Site rules keep repaired tires off the front.")
  tab.drag(tire("R7F5701"), wheel(1, 1))
  expect tab.is_visible("That tire is the wrong size for this truck.")
  expect moving_serials(tab).is_empty()
}

test "each wheel says how the tire in hand would do there" {
  tab = open_tab("/")
  hold_over(tab, "K7A2041", wheel(1, 6))
  expect tab.texts(css("#truck-1 .hint"))
    == ["Too worn", "Too worn", "✕ 34 mm", "✕ 30 mm", "✕ 50 mm", "✓ 2 mm"]
  expect tab.texts(css("#wheel-2-4 .hint, #wheel-5-4 .hint")) == ["✕ Type", "Wrong size"]
}

test "Escape, or a drop on nothing, leaves the plan alone" {
  tab = open_tab("/")
  hold_over(tab, "K7A2041", wheel(1, 6))
  if each(true, false) { tab.press("escape") } else { tab.point_at(css(".summary"), 5.0, 5.0) }
  tab.pointer_up()
  expect moving_serials(tab).is_empty() and tab.count(css(".hint, .dragged, dialog")) == 0
}

test "a press that doesn't move is a click, and the end of a drag isn't" {
  tab = open_tab("/")
  hold_over(tab, "K7A2041", wheel(1, 6))
  tab.point_at(wheel(1, 1), 30.0, 40.0)
  tab.pointer_up()
  expect tab.count(css("dialog")) == 0 and tab.is_disabled("Undo")
  tab.click(tire("K7A2041"))
  expect tab.is_visible("Move…")
}

test "a finger rests on a tire to lift it, and an interrupted touch moves nothing" {
  tab = open_tab("/")
  is_interrupted = each(true, false)
  tab.finger_down(tire("K7G2603"), 30.0, 40.0)
  wait(1s)
  tab.finger_move(wheel(1, 1), 30.0, 40.0)
  if is_interrupted { tab.cancel_touch() } else { tab.finger_up() }
  expect serial_on(tab, 1, 1) == if is_interrupted { "K7A2041" } else { "K7G2603" }
  expect tab.count(css(".hint")) == 0
}

test "the page scrolls when a tire is held at its edge" {
  tab = open_tab("/")
  tab.resize(1280, 500)
  hold_over(tab, "K7A2041", wheel(1, 6))
  tab.point_at(css("#truck-1"), 100.0, 495.0 - tab.bounding_box(css("#truck-1")).y)
  wait(1s)
  expect tab.bounding_box(css("#truck-1")).y < 0.0
}
