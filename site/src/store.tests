import json
import test_tabs { css, open_tab, role, wait }
import ./page_tests/driving {
  move, moving_serials, open_just_before_midnight, saved_board, serial_on, tire, wheel,
}
import ./page_tests/edits { Edit, begin, finish }
import ./rules/samples { march, on }

with test_tabs

test "a plan outlasts a reload" {
  tab = open_tab("/")
  tab.drag(tire("K7G2603"), wheel(1, 1))
  tab.reload()
  expect moving_serials(tab) == ["K7G2603", "K7A2041"]
}

test "a move is one step for Undo, and a refused one is no step" {
  tab = open_tab("/")
  tab.drag(tire("K7C2290"), wheel(1, 1))
  expect tab.is_disabled("Undo")
  tab.drag(tire("K7G2603"), wheel(1, 1))
  tab.press("ctrl+z")
  expect serial_on(tab, 1, 1) == "K7A2041" and tab.is_disabled("Undo")
  tab.click("Redo")
  expect serial_on(tab, 1, 1) == "K7G2603"
}

test "two tabs that reach for one spare leave it in one place" {
  (first, second) = (open_tab("/"), open_tab("/"))
  first.hover(tire("K7G2603"))
  first.pointer_down()
  first.point_at(wheel(1, 1), 30.0, 40.0)
  second.drag(tire("K7G2603"), wheel(2, 1))
  first.pointer_up()
  for tab in [first, second] {
    expect serial_on(tab, 1, 1) == "K7G2603" and serial_on(tab, 2, 1) == ""
  }

  expect second.is_disabled("Undo")
}

test "a page that's left open counts the days down" {
  tab = open_tab("/")
  two_days_ago = Workshop(march(1)).date_in(-2)
  tab.store(:unsent, "workshop", json.encode(example_workshop(two_days_ago)))
  expect tab.is_visible("Position 1: due off in 15 days")
  wait(16h)
  expect tab.is_visible("Position 1: due off in 14 days")
  expect tab.texts(tire("K7A2096")) == ["K7A2096 Ø3966 65 mm STD"]
}

test "a saved board with two tires on one wheel isn't loaded" {
  tab = open_tab("/")
  text = json.encode(example_workshop(march(1)))
  tab.store(:unsent, "workshop", text.replace("right_front", "left_front"))
  expect tab.has_text(role(:alert), "couldn't be read")
}

test "a tab that missed another's save doesn't erase the repair that it recorded" {
  tab = open_tab("/")
  var theirs = example_workshop(march(1))
  theirs.update_tire("K7G2603", :r63_59, :standard, [:sidewall])
  tab.store(:unsent, "workshop", json.encode(theirs), is_heard: false)
  tab.click("Suggest swaps")
  tab.reload()
  expect serial_on(tab, 1, 1) != "K7G2603"
  expect tab.count(css("[aria-label^=K7G2603] .patch")) == 1
}

// To merge the two would be wrong too, as when Sign off all took in steps that nobody had seen.
test "no edit is made to a board that the tab hasn't shown, and the tab then catches up" {
  set_time_limit(5m)
  kind = Edit.all[each(0..Edit.all.size)]
  tab = open_tab("/")
  begin(tab, kind)
  var theirs = saved_board(tab)
  theirs.plan_move("R7F5701", on(5, 1))
  tab.store(:unsent, "workshop", json.encode(theirs), is_heard: false)
  finish(tab, kind)

  expect saved_board(tab) == theirs
  expect tab.texts(css(".steps-left")) == ["{theirs.rotation.card().size}"]
  expect tab.is_disabled("Undo") and tab.is_disabled("Redo")
  expect tab.is_visible("Another tab has changed the board. Check it, and try again.")
}

test "a form that's refused for a missed save keeps what was typed, and saves the second time" {
  tab = open_tab("/")
  begin(tab, :add_tire)
  var theirs = saved_board(tab)
  theirs.delete_tire("K7A2041")
  tab.store(:unsent, "workshop", json.encode(theirs), is_heard: false)
  for _ in 0..2 { finish(tab, :add_tire) }
  expect saved_board(tab).tires.has("N1") and not saved_board(tab).tires.has("K7A2041")
}

test "changes that a full browser couldn't save are kept, and saved with the next" {
  tab = open_tab("/")
  move(tab, "K7G2603", 1, 1)
  tab.set_storage_full(true)
  move(tab, "R7F5701", 5, 1)
  move(tab, "M7G3580", 2, 1)
  expect tab.has_text(css("body"), "couldn't be saved")
  tab.set_storage_full(false)
  move(tab, "R5M4590", 6, 3)
  tab.reload()
  expect tab.texts(css(".summary b"))[3] == "8"
}

test "a board that has never been saved, or can't be read, takes an edit on a later day" {
  tab = open_just_before_midnight()
  if each(true, false) { tab.store(:unsent, "workshop", "damaged") }
  wait(2m)
  move(tab, "K7G2603", 1, 1)
  expect saved_board(tab).planned_place("K7G2603") == on(1, 1)
}

test "a tire that's edited before the page has seen the date change keeps the day's wear" {
  tab = open_just_before_midnight()
  begin(tab, :edit_tire)
  wait(40s)
  finish(tab, :edit_tire)
  expect saved_board(tab).as_of(march(2)).tires["K6C1730"].tread == 44_000 - 14 * 20
}

test "every edit is made on the day that it's saved, even if the page hasn't seen that day yet" {
  set_time_limit(5m)
  kind = Edit.all[each(0..Edit.all.size)]
  tab = open_just_before_midnight()
  begin(tab, kind)
  before = saved_board(tab).as_of(march(2))
  wait(40s)
  finish(tab, kind)

  edited = saved_board(tab).as_of(march(2))
  for serial, after in edited.tires {
    taped = edited.histories[serial].last(:diameter)
    was: Text = if serial == "K6C1780" { "K6C1730" } else { serial }
    is_known = before.histories.get(was)?.last(:diameter).microns == taped.microns
    expect taped.date == march(if is_known { 1 } else { 2 })
    expect after.tread == match (kind, serial[..]) {
      (:add_tire, "N1") => 70_000
      (:import_sheet, "K6C1730") => 38_000
      (:inspect, "K6C1730") => 40_000
      (:add_reading, "K6C1730") => 45_000
      // Its sheet is dated March 1.
      (:import_readings, "K6C1730") => 40_000 - 14 * 20
      else => before.tires[was].tread
    }

    // Only an edit in which an earlier date was named may touch an earlier day's reading.
    if kind is not :import_readings | :delete_reading {
      earlier = edited.histories[serial].readings.filter((date, _) => date != march(2))
      expect earlier == (before.histories.get(was)?.readings else Map())
    }
  }
}

test "a board that was saved while the clock said 2037 can be brought back to today" {
  tab = open_tab("/")
  later = march(1).plus_months(120) else panic("2037 is on the calendar")
  tab.store(:unsent, "workshop", json.encode(example_workshop(later)))
  expect tab.has_text(role(:alert), "This board is dated Mar 1, 2037")
  tab.click("Use today's date")
  tab.click(tire("K5M1260"))
  expect tab.is_visible(css("dd", text: "Mar 16, 2027")) and tab.count(role(:alert)) == 0
}

test "whatever day a board was saved on, it counts from today or says that it doesn't" {
  set_time_limit(5m)
  days_ahead = each(-400, -1, 0, 1, 400, 2_900_000)
  found = example_workshop(Workshop(march(1)).date_in(days_ahead))
  tab = open_tab("/")
  tab.store(:unsent, "workshop", json.encode(found))
  expect tab.is_visible("Use today's date") == (days_ahead > 0)
  if days_ahead > 0 { tab.click("Use today's date") }
  move(tab, "K7G2603", 1, 1)
  expect saved_board(tab).day == march(1) and saved_board(tab).tires == found.as_of(march(1)).tires
}

test "a save from a tab that has passed midnight first isn't taken for a wrong date" {
  tab = open_just_before_midnight()
  wait(40s)
  tab.store(:unsent, "workshop", json.encode(example_workshop(march(2))))
  expect not tab.has_text(css(".how-to"), "example") and tab.count(role(:alert)) == 0
}

test "the wear that a wrong clock added is given back, and what was measured then is dated today" {
  var ahead = example_workshop(march(1)).as_of(Workshop(march(1)).date_in(3650))
  ahead.measure_today("K6F1893", 50, none)
  tab = open_tab("/")
  tab.store(:unsent, "workshop", json.encode(ahead))
  tab.click("Use today's date")

  var wanted = example_workshop(march(1))
  wanted.measure_today("K6F1893", 50, none)
  expect saved_board(tab) == wanted
  tab.click("Undo")
  expect saved_board(tab) == ahead
}
