import test_tabs { css, open_tab }
import ../page_tests/driving { go_to, move, moving_serials, serial_on, tire }

with test_tabs

test "a front tire's details have both of its dates" {
  tab = open_tab("/")
  tab.click(tire("K7A2096"))

  // 6 mm at 0.36 mm a day take 17 days, and the 44.88 mm that are left take 161 more at 0.28.
  expect tab.texts(css(".fact")) == [
    "Now at HT-104 position 1",
    "Diameter today 3,968 mm",
    "Last entered 3,968 mm on Mar 1, 2027",
    "Tread today 66 mm",
    "Repairs None",
    "Front limit Mar 18, 2027",
    "Wears out Aug 26, 2027",
    "Flag due off in 17 days",
  ]
}

test "a spare has hours left, and gets a date once it's planned for a truck" {
  tab = open_tab("/")
  tab.click(tire("R5M4590"))
  expect tab.is_visible("857 hours")
  tab.click("Close")
  move(tab, "R5M4590", 6, 3)
  tab.click(tire("R5M4590"))

  // 12 mm at 0.224 mm a day take 54 days.
  expect tab.texts(css("dd")) == [
    "the spare rack",
    "HT-202 position 3",
    "3,430 mm",
    "3,430 mm on Mar 1, 2027",
    "27 mm",
    "Tread",
    "Apr 24, 2027",
  ]
}

test "a tire can be moved by the keyboard alone, and keeps the focus" {
  tab = open_tab("/")
  tab.press_in(tire("K7G2603"), "enter")
  tab.press_in("Move…", "enter")
  expect tab.is_focused("Cancel")
  tab.press_in("Put on HT-101 position 1: ✓ Fits", "enter")
  expect serial_on(tab, 1, 1) == "K7G2603" and tab.is_focused(tire("K7G2603"))
}

test "a move that's abandoned changes nothing" {
  tab = open_tab("/")
  tab.click(tire("K7G2603"))
  tab.click("Move…")
  expect tab.count(css(".hint")) == 36
  if each(true, false) {
    tab.press("escape")
  } else {
    for screen in ["Job card", "Board"] { go_to(tab, screen) }
  }

  expect tab.count(css(".hint")) == 0 and moving_serials(tab).is_empty()
}

test "scrapping a spare is a step in the yard" {
  tab = open_tab("/")
  tab.click(tire("R5M4590"))
  tab.click("Scrap")
  go_to(tab, "Job card")
  expect tab.texts(css(".job-card :is(h3, .order)"))
    == ["In the yard", "Carry R5M4590 to the scrap bay"]
}

test "a front wheel isn't offered the repaired spare" {
  tab = open_tab("/")
  tab.click(tire("K7A2041"))
  expect tab.texts(css(".spares b")) == ["K7G2603", "M7G3580"]
  tab.click("Swap in K7G2603")
  tab.click(tire("K6B1517"))
  expect tab.texts(css(".spares div")) == ["K7A2041 Standard, 58 mm of tread, 2 mm from its mate"]
}

test "a tire goes to the rack by either of its buttons" {
  tab = open_tab("/")
  tab.click(tire("K7A2041"))
  if each(true, false) {
    tab.click("To rack")
  } else {
    for button in ["Move…", "Put here: Spare rack"] { tab.click(button) }
  }

  expect tab.texts(css("#rack .is-moving .serial")) == ["K7A2041"]
}
