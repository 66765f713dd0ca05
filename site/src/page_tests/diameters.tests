// Diameters shrink with wear, wherever the page shows or judges them.
import test_tabs { BrowserTab, css, open_tab, wait }
import ./driving { days_later, go_to, move, open_editor, sign_off_all, tire }

with test_tabs

fn enter(tab: BrowserTab, serial: Str, field: Str, figure: Int) {
  open_editor(tab, serial)
  tab.type(field, "{figure}")
  tab.click("Save")
}

// The example was entered on `first_day`.
pub fn expect_ninety_days_of_wear(tab: BrowserTab, first_day: Str) {
  expect ["R6H5102", "R6H5119", "R7C5520", "R6G5064"].flat_map(serial => tab.texts(tire(serial)))
    == [
      "R6H5102 Ø3448 36 mm CUT",
      "R6H5119 Ø3442 33 mm CUT",
      "R7C5520 Ø3504 65 mm CUT",
      "R6G5064 Ø3481 52 mm CUT",
    ]
  tab.click(tire("R6H5102"))
  expect tab.texts(css(".fact"))[1..3]
    == ["Diameter today 3,448 mm", "Last entered 3,488 mm on {first_day}"]
}

test "a spare isn't offered as a match for a tire that has worn away from it" {
  set_time_limit(120s)
  tab = days_later(open_tab("/"), 90)
  tab.click(tire("R6H5119"))
  expect tab.texts(css(".spares div"))
    == ["R5M4590 Cut-resistant, 27 mm of tread, 18 mm from its mate, repaired"]
  for target in ["Close", tire("R6G5064"), "Move…"] { tab.click(target) }
  expect tab.texts(css("#wheel-5-4 .hint")) == ["✕ 33 mm"]
  tab.click(css("#wheel-5-4 .hint"))
  expect tab.is_visible("Left pair: 33 mm apart, limit 20 mm")
  expect tab.texts(css("#rack .diameter"))[3..] == ["Ø3570", "Ø3442", "Ø3430"]
}

test "tiles, details, the form and Tire life show today's diameter" {
  set_time_limit(120s)
  tab = days_later(open_tab("/"), 90)
  expect_ninety_days_of_wear(tab, "Mar 1, 2027")
  tab.click("Edit")
  expect tab.value("Diameter (mm)") == "3448"
  tab.click("Save")
  expect tab.is_disabled("Undo")
  go_to(tab, "Tire life")
  tab.type(css("input[type=search]"), "R6H5102")
  wait(1s)
  expect tab.texts(css("tbody tr"))
    == ["R6H5102 HT-201 3 46/90R57 Cut-resistant 3,448 mm 36 mm Mar 1, 2027 14 0 Sep 1, 2027"]
}

test "a pair is flagged by its gap, on a day when its tiles are closer" {
  set_time_limit(120s)
  first = days_later(open_tab("/"), 1)
  first.click("Site rules")
  first.type(css("[name=tolerance]"), "6")
  first.click("Save")
  move(first, "R6G5064", 5, 4)
  sign_off_all(first)

  tab = days_later(first, 1)
  expect tab.texts(css(":is(#wheel-5-3, #wheel-5-4) .diameter")) == ["Ø3487", "Ø3481"]
  expect tab.texts(css("#truck-5 .findings li"))[0] == "Left pair: 7 mm apart, limit 6 mm"
}

test "a new depth changes the diameter, unless that was entered on the same day" {
  set_time_limit(120s)
  tab = days_later(open_tab("/"), 1)
  for (field, figure, shown) in [
    ("Tread depth (mm)", 47, "Ø3471 47 mm"),
    ("Tread depth (mm)", 50, "Ø3477 50 mm"),
    ("Diameter (mm)", 3460, "Ø3460 50 mm"),
    ("Tread depth (mm)", 45, "Ø3460 45 mm"),
  ] {
    enter(tab, "R6G5064", field, figure)
    expect tab.texts(tire("R6G5064")) == ["R6G5064 {shown} CUT"]
  }

  next = days_later(tab, 1)
  enter(next, "R6G5064", "Tread depth (mm)", 44)
  expect next.texts(tire("R6G5064")) == ["R6G5064 Ø3458 44 mm CUT"]
}
