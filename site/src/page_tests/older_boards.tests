// Boards and backups that earlier releases saved, as the page opens them.
import test_tabs { css, open_tab, role }
import ../rules/example { example_workshop }
import ../rules/older_boards { older_text }
import ../rules/samples { march }
import ./diameters { expect_ninety_days_of_wear }
import ./driving {
  days_later, figures, go_to, inspect, listed, move, restore_backup, saved_board, take_backup,
}

with test_tabs

test "a board or a backup from before diameters shrank wears from its saved day" {
  set_time_limit(120s)
  saved_day = march(1).plus_days(-90) else panic("it's on the calendar")
  text = older_text(example_workshop(saved_day)).replace(`"tread_lost":0,`, "")
  expect text.contains(
    `"R6H5102":{"size":"r57_46","kind":"cut_resistant","diameter":3488,"measured_on":"2026-12-01","tread":56000,"repairs":[]}`
  )

  // Its figures are a reading on the saved day, however long ago the diameter was entered.
  entered_on = each("2026-12-01", "2026-06-01")
  older = text.replace(`"measured_on":"2026-12-01"`, "\"measured_on\":\"{entered_on}\"")
  tab = open_tab("/")
  if each(true, false) { tab.store(:unsent, "workshop", older) } else { restore_backup(tab, older) }

  expect_ninety_days_of_wear(tab, "Dec 1, 2026")
}

test "an older backup takes readings, which keep its card's number and go into a new backup" {
  set_time_limit(5m)
  tab = days_later(open_tab("/"), 25)
  restore_backup(tab, older_text(example_workshop(march(1))))
  expect figures(tab, "K6F1893") == "3921 / 47"
  expect listed(tab, "K6F1893", ".readings div") == ["Mar 1, 2027 Tread 54 mm, diameter 3,935 mm"]

  move(tab, "K7G2603", 1, 1)
  go_to(tab, "Job card")
  tab.click("Print")
  go_to(tab, "Board")
  inspect(tab, "HT-104", none, [("K6F1881", 48), ("K6F1893", 44)])
  expect figures(tab, "K6F1881") == "3932 / 48" and figures(tab, "K6F1893") == "3915 / 44"
  go_to(tab, "Job card")
  expect tab.texts(css(".job-card h2")) == ["Card 1"] and tab.count(role(:alert)) == 0

  backup = take_backup(tab)
  other = open_tab("/", browser: "office")
  restore_backup(other, backup)
  expect saved_board(other) == saved_board(tab)
  expect other.is_visible("Left pair: out of tolerance in 15 days")
  expect listed(other, "K6F1893", ".stays li, .readings div") == [
    "HT-104 position 4 From before the board knew it, until now Measured rate 20 mm/1,000 h",
    "Mar 26, 2027 Tread 44 mm",
    "Mar 1, 2027 Tread 54 mm, diameter 3,935 mm",
  ]
}
