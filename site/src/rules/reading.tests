import ./samples { a_reading, march }

test "a reading has a depth, a diameter or both" {
  expect Reading.typed(none, none) is none
  expect Reading.typed(0, none) == Reading { depth: 0 }
  expect Reading.typed(44, 3925) == Reading { depth: 44_000, diameter: 3_925_000 }
  expect json.try_decode<Reading>(`{}`) is none
}

test "a date that's entered again keeps the figure that isn't given" {
  both = a_reading(depth: 50, diameter: 3500)
  expect a_reading(depth: 48).over(both) == a_reading(depth: 48, diameter: 3500)
  expect a_reading(diameter: 3490).over(both) == a_reading(depth: 50, diameter: 3490)
  expect a_reading(depth: 48).over(none) == a_reading(depth: 48)
}

test "a reading is dated today, or up to 1,000 days earlier" {
  (days, is_allowed) = each((1, false), (0, true), (-1000, true), (-1001, false))
  expect can_be_dated(march(1).plus_days(days) else panic("it's on the calendar"), march(1))
    == is_allowed
}
