import ./samples { a_reading, march, wheel }

// This takes 0.28 mm a night.
const usual = Duty { daily_hours: 20, site_rate: 14 }

// 3,500 / 80 on March 1, and on one wheel until this day.
fn fitted_until(day: Int) -> History {
  var history = History(march(1), a_reading(depth: 80, diameter: 3500))
  history.start_stay(wheel(1, 3), usual, none, march(1))
  history.run_until(march(day), usual)
  history
}

test "tread is the latest depth up to a day, less the wear since" {
  var history = fitted_until(21)
  history.add_reading(march(11), a_reading(depth: 70))
  expect history.figures_on(march(6)) == Figures { tread: 78_600, diameter: 3_497_200 }
  expect history.figures_on(march(16)) == Figures { tread: 68_600, diameter: 3_477_200 }
  expect history.figures_on(march(31)) == Figures { tread: 67_200, diameter: 3_474_400 }
}

test "a diameter that's taken alone shrinks from the tread that its day had" {
  var history = fitted_until(31)
  history.add_reading(march(11), a_reading(diameter: 3490))
  history.add_reading(march(26), a_reading(depth: 70))

  // At the measured 0.4 mm a night, it had 76 mm on March 11.
  expect history.figures_on(march(31)) == Figures { tread: 68_000, diameter: 3_474_000 }
}

test "each stay wears at its own rate" {
  var history = fitted_until(27)
  history.add_reading(march(26), a_reading(depth: 70))
  history.start_stay(wheel(2, 3), usual, march(29), march(29))
  history.run_until(march(31), usual)
  expect history.figures_on(march(31))?.tread == 70_000 - 400 - 2 * 280
}

test "a tire with no tread left stops shrinking" {
  var history = fitted_until(31)
  history.add_reading(march(2), a_reading(depth: 1))
  expect history.figures_on(march(31)) == Figures { tread: 0, diameter: 3_340_000 }
}

test "only the last reading with both figures can't be deleted" {
  var history = fitted_until(31)
  history.add_reading(march(9), a_reading(depth: 70))
  expect history.can_delete(march(9)) and not history.can_delete(march(1))
  history.add_reading(march(9), a_reading(diameter: 3480))
  history.delete_reading(march(1))
  expect history.readings.keys() == [march(9)] and not history.can_delete(march(9))
}

test "turning the date back keeps the latest of the later figures, and takes back the nights" {
  var history = fitted_until(31)
  history.add_reading(march(30), a_reading(depth: 60))
  history.add_reading(march(20), a_reading(depth: 70, diameter: 3470))
  history.turn_back_to(march(11))

  var wanted = fitted_until(11)
  wanted.add_reading(march(11), a_reading(depth: 60, diameter: 3470))
  expect history == wanted
}
