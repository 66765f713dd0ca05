import ./reading { Reading }
import ./samples { a_reading, march, wheel }

const usual = Duty { daily_hours: 20, site_rate: 14 }

fn depths(found: [(Int, Int)]) -> Readings {
  Map.of(found, ((day, depth)) => (march(day), a_reading(depth: depth)))
}

fn a_stay(from: Int, until: Int) -> Stay {
  var stay = Stay(wheel(1, 3), usual, march(from), march(from))
  stay.run_until(march(until), usual)
  stay
}

test "a rate needs 500 hours and a loss, and is rounded, halves up, to within 1 to 200" {
  expect rate_between(10_000, 499) is none and rate_between(each(0, -1000), 500) is none
  (lost, hours, rate) = each(
    (10_000, 500, 20),
    (10_000, 800, 13),
    (10_000, 801, 12),
    (1000, 2001, 1),
    (101_000, 500, 200),
  )
  expect rate_between(lost, hours) == rate
}

test "a stay is measured from its earliest depth to its latest, and has both of its dates" {
  readings = depths([(28, 40), (2, 60), (1, 90), (27, 50), (10, 20)])
  expect a_stay(2, 27).measured_rate(readings) == 20
  expect a_stay(3, 27).measured_rate(readings) is none
  expect a_stay(2, 26).measured_rate(readings) is none
}

test "depths on either side of a stay don't measure it" {
  expect a_stay(2, 30).measured_rate(depths([(1, 60), (31, 40)])) is none
}

test "a new duty counts only for later nights" {
  var stay = a_stay(1, 11)
  stay.run_until(march(21), Duty { daily_hours: 10, site_rate: 30 })
  (from, until) = (march(6).day_number(), march(31).day_number())
  expect stay.wear(depths([]), from, until) == 5 * 20 * 14 + 10 * 10 * 30
}

test "nights of one duty are kept as one spell" {
  var stay = a_stay(1, 11)
  stay.run_until(march(21), usual)
  expect stay == a_stay(1, 21) and stay.spells.size == 1
}

test "a stay lists just the site's rates that it ran at, or is about to" {
  var stay = a_stay(1, 1)
  expect stay.site_rates(none) == [14] and stay.site_rates(30) == [30]
  for (day, daily_hours, site_rate) in [(2, 20, 30), (3, 10, 30), (4, 10, 14)] {
    stay.run_until(march(day), Duty { daily_hours, site_rate })
  }

  expect stay.site_rates(each(none, 14)) == [30, 14]
}
