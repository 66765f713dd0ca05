import ./samples { a_tire, a_truck, a_workshop, march, on }

// At 20 hours a day, a front tire loses 0.36 mm a day, and a rear one 0.28 mm.

test "a rear tire runs until the scrap limit" {
  // 65 mm take 232.1 days.
  expect outlook(a_tire(tread: 80), SiteRules {}, a_truck(), :rear)
    == Outlook { days_here: 233, days_left: 233 }
  expect hours_left(a_tire(tread: 85), SiteRules {}) == 5000
}

test "a front tire runs to the front limit, and then on at the rear" {
  // 18 mm take 50 days, and the last 45 mm take 160.7.
  expect outlook(a_tire(tread: 78), SiteRules {}, a_truck(), :front)
    == Outlook { days_here: 50, days_left: 211 }
}

test "a tire that's past its limits has no days left" {
  expect outlook(
    a_tire(tread: each(0, 15)),
    SiteRules {},
    a_truck(),
    each(Axle.front, :rear),
  ).days_left == 0
}

test "days wear the tires that are really fitted, and a clock that's set back adds no tread" {
  var shop =
    a_workshop([("F", on(1, 1), a_tire()), ("R", on(1, 3), a_tire()), ("S", :rack, a_tire())])
  shop.plan_move("S", on(1, 3))
  for day in [11, 5, 11] { shop.catch_up(march(day)) }
  expect shop.tires.values().map(tire => Int(tire.tread)) == [76_400, 77_200, 80_000]
}
