import ./drawn { Dice }
import ./findings { condition_of, condition_on, outlook_on }
import ./layout { Place }
import ./samples { a_tire, a_truck, a_workshop, march, on, wheel }

// At 20 hours a day, a front tire loses 0.36 mm a day, and a rear one 0.28 mm.

test "a rear tire runs until the scrap limit" {
  // 65 mm take 232.1 days.
  expect outlook(a_tire(tread: 80), SiteRules {}, a_truck(), :rear, 14)
    == Outlook { days_here: 233, days_left: 233 }
  expect hours_left(a_tire(tread: 85), SiteRules {}) == 5000
}

test "a front tire runs to the front limit, and then on at the rear" {
  // 18 mm take 50 days, and the last 45 mm take 160.7.
  expect outlook(a_tire(tread: 78), SiteRules {}, a_truck(), :front, 18)
    == Outlook { days_here: 50, days_left: 211 }
}

test "a tire that's past its limits has no days left" {
  expect outlook(
    a_tire(tread: each(0, 15)),
    SiteRules {},
    a_truck(),
    each(Axle.front, :rear),
    14,
  ).days_left == 0
}

test "days wear the tires that are really fitted, and a clock that's set back adds no tread" {
  var shop =
    a_workshop([("F", on(1, 1), a_tire()), ("R", on(1, 3), a_tire()), ("S", :rack, a_tire())])
  shop.plan_move("S", on(1, 3))
  for day in [11, 5, 11] { shop.catch_up(march(day)) }
  expect shop.tires.values().map(tire => Int(tire.tread)) == [76_400, 77_200, 80_000]
}

test "under any site's rules, projections agree with wearing a tire down day by day" (seed: u32) {
  var dice = Dice(seed)
  var shop = dice.workshop()
  dice.gauge(edit shop)
  rules = shop.rules
  for serial, tire in shop.tires {
    spot = shop.current_place(serial).as_wheel() else continue
    (is_front, hours) = (spot.position.number <= 2, shop.trucks[spot.truck].daily_hours)

    rate = shop.measured_rate(serial, spot)
      else if is_front { rules.front_wear } else { rules.rear_wear }

    var tread: Int = tire.tread, days = 0
    while tread > 1000 * if is_front { rules.front_limit } else { rules.scrap_limit } {
      tread -= hours * rate
      days += 1
    }

    days_here = days
    expect shop.as_of(shop.date_in(days_here)).tires[serial].tread == max(0, tread)
    if not condition_of(shop, spot).is_fault() {
      expect condition_of(shop, spot) == if days <= rules.notice_days { :due(days) } else { :sound }
    }

    while tread > 1000 * rules.scrap_limit {
      tread -= hours * rules.rear_wear
      days += 1
    }

    expect outlook_on(shop, serial, spot) == Outlook { days_here, days_left: days }
  }
}

test "a measured rate counts only on the wheel where the tire really is" {
  var shop = a_workshop([("A", on(1, 1), a_tire(tread: 90))]).as_of(march(26))
  shop.measure_today("A", 70, none)
  shop.plan_move("A", on(1, 2))

  // At its own 40, 10 mm take 12.5 days. The 44.6 mm that are left take 159.3 at the site's 14.
  expect outlook_on(shop, "A", wheel(1, 1)) == Outlook { days_here: 13, days_left: 173 }
  expect condition_on(shop, "A", wheel(1, 1)) == :due(13)
  expect outlook_on(shop, "A", each(wheel(1, 2), wheel(2, 1))).days_here == 28
}

test "a tire that's taken off and put back starts a new stay, at the site's rate" {
  var shop = a_workshop([("A", on(1, 3), a_tire())]).as_of(march(26))
  shop.measure_today("A", 70, none)
  for place in [Place.rack, on(1, 3)] {
    expect shop.histories["A"].stays.size == 1
    shop.plan_move("A", place)
    shop.sign_off_all()
  }

  expect shop.histories["A"].stays.size == 2 and shop.rate_on("A", wheel(1, 3)) == 14
}
