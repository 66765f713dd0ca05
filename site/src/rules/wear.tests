import ./drawn { Dice }
import ./findings { condition_of, outlook_on }
import ./samples { a_tire, a_truck, a_workshop, march, on }

// At 20 hours a day, a front tire loses 0.36 mm a day, and a rear one 0.28 mm.

test "a rear tire runs until the scrap limit" {
  // 65 mm take 232.1 days.
  expect outlook(a_tire(tread: 80), SiteRules {}, a_truck(), :rear)
    == Outlook { days_here: 233, days_left: 233 }
  expect hours_left(a_tire(tread: 85), SiteRules {}) == 5000
}

test "a front tire runs to the front limit, and then on at the rear" {
  // 18 mm take 50 days, and the last 45 mm take 160.7.
  expect outlook(a_tire(tread: 78), SiteRules {}, a_truck(), :front)
    == Outlook { days_here: 50, days_left: 211 }
}

test "a tire that's past its limits has no days left" {
  expect outlook(
    a_tire(tread: each(0, 15)),
    SiteRules {},
    a_truck(),
    each(Axle.front, :rear),
  ).days_left == 0
}

test "days wear the tires that are really fitted, and a clock that's set back adds no tread" {
  var shop =
    a_workshop([("F", on(1, 1), a_tire()), ("R", on(1, 3), a_tire()), ("S", :rack, a_tire())])
  shop.plan_move("S", on(1, 3))
  for day in [11, 5, 11] { shop.catch_up(march(day)) }
  expect shop.tires.values().map(tire => Int(tire.tread)) == [76_400, 77_200, 80_000]
}

test "under any site's rules, projections agree with wearing a tire down day by day" (seed: u32) {
  var dice = Dice(seed)
  shop = dice.workshop()
  rules = shop.rules
  for serial, tire in shop.tires {
    wheel = shop.current_place(serial).as_wheel() else continue
    (is_front, hours) = (wheel.position.number <= 2, shop.trucks[wheel.truck].daily_hours)

    var tread: Int = tire.tread, days = 0
    while tread > 1000 * if is_front { rules.front_limit } else { rules.scrap_limit } {
      tread -= hours * if is_front { rules.front_wear } else { rules.rear_wear }
      days += 1
    }

    days_here = days
    expect shop.as_of(shop.date_in(days_here)).tires[serial].tread == max(0, tread)
    if not condition_of(shop, wheel).is_fault() {
      expect condition_of(shop, wheel)
        == if days <= rules.notice_days { :due(days) } else { :sound }
    }

    while tread > 1000 * rules.scrap_limit {
      tread -= hours * rules.rear_wear
      days += 1
    }

    expect outlook_on(shop, serial, wheel) == Outlook { days_here, days_left: days }
  }
}
