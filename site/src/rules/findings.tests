import ./drawn { Dice }
import ./samples { a_reading, a_tire, a_workshop, on, wheel }
import ./site_rules { SiteRules }
import ./suggest { suggest }

test "each kind of trouble is found and counted" {
  shop = a_workshop([
    ("A", on(1, 1), a_tire(tread: 60)),
    ("B", on(1, 2), a_tire(repairs: [:bead])),
    ("C", on(1, 3), a_tire(diameter: 3521)),
    ("D", on(1, 4), a_tire()),
    ("E", on(1, 5), a_tire(tread: 15)),
    ("F", on(1, 6), a_tire(tread: 16)),
  ])
  expect findings_for(shop, 1) == [
    :mismatch(:left, Pairing { gap: 21, is_over_tolerance: true, has_mixed_types: false }),
    :wheel(:left_front, :past_front_limit),
    :wheel(:right_front, :banned(:repaired_on_front)),
    :wheel(:right_inner, :worn_out),
    :wheel(:right_outer, :due(4)),
  ]

  // The second truck has six bare wheels.
  expect tally(shop) == Tally { mismatches: 1, faults: 9, due: 1 }
}

test "it's the plan that is judged" {
  var shop = a_workshop([("OLD", on(1, 1), a_tire(tread: 40)), ("NEW", :rack, a_tire())])
  shop.plan_move("NEW", on(1, 1))
  expect condition_of(shop, wheel(1, 1)) == :sound
}

test "the hint under a tire is what the truck shows once it's dropped there" (seed: u32) {
  var dice = Dice(seed)
  shop = dice.busy_workshop()
  for serial, _ in shop.tires {
    for spot in shop.wheels() {
      if shop.refusal(serial, :wheel(spot)) is some(:banned(ban)) {
        expect prospect(shop, serial, spot) == :alone(:banned(ban))
        continue
      }

      var after = copy shop
      after.plan_move(serial, :wheel(spot))
      expect prospect(shop, serial, spot) == shown_on(after, spot)
    }
  }
}

fn shown_on(shop: Workshop, spot: Wheel) -> Prospect {
  condition = condition_of(shop, spot)
  if condition.is_fault() or spot.position.number <= 2 { return :alone(condition) }
  side: Side = if spot.position.number <= 4 { :left } else { :right }
  :paired(pairing(shop, spot.truck, side) else return :alone(condition))
}

// FAST has a measured rate of 39, so it loses 1 mm of diameter a day more than SLOW.
fn a_drifting_pair(fast_diameter: Int, slow_tread: Int = 80) -> Workshop {
  var shop = a_workshop([
    ("SLOW", on(1, 3), a_tire(tread: slow_tread)),
    ("FAST", on(1, 4), a_tire(diameter: fast_diameter)),
    ("SPARE", :rack, a_tire(diameter: 3490, tread: 50)),
  ])
  shop.add_reading("FAST", shop.date_in(-50), a_reading(depth: 119))
  shop
}

fn drifts(shop: Workshop, truck: TruckId) -> List<Finding> {
  findings_for(shop, truck).filter(finding => finding is :drift(_, _))
}

test "a drift is warned of within the notice days, even if the gap closes first" {
  (diameter, notice_days, days) = each((3480, 21, 1), (3500, 21, 21), (3510, 31, 31))
  var shop = a_drifting_pair(diameter)
  shop.set_rules(SiteRules { notice_days })
  expect drifts(shop, 1) == [:drift(:left, days)]
  expect tally(shop) == Tally { faults: 10, due: 1 }
  shop.set_rules(SiteRules { notice_days: days - 1 })
  expect drifts(shop, 1).is_empty()
}

test "a pair isn't warned of if a tire wears out first, or on that day" {
  // SLOW's last millimeter takes 4 days.
  expect drifts(a_drifting_pair(3482, slow_tread: 16), 1) == [:drift(:left, 3)]
  expect drifts(a_drifting_pair(3483, slow_tread: 16), 1).is_empty()
}

test "a drift goes by the plan, and Suggest swaps leaves it alone" {
  var shop = a_drifting_pair(3485)
  suggest(edit shop)
  expect not shop.is_moving("SLOW") and not shop.is_moving("FAST")
  expect drifts(shop, 1) == [:drift(:left, 6)]

  // On the other wheel of its pair, FAST has the site's rate.
  shop.plan_move("FAST", on(1, 3))
  expect drifts(shop, 1).is_empty()
}

test "a warning names the day on which the pair is first flagged, and none is missed" (seed: u32) {
  var dice = Dice(seed)
  var shop = dice.workshop()
  dice.gauge(edit shop)
  days = List.filled_by(shop.rules.notice_days + 1, day => shop.as_of(shop.date_in(day)))
  for truck in shop.trucks.keys() {
    var wanted = List<Finding>()
    for side in Side.all {
      spots = [Wheel { truck, position: side.first }, Wheel { truck, position: side.second }]
      day = days.find_where(later => pairing(later, truck, side)?.is_matched() == false)
        else continue
      treads =
        spots.filter_map(spot => days[day].tires[try shop.rotation.planned.tire_on(spot)].tread)
      if day > 0 and treads.all(tread => tread > 1000 * shop.rules.scrap_limit) {
        wanted.push(:drift(side, day))
      }
    }

    expect drifts(shop, truck) == wanted
  }
}
