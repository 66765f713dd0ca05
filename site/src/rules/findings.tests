import ./drawn { Dice }
import ./samples { a_tire, a_workshop, on, wheel }

test "each kind of trouble is found and counted" {
  shop = a_workshop([
    ("A", on(1, 1), a_tire(tread: 60)),
    ("B", on(1, 2), a_tire(repairs: [:bead])),
    ("C", on(1, 3), a_tire(diameter: 3521)),
    ("D", on(1, 4), a_tire()),
    ("E", on(1, 5), a_tire(tread: 15)),
    ("F", on(1, 6), a_tire(tread: 16)),
  ])
  expect findings_for(shop, 1) == [
    :mismatch(:left, Pairing { gap: 21, is_over_tolerance: true, has_mixed_types: false }),
    :wheel(:left_front, :past_front_limit),
    :wheel(:right_front, :banned(:repaired_on_front)),
    :wheel(:right_inner, :worn_out),
    :wheel(:right_outer, :due(4)),
  ]

  // The second truck has six bare wheels.
  expect tally(shop) == Tally { mismatches: 1, faults: 9, due: 1 }
}

test "it's the plan that is judged" {
  var shop = a_workshop([("OLD", on(1, 1), a_tire(tread: 40)), ("NEW", :rack, a_tire())])
  shop.plan_move("NEW", on(1, 1))
  expect condition_of(shop, wheel(1, 1)) == :sound
}

test "the hint under a tire is what the truck shows once it's dropped there" (seed: u32) {
  var dice = Dice(seed)
  shop = dice.busy_workshop()
  for serial, _ in shop.tires {
    for spot in shop.wheels() {
      if shop.refusal(serial, :wheel(spot)) is some(:banned(ban)) {
        expect prospect(shop, serial, spot) == :alone(:banned(ban))
        continue
      }

      var after = copy shop
      after.plan_move(serial, :wheel(spot))
      expect prospect(shop, serial, spot) == shown_on(after, spot)
    }
  }
}

fn shown_on(shop: Workshop, spot: Wheel) -> Prospect {
  condition = condition_of(shop, spot)
  if condition.is_fault() or spot.position.number <= 2 { return :alone(condition) }
  side: Side = if spot.position.number <= 4 { :left } else { :right }
  :paired(pairing(shop, spot.truck, side) else return :alone(condition))
}
