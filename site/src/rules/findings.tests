import ./samples { a_tire, a_workshop, on, wheel }

test "each kind of trouble is found and counted" {
  shop = a_workshop([
    ("A", on(1, 1), a_tire(tread: 60)),
    ("B", on(1, 2), a_tire(repairs: [:bead])),
    ("C", on(1, 3), a_tire(diameter: 3521)),
    ("D", on(1, 4), a_tire()),
    ("E", on(1, 5), a_tire(tread: 15)),
    ("F", on(1, 6), a_tire(tread: 16)),
  ])
  expect findings_for(shop, 1) == [
    :mismatch(:left, Pairing { gap: 21, is_over_tolerance: true, has_mixed_types: false }),
    :wheel(:left_front, :past_front_limit),
    :wheel(:right_front, :banned(:repaired_on_front)),
    :wheel(:right_inner, :worn_out),
    :wheel(:right_outer, :due(4)),
  ]

  // The second truck has six bare wheels.
  expect tally(shop) == Tally { mismatches: 1, faults: 9, due: 1 }
}

test "it's the plan that is judged" {
  var shop = a_workshop([("OLD", on(1, 1), a_tire(tread: 40)), ("NEW", :rack, a_tire())])
  shop.plan_move("NEW", on(1, 1))
  expect condition_of(shop, wheel(1, 1)) == :sound
}
