import ./example { example_workshop }
import ./findings { pairing }
import ./samples { a_tire, a_workshop, march, on }
import ./site_rules { Pairing, SiteRules }

test "a diameter and a gap round halves up" {
  (tread_lost, diameter, gap) =
    each((249, 3500, 0), (250, 3500, 1), (251, 3499, 1), (-250, 3501, 1))
  tire = Tire { ..a_tire(), exact_diameter: 3_500_000 - 2 * tread_lost }
  expect tire.diameter() == diameter and tire.gap_to(a_tire()) == gap
}

test "a diameter stops at its limits, but the gap doesn't, so wear can't hide a mismatch" {
  shop =
    a_workshop([("A", on(1, 3), a_tire(diameter: 1000)), ("B", on(1, 4), a_tire(diameter: 1030))])
  later = shop.as_of(shop.date_in(90))
  expect later.tires.values().map(tire => Int(tire.diameter())) == [1000, 1000]
  expect later.tires["A"].gap_to(later.tires["B"]) == 30

  var spares = a_workshop([("TALL", :rack, a_tire(diameter: 4990))]).as_of(march(2))
  for (depth, diameter) in [(100, 5000), (80, 4990)] {
    spares.measure_today("TALL", depth, none)
    expect spares.tires["TALL"].diameter() == diameter
  }
}

test "a pair that wears together is flagged on every day or on none" {
  tolerance = each(6, 7)
  var shop = example_workshop(march(1)).as_of(march(2))
  shop.set_rules(SiteRules { tolerance })
  shop.plan_move("R6G5064", on(5, 4))
  shop.sign_off_all()

  var tile_gaps = Set<Int>()
  for days in 0..=30 {
    later = shop.as_of(shop.date_in(days))
    expect pairing(later, 5, :left)
      == Pairing { gap: 7, is_over_tolerance: tolerance == 6, has_mixed_types: false }
    tile_gaps.add(later.tires["R6H5102"].diameter() - later.tires["R6G5064"].diameter())
  }

  expect tile_gaps == Set.of([6, 7])
}
