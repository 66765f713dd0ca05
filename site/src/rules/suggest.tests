import random
import ./example { example_workshop }
import ./findings { Tally, findings_for, tally }
import ./samples { a_tire, a_workshop, march, on, wheel }
import ./site_rules { SiteRules }
import ./tire { Tire }

test "the example can be mended completely, and its old front tire goes to the rear" {
  var shop = example_workshop(march(1))
  suggest(edit shop)
  expect tally(shop) == Tally { due: 2 }
  expect shop.planned_place("K7A2041") == on(1, 6) and shop.planned_place("R5K4306") == :scrap
}

test "the front is offered the deepest tread, and a repaired tire only where the site allows it" {
  var shop = a_workshop([
    ("GOOD", :rack, a_tire(tread: 80)),
    ("PATCHED", :rack, a_tire(tread: 99, repairs: [:tread])),
    ("NEW", :rack, a_tire(tread: 95)),
    ("NEARLY-DUE", :rack, a_tire(tread: 62)),
  ])
  expect spares_for(shop, wheel(1, 1)) == ["NEW", "GOOD"]
  shop.set_rules(SiteRules { bans_repaired_fronts: false })
  expect spares_for(shop, wheel(1, 1)) == ["PATCHED", "NEW", "GOOD"]
}

test "the rear is offered close matches, and new tires last" {
  shop = a_workshop([
    ("MATE", on(1, 4), a_tire(diameter: 3500)),
    ("NEW", :rack, a_tire(diameter: 3500, tread: 95)),
    ("FAR", :rack, a_tire(diameter: 3521, tread: 50)),
    ("NEAR", :rack, a_tire(diameter: 3520, tread: 50)),
    ("NEAREST", :rack, a_tire(diameter: 3490, tread: 50)),
  ])
  expect spares_for(shop, wheel(1, 3)) == ["NEAREST", "NEAR", "NEW"]
}

test "a pair that no one spare can mend gets two" {
  var shop = a_workshop([
    ("A", on(1, 3), a_tire(diameter: 3400, tread: 10)),
    ("B", on(1, 4), a_tire(diameter: 3410, tread: 30)),
    ("C", :rack, a_tire(tread: 50)),
    ("ODD", :rack, a_tire(tread: 50, kind: :cut_resistant)),
    ("D", :rack, a_tire(tread: 50)),
  ])
  suggest(edit shop)
  expect ["A", "C", "D"].map(serial => shop.planned_place(serial)) == [:scrap, on(1, 3), on(1, 4)]
}

// Each row has a site's rules, a tire, and whether that site would run it beside a plain one. The
// default rules would say the opposite.
fn unusual_site() -> (SiteRules, Tire, Bool) {
  each(
    (SiteRules { tolerance: 5 }, a_tire(diameter: 3506), false),
    (SiteRules { tolerance: 30 }, a_tire(diameter: 3530), true),
    (SiteRules { pairs_share_type: false }, a_tire(kind: :cut_resistant), true),
  )
}

test "one spare or two are matched by the site's own rules" {
  (rules, tire, is_match) = unusual_site()
  var shop = a_workshop([("PLAIN", each(on(1, 3), :rack), a_tire()), ("ODD", :rack, tire)])

  // With this limit, neither can go to the front.
  shop.set_rules(SiteRules { ..rules, front_limit: 90 })
  suggest(edit shop)
  expect shop.planned_place("PLAIN") == on(1, 3)
  expect (shop.planned_place("ODD") == on(1, 4)) == is_match
}

test "a trade between two pairs is matched by the site's own rules" {
  (rules, tire, is_match) = unusual_site()
  var shop = a_workshop([
    ("SMALL1", on(1, 3), a_tire(diameter: 3300)),
    ("PLAIN", on(1, 4), a_tire()),
    ("ODD", on(2, 3), tire),
    ("SMALL2", on(2, 4), a_tire(diameter: 3300)),
  ])
  shop.set_rules(rules)
  suggest(edit shop)
  expect shop.planned_place("ODD") == if is_match { on(1, 3) } else { on(2, 3) }
}

test "a tire that the planner took off isn't put back" {
  var shop = example_workshop(march(1))
  shop.plan_move("R6D4847", :rack)
  suggest(edit shop)
  expect shop.planned_place("R6D4847") != shop.current_place("R6D4847")
}

fn a_random_workshop(seed: u32) -> Workshop {
  var dice = random.new(seed), shop = a_workshop([])
  for index in 0..12 + dice.below(8) {
    tire = a_tire(
      diameter: 3480 + dice.below(70),
      tread: dice.below(100),
      kind: if dice.below(6) == 0 { :cut_resistant } else { :standard },
      repairs: if dice.below(3) == 0 { [:tread] } else { [] },
    )
    place = if index < 12 and dice.below(8) > 0 { on(index / 6 + 1, index % 6 + 1) } else { :rack }
    shop.add_tire("S{index}", tire, place)
  }

  shop
}

test "a suggestion never bares a wheel, makes a truck worse or touches a sound one" (seed: u32) {
  before = a_random_workshop(seed)
  var after = copy before
  suggest(edit after)

  for spot in before.wheels() {
    (had, has) = (before.rotation.planned.tire_on(spot), after.rotation.planned.tire_on(spot))
    expect has == had
      or (has is not none and fault_count(after, spot.truck) < fault_count(before, spot.truck))
  }
}

fn fault_count(shop: Workshop, truck: TruckId) -> Int {
  findings_for(shop, truck).count(finding => finding.is_fault())
}
