import ./drawn { Dice }
import ./example { example_workshop }
import ./findings { Tally, findings_for, tally }
import ./samples { a_tire, a_workshop, march, on, wheel }
import ./site_rules { SiteRules }
import ./tire { Tire }
import ./truck { mate }

test "the example can be mended completely, and its old front tire goes to the rear" {
  var shop = example_workshop(march(1))
  suggest(edit shop)
  expect tally(shop) == Tally { due: 2 }
  expect shop.planned_place("K7A2041") == on(1, 6) and shop.planned_place("R5K4306") == :scrap
}

test "the front is offered the deepest tread, and a repaired tire only where the site allows it" {
  var shop = a_workshop([
    ("GOOD", :rack, a_tire(tread: 80)),
    ("PATCHED", :rack, a_tire(tread: 99, repairs: [:tread])),
    ("NEW", :rack, a_tire(tread: 95)),
    ("NEARLY-DUE", :rack, a_tire(tread: 62)),
  ])
  expect spares_for(shop, wheel(1, 1)) == ["NEW", "GOOD"]
  shop.set_rules(SiteRules { bans_repaired_fronts: false })
  expect spares_for(shop, wheel(1, 1)) == ["PATCHED", "NEW", "GOOD"]
}

test "the rear is offered close matches, and new tires last" {
  shop = a_workshop([
    ("MATE", on(1, 4), a_tire(diameter: 3500)),
    ("NEW", :rack, a_tire(diameter: 3500, tread: 95)),
    ("FAR", :rack, a_tire(diameter: 3521, tread: 50)),
    ("NEAR", :rack, a_tire(diameter: 3520, tread: 50)),
    ("NEAREST", :rack, a_tire(diameter: 3490, tread: 50)),
  ])
  expect spares_for(shop, wheel(1, 3)) == ["NEAREST", "NEAR", "NEW"]
}

test "a pair that one spare can mend keeps its good tire" {
  var shop = a_workshop([
    ("WORN", on(1, 3), a_tire(tread: 10)),
    ("GOOD", on(1, 4), a_tire(tread: 50)),
    ("C", :rack, a_tire(tread: 50)),
    ("D", :rack, a_tire(tread: 50)),
  ])
  suggest(edit shop)
  expect shop.planned_place("C") == on(1, 3) and shop.planned_place("GOOD") == on(1, 4)
}

test "a pair that no one spare can mend gets two" {
  var shop = a_workshop([
    ("A", on(1, 3), a_tire(diameter: 3400, tread: 10)),
    ("B", on(1, 4), a_tire(diameter: 3410, tread: 30)),
    ("C", :rack, a_tire(tread: 50)),
    ("ODD", :rack, a_tire(tread: 50, kind: :cut_resistant)),
    ("D", :rack, a_tire(tread: 50)),
  ])
  suggest(edit shop)
  expect ["A", "C", "D"].map(serial => shop.planned_place(serial)) == [:scrap, on(1, 3), on(1, 4)]
}

// Each row has a site's rules, a tire, and whether that site would run it beside a plain one. The
// default rules would say the opposite.
fn unusual_site() -> (SiteRules, Tire, Bool) {
  each(
    (SiteRules { tolerance: 5 }, a_tire(diameter: 3506), false),
    (SiteRules { tolerance: 30 }, a_tire(diameter: 3530), true),
    (SiteRules { pairs_share_type: false }, a_tire(kind: :cut_resistant), true),
  )
}

test "one spare or two are matched by the site's own rules" {
  (rules, tire, is_match) = unusual_site()
  var shop = a_workshop([("PLAIN", each(on(1, 3), :rack), a_tire()), ("ODD", :rack, tire)])

  // With this limit, neither can go to the front.
  shop.set_rules(SiteRules { ..rules, front_limit: 90 })
  suggest(edit shop)
  expect shop.planned_place("PLAIN") == on(1, 3)
  expect (shop.planned_place("ODD") == on(1, 4)) == is_match
}

test "a trade between two pairs is matched by the site's own rules" {
  (rules, tire, is_match) = unusual_site()
  var shop = a_workshop([
    ("SMALL1", on(1, 3), a_tire(diameter: 3300)),
    ("PLAIN", on(1, 4), a_tire()),
    ("ODD", on(2, 3), tire),
    ("SMALL2", on(2, 4), a_tire(diameter: 3300)),
  ])
  shop.set_rules(rules)
  suggest(edit shop)
  expect shop.planned_place("ODD") == if is_match { on(1, 3) } else { on(2, 3) }
}

test "a tire that the planner took off isn't put back" {
  var shop = example_workshop(march(1))
  shop.plan_move("R6D4847", :rack)
  suggest(edit shop)
  expect shop.planned_place("R6D4847") != shop.current_place("R6D4847")
}

fn fault_count(shop: Workshop, truck: TruckId) -> Int {
  findings_for(shop, truck).count(finding => finding.is_fault())
}

// The rest is a plain model, which judges a plan without any of the code in findings.
type Plan = Map<Serial, Place>

fn planned_on(plan: Plan, spot: Wheel) -> Serial? {
  plan.keys().first_where(serial => plan[serial] == :wheel(spot))
}

// Whether the tire is allowed on this wheel, and would still be over its limit after so many days.
fn would_last(shop: Workshop, serial: Serial, spot: Wheel, days: Int) -> Bool {
  (tire, truck, rules) = (shop.tires[serial], shop.trucks[spot.truck], shop.rules)
  hours = days * truck.daily_hours
  measured = shop.measured_rate(serial, spot)
  if tire.size != truck.size { return false }
  if spot.position.number > 2 {
    return tire.tread - hours * (measured else rules.rear_wear) > rules.scrap_limit * 1000
  }

  if rules.bans_repaired_fronts and tire.repairs.size > 0 { return false }
  tire.tread - hours * (measured else rules.front_wear) > rules.front_limit * 1000
}

type Trouble = wheel(Wheel) | pair(Wheel, Wheel)

fn troubles(shop: Workshop, plan: Plan) -> List<Trouble> {
  var found = List<Trouble>()
  for spot in shop.wheels() {
    is_fit = planned_on(plan, spot) is some(serial) and would_last(shop, serial, spot, 0)
    if not is_fit { found.push(:wheel(spot)) }
  }

  for (left, right) in pairs(shop) {
    one = shop.tires[planned_on(plan, left) else continue]
    other = shop.tires[planned_on(plan, right) else continue]
    is_far = (one.exact_diameter - other.exact_diameter).abs() >= shop.rules.tolerance * 1000 + 500
    is_mixed = shop.rules.pairs_share_type and one.kind != other.kind
    if is_far or is_mixed { found.push(:pair(left, right)) }
  }

  found
}

fn pairs(shop: Workshop) -> List<(Wheel, Wheel)> {
  shop.trucks.keys().flat_map(id => [(wheel(id, 3), wheel(id, 4)), (wheel(id, 5), wheel(id, 6))])
}

// Whether the trouble is on this wheel or in its pair.
fn is_about(trouble: Trouble, spot: Wheel) -> Bool {
  match trouble {
    :wheel(faulty) =>
      faulty.truck == spot.truck and (faulty == spot or mate(faulty.position) == spot.position)
    :pair(left, right) => spot == left or spot == right
  }
}

test "under any rules and plan, a suggestion changes only what it mends" (seed: u32) {
  var dice = Dice(seed)
  var before = dice.busy_workshop()
  if each(true, false) { before.set_rules(SiteRules {}) }
  var after = copy before
  suggest(edit after)

  (old_plan, new_plan) = (before.rotation.planned.places, after.rotation.planned.places)
  (found, left) = (troubles(before, old_plan), troubles(before, new_plan))
  expect after.rotation.current == before.rotation.current
  expect left.all(trouble => found.has(trouble))
  expect tally(before).problems() == found.size and tally(after).problems() == left.size

  for spot in before.wheels() {
    if planned_on(new_plan, spot) == planned_on(old_plan, spot) { continue }
    expect not left.has(:wheel(spot))
    expect fault_count(after, spot.truck) < fault_count(before, spot.truck)
    expect found.any(trouble => is_about(trouble, spot) and not left.has(trouble))
  }

  // It scraps just the worn-out tires that it takes off, and takes none from the scrap bay.
  for serial, place in new_plan {
    if place == old_plan[serial] { continue }
    expect old_plan[serial] != :scrap
    expect (place == :scrap) == (before.tires[serial].tread <= before.rules.scrap_limit * 1000)
  }
}

// Whether these moves, each of which swaps two tires, would clear some trouble, and leave the
// wheels that they change fit and matched.
fn would_mend(shop: Workshop, moves: [(Serial, Wheel)]) -> Bool {
  var plan = copy shop.rotation.planned.places, changed = List<Place>()
  found = troubles(shop, plan)
  for (serial, spot) in moves {
    changed.extend([plan[serial], :wheel(spot)])
    if planned_on(plan, spot) is some(displaced) { plan[displaced] = plan[serial] }
    plan[serial] = :wheel(spot)
  }

  left = troubles(shop, plan)
  left.size < found.size and not left.any(trouble => match trouble {
    :wheel(spot) => changed.has(:wheel(spot))
    :pair(one, other) => changed.has(:wheel(one)) or changed.has(:wheel(other))
  })
}

// The tires on the rack that wouldn't soon be due off these wheels, and aren't coming off them.
fn usable_spares(shop: Workshop, spots: [Wheel]) -> List<Serial> {
  shop.tires.keys().filter(serial => {
    shop.planned_place(serial) == :rack and spots.all(spot => {
      shop.current_place(serial) != :wheel(spot)
        and would_last(shop, serial, spot, shop.rules.notice_days)
    })
  })
}

test "a suggestion leaves nothing that a spare, two spares or a trade would mend" (seed: u32) {
  var dice = Dice(seed)
  var shop = dice.busy_workshop()
  suggest(edit shop)
  plan = shop.rotation.planned.places
  found = troubles(shop, plan)

  for spot in shop.wheels() {
    // A good tire isn't replaced just to match a mate that has to come off.
    has_bad_tire = found.any(it => it is :wheel(_) and is_about(it, spot))
    if has_bad_tire and not found.has(:wheel(spot)) { continue }
    for spare in usable_spares(shop, [spot]) { expect not would_mend(shop, [(spare, spot)]) }
  }

  for (left, right) in pairs(shop) {
    spares = usable_spares(shop, [left, right])
    for index, one in spares {
      for other in spares[..index] { expect not would_mend(shop, [(one, left), (other, right)]) }
    }
  }

  // A trade is only tried between two mismatched pairs, one of which has no other trouble.
  mismatched =
    shop.wheels().filter(spot => found.any(it => it is :pair(_, _) and is_about(it, spot)))
  for ours in mismatched.filter(spot => found.count(it => is_about(it, spot)) == 1) {
    for serial in mismatched.filter_map(theirs => planned_on(plan, theirs)) {
      expect not would_mend(shop, [(serial, ours)])
    }
  }
}
