import ../samples { on }

test "two tires swap wheels" {
  var shop = a_small_fleet()
  shop.plan_move("FRONT", on(1, 3))
  expect shop.planned_place("REAR") == on(1, 1)
}

test "a swap never pushes a repaired or worn tire to the front" {
  var shop = a_small_fleet()
  serial = each("PATCHED", "WORN")
  shop.plan_move("FRONT", shop.current_place(serial))
  expect shop.planned_place(serial) == :rack
}

test "a swap goes by the site's own front limit" {
  var shop = a_small_fleet()
  (front_limit, landing) = each((79, on(1, 1)), (80, Place.rack))
  shop.set_rules(SiteRules { front_limit })
  shop.plan_move("FRONT", on(1, 3))
  expect shop.planned_place("REAR") == landing
}
