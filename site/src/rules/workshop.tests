import ./samples { a_tire, a_truck, a_workshop, on }

// The tests of the workshop's parts use these two as well.

fn a_small_fleet() -> Workshop {
  a_workshop([
    ("FRONT", on(1, 1), a_tire()),
    ("REAR", on(1, 3), a_tire()),
    ("PATCHED", on(2, 3), a_tire(repairs: [:sidewall])),
    ("WORN", on(2, 4), a_tire(tread: 60)),
    ("SPARE", :rack, a_tire()),
  ])
}

// A and B were to trade fronts, but A's new repair has it making way for B.
fn half_a_swap() -> Workshop {
  var shop = a_workshop([("A", on(1, 1), a_tire()), ("B", on(2, 1), a_tire())])
  shop.plan_move("A", on(2, 1))
  shop.update_tire("A", :r57_40, :standard, [:tread])
  shop
}

test "a serial, a wheel and a truck's name can each be taken only once" {
  var shop = a_small_fleet()
  expect shop.add_tire("SPARE", a_tire(), on(2, 1)) fails :serial_taken
  expect shop.add_tire("NEW", a_tire(), on(1, 1)) fails :wheel_taken
  shop.plan_move("SPARE", on(2, 1))
  expect shop.add_tire("NEW", a_tire(), on(2, 1)) fails :wheel_taken
  expect shop.add_truck(a_truck(name: "t2")) fails :name_taken
  expect shop.update_truck(1, a_truck(name: "T2")) fails :name_taken
}

test "a deleted truck's tires go to the rack, and so do those planned for it" {
  var shop = a_small_fleet()
  shop.plan_move("WORN", on(1, 5))
  shop.delete_truck(1)
  expect shop.rotation.current.tires_at(:rack) == ["FRONT", "REAR", "SPARE"]
  expect shop.planned_place("WORN") == :rack
}

test "a deleted truck's id isn't given to another, since stays still name it" {
  var shop = a_small_fleet()
  shop.delete_truck(1)
  expect shop.add_truck(a_truck(name: "T3")) == 3
}
