// What becomes of a plan when some of its moves are forbidden. What the page shows of that is
// tested in page_tests/calling_off.tests.
import ../drawn { Dice, make_change }
import ../sample_sheets { csv_text, exported_rows }
import ../samples { on }
import ../sheets/tire_import { import_tires }

test "a new repair calls off a move to the front" {
  var shop = a_small_fleet()
  shop.plan_move("REAR", on(1, 2))
  shop.update_tire("REAR", :r57_40, :standard, [:tread])
  expect shop.planned_place("REAR") == on(1, 3)
  expect shop.plan_move("REAR", on(1, 2)) fails :banned(:repaired_on_front)
}

test "a stricter rule calls off a move to the front, even if the old wheel is taken" {
  var shop = a_small_fleet()
  shop.set_rules(SiteRules { bans_repaired_fronts: false })
  shop.plan_move("PATCHED", on(1, 1))
  shop.set_rules(SiteRules {})
  expect shop.planned_place("PATCHED") == :rack and shop.planned_place("FRONT") == on(2, 3)
}

// An edit that isn't a move, but may forbid some.
fn change_what_is_allowed(edit dice: Dice, edit shop: Workshop) {
  if dice.one_in(3) {
    var rows = exported_rows(shop)
    for edit row in rows[1..] {
      if dice.one_in(2) { row[5] = "bead" }
    }

    shop = import_tires(shop, csv_text(rows)).shop
    return
  }

  loop {
    change = dice.change(shop)
    if change is :update_tire(_, _) | :update_truck(_, _) | :set_rules(_) {
      expect make_change(edit shop, change)
      return
    }
  }
}

test "a called-off tire leaves only for an allowed move, and those all stay" (seed: u32) {
  var dice = Dice(seed)
  var shop = dice.workshop()
  if shop.tires.is_empty() { return }
  for _ in 0..dice.below(20) {
    _ = make_change(edit shop, :move(dice.pick(shop.tires.keys()), dice.pick(shop.all_places())))
  }

  // The moves that have never been forbidden.
  var allowed: Map<Serial, Place> =
    shop.rotation.planned.places.filter((serial, _) => shop.is_moving(serial))
  for _ in 0..8 {
    for step in shop.rotation.card() {
      if dice.one_in(12) { _ = shop.sign_off(step) }
    }

    change_what_is_allowed(edit dice, edit shop)
    allowed.retain((serial, to) => shop.current_place(serial) == to or shop.ban(serial, to) is none)
    for serial, now in shop.rotation.current.places {
      is_taken = now is :wheel(_) and allowed.values().has(now)
      expect shop.planned_place(serial)
        == (allowed.get(serial) else if is_taken { :rack } else { now })
    }
  }
}

test "a tire that's making way is still known to be after a correction" {
  var shop = half_a_swap()
  shop.correct_serial("A", "A2")
  shop.update_tire("B", :r57_40, :standard, [:tread])
  expect shop.rotation.card().is_empty()
}

test "a called-off tire that the planner has since moved, or the fitters removed, isn't put back" {
  var shop = half_a_swap()
  if each(true, false) {
    for place in [Place.scrap, Place.rack] { shop.plan_move("A", place) }
  } else {
    expect shop.sign_off(Step { serial: "A", from: on(1, 1), to: :rack })
  }

  shop.update_tire("B", :r57_40, :standard, [:tread])
  expect shop.planned_place("A") == :rack and shop.planned_place("B") == on(2, 1)
}

test "a removal stays planned if the planner moves or deletes the tire's replacement" {
  var shop = half_a_swap()
  if each(true, false) { shop.plan_move("B", on(2, 1)) } else { shop.delete_tire("B") }
  expect shop.rotation.card() == [Step { serial: "A", from: on(1, 1), to: :rack }]
}
