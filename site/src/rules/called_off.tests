// What becomes of a plan when some of its moves are forbidden.
import csv
import ./drawn { Dice, make_change }
import ./layout { Place }
import ./spreadsheet { export_tires, with_imported }
import ./tire { Serial }
import ./workshop { Workshop }

// An edit that isn't a move, but may forbid some.
fn change_what_is_allowed(edit dice: Dice, edit shop: Workshop) {
  if dice.one_in(3) {
    var rows = csv.rows(export_tires(shop), ',')
    for edit row in rows[1..] {
      if dice.one_in(2) { row[5] = "bead" }
    }

    shop = with_imported(shop, rows.map(row => row.join(",")).join("\n")).shop
    return
  }

  loop {
    change = dice.change(shop)
    if change is :update_tire(_, _) | :update_truck(_, _) | :set_rules(_) {
      expect make_change(edit shop, change)
      return
    }
  }
}

test "a called-off tire stays unless an allowed move takes its wheel, and the rest go on" (
  seed: u32,
) {
  var dice = Dice(seed)
  var shop = dice.workshop()
  if shop.tires.is_empty() { return }
  for _ in 0..dice.below(20) {
    _ = make_change(edit shop, :move(dice.pick(shop.tires.keys()), dice.pick(shop.all_places())))
  }

  // The moves that have never been forbidden.
  var allowed: Map<Serial, Place> =
    shop.rotation.planned.places.filter((serial, _) => shop.is_moving(serial))
  for _ in 0..8 {
    for step in shop.rotation.card() {
      if dice.one_in(12) { _ = shop.sign_off(step) }
    }

    change_what_is_allowed(edit dice, edit shop)
    allowed.retain((serial, to) => shop.current_place(serial) == to or shop.ban(serial, to) is none)
    for serial, now in shop.rotation.current.places {
      is_taken = now is :wheel(_) and allowed.values().has(now)
      expect shop.planned_place(serial)
        == (allowed.get(serial) else if is_taken { :rack } else { now })
    }
  }
}
