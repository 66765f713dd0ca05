import ../drawn { Change, Dice, make_change }

// Where the tires really are, which these tests keep track of apart from the workshop.
type Floor = Map<Serial, Place>

fn can_be_done(floor: Floor, step: Step) -> Bool {
  has_room = step.to is not :wheel(_) or not floor.values().has(step.to)
  floor.get(step.serial) == step.from and has_room
}

// Only entering or deleting a tire, or deleting a truck, changes the floor without the fitters.
fn record(edit floor: Floor, change: Change) {
  match change {
    :add_tire(serial, _, place) => floor[serial] = place
    :delete_tire(serial) => _ = floor.swap_remove(serial)
    :delete_truck(id) => for _, edit place in floor {
      if place.as_wheel()?.truck == id { place = :rack }
    }
    else => {}
  }
}

fn steps_left(shop: Workshop) -> List<Step> {
  shop.rotation.card().filter(step => shop.rotation.progress(step) != :done)
}

fn expect_card_leads_to_plan(shop: Workshop, floor: Floor) {
  var later = copy floor
  for step in steps_left(shop) {
    expect floor[step.serial] != shop.planned_place(step.serial)
    expect (shop.rotation.progress(step) == :ready) == can_be_done(floor, step)
    expect can_be_done(later, step)
    if step.to is :wheel(wheel) {
      tire = shop.tires[step.serial]
      expect step.from is :rack | :scrap and tire.size == shop.trucks[wheel.truck].size
      is_front_banned = shop.rules.bans_repaired_fronts and tire.repairs.size > 0
      expect wheel.position.number > 2 or not is_front_banned
    }

    later[step.serial] = step.to
  }

  expect later == shop.rotation.planned.places
}

test "the steps that are left lead to the plan, whatever is signed off or changed" (seed: u32) {
  var dice = Dice(seed)
  var shop = dice.workshop()
  var floor = copy shop.rotation.current.places

  // The fitters work in any order, from a printout that may be out of date.
  var printout = List<Step>()
  for _ in 0..50 {
    if dice.one_in(2) { printout = shop.rotation.card() }
    if dice.one_in(40) {
      floor = copy shop.rotation.planned.places
      shop.sign_off_all()
    } else if not printout.is_empty() and dice.one_in(2) {
      step = dice.pick(printout)
      is_due = steps_left(shop).has(step) and can_be_done(floor, step)
      expect shop.sign_off(step) == is_due
      if is_due { floor[step.serial] = step.to }
    } else {
      change = dice.change(shop)
      if make_change(edit shop, change) { record(edit floor, change) }
    }

    expect shop.rotation.current.places == floor
    expect_card_leads_to_plan(shop, floor)
  }

  expect json.decode<Workshop>(json.encode(shop)) == shop
}
