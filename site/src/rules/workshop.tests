import ./drawn { Change, Dice, make_change }
import ./findings { outlook_on }
import ./older_board { older_text }
import ./samples { a_reading, a_tire, a_truck, a_workshop, on, wheel }

fn a_small_fleet() -> Workshop {
  a_workshop([
    ("FRONT", on(1, 1), a_tire()),
    ("REAR", on(1, 3), a_tire()),
    ("PATCHED", on(2, 3), a_tire(repairs: [:sidewall])),
    ("WORN", on(2, 4), a_tire(tread: 60)),
    ("SPARE", :rack, a_tire()),
  ])
}

test "a serial, a wheel and a truck's name can each be taken only once" {
  var shop = a_small_fleet()
  expect shop.add_tire("SPARE", a_tire(), on(2, 1)) fails :serial_taken
  expect shop.add_tire("NEW", a_tire(), on(1, 1)) fails :wheel_taken
  shop.plan_move("SPARE", on(2, 1))
  expect shop.add_tire("NEW", a_tire(), on(2, 1)) fails :wheel_taken
  expect shop.add_truck(a_truck(name: "t2")) fails :name_taken
  expect shop.update_truck(1, a_truck(name: "T2")) fails :name_taken
}

test "two tires swap wheels" {
  var shop = a_small_fleet()
  shop.plan_move("FRONT", on(1, 3))
  expect shop.planned_place("REAR") == on(1, 1)
}

test "a swap never pushes a repaired or worn tire to the front" {
  var shop = a_small_fleet()
  serial = each("PATCHED", "WORN")
  shop.plan_move("FRONT", shop.current_place(serial))
  expect shop.planned_place(serial) == :rack
}

test "a swap goes by the site's own front limit" {
  var shop = a_small_fleet()
  (front_limit, landing) = each((79, on(1, 1)), (80, Place.rack))
  shop.set_rules(SiteRules { front_limit })
  shop.plan_move("FRONT", on(1, 3))
  expect shop.planned_place("REAR") == landing
}

test "a new repair calls off a move to the front" {
  var shop = a_small_fleet()
  shop.plan_move("REAR", on(1, 2))
  shop.update_tire("REAR", :r57_40, :standard, [:tread])
  expect shop.planned_place("REAR") == on(1, 3)
  expect shop.plan_move("REAR", on(1, 2)) fails :banned(:repaired_on_front)
}

test "a stricter rule calls off a move to the front, even if the old wheel is taken" {
  var shop = a_small_fleet()
  shop.set_rules(SiteRules { bans_repaired_fronts: false })
  shop.plan_move("PATCHED", on(1, 1))
  shop.set_rules(SiteRules {})
  expect shop.planned_place("PATCHED") == :rack and shop.planned_place("FRONT") == on(2, 3)
}

test "a deleted truck's tires go to the rack, and so do those planned for it" {
  var shop = a_small_fleet()
  shop.plan_move("WORN", on(1, 5))
  shop.delete_truck(1)
  expect shop.rotation.current.tires_at(:rack) == ["FRONT", "REAR", "SPARE"]
  expect shop.planned_place("WORN") == :rack
}

test "saved text that has been edited to break a rule isn't read" {
  var shop = a_small_fleet()
  shop.plan_move("REAR", on(1, 2))
  text = json.encode(shop)
  (sound, edited) = each(
    (`,"SPARE":"rack"`, ""),
    (`"SPARE":"rack"`, `"SPARE":"rack","SPARE":"scrap"`),
    (`"repairs":[]`, `"repairs":["bead"]`),
    (`"depth":60000`, `"depth":61000`),
    (`"depth":60000,"diameter":3500000`, `"depth":60000`),
    (`"until":"2027-03-01"`, `"until":"2027-02-28"`),
  )
  expect json.try_decode<Workshop>(text) == shop
  expect json.try_decode<Workshop>(text.replace(sound, edited)) is none
}

// Where the tires really are, which these tests keep track of apart from the workshop.
type Floor = Map<Serial, Place>

fn can_be_done(floor: Floor, step: Step) -> Bool {
  has_room = step.to is not :wheel(_) or not floor.values().has(step.to)
  floor.get(step.serial) == step.from and has_room
}

// Only entering or deleting a tire, or deleting a truck, changes the floor without the fitters.
fn record(edit floor: Floor, change: Change) {
  match change {
    :add_tire(serial, _, place) => floor[serial] = place
    :delete_tire(serial) => _ = floor.swap_remove(serial)
    :delete_truck(id) => for _, edit place in floor {
      if place.as_wheel()?.truck == id { place = :rack }
    }
    else => {}
  }
}

fn steps_left(shop: Workshop) -> List<Step> {
  shop.rotation.card().filter(step => shop.rotation.progress(step) != :done)
}

fn expect_card_leads_to_plan(shop: Workshop, floor: Floor) {
  var later = copy floor
  for step in steps_left(shop) {
    expect floor[step.serial] != shop.planned_place(step.serial)
    expect (shop.rotation.progress(step) == :ready) == can_be_done(floor, step)
    expect can_be_done(later, step)
    if step.to is :wheel(wheel) {
      tire = shop.tires[step.serial]
      expect step.from is :rack | :scrap and tire.size == shop.trucks[wheel.truck].size
      is_front_banned = shop.rules.bans_repaired_fronts and tire.repairs.size > 0
      expect wheel.position.number > 2 or not is_front_banned
    }

    later[step.serial] = step.to
  }

  expect later == shop.rotation.planned.places
}

test "the steps that are left lead to the plan, whatever is signed off or changed" (seed: u32) {
  var dice = Dice(seed)
  var shop = dice.workshop()
  var floor = copy shop.rotation.current.places

  // The fitters work in any order, from a printout that may be out of date.
  var printout = List<Step>()
  for _ in 0..50 {
    if dice.one_in(2) { printout = shop.rotation.card() }
    if dice.one_in(40) {
      floor = copy shop.rotation.planned.places
      shop.sign_off_all()
    } else if not printout.is_empty() and dice.one_in(2) {
      step = dice.pick(printout)
      is_due = steps_left(shop).has(step) and can_be_done(floor, step)
      expect shop.sign_off(step) == is_due
      if is_due { floor[step.serial] = step.to }
    } else {
      change = dice.change(shop)
      if make_change(edit shop, change) { record(edit floor, change) }
    }

    expect shop.rotation.current.places == floor
    expect_card_leads_to_plan(shop, floor)
  }

  expect json.decode<Workshop>(json.encode(shop)) == shop
}

test "any backup that is opened can be projected from, and added to" (day: time.Date, id: Int) {
  // No tire lasts longer than this one.
  var shop = a_workshop([("A", on(1, 1), a_tire(tread: 200))])
  shop.set_rules(SiteRules { scrap_limit: 0, front_wear: 1, rear_wear: 1 })
  shop.update_truck(1, Truck { ..a_truck(), daily_hours: 1 })
  saved = if each(true, false) { json.encode(shop) } else { older_text(shop) }
  text = saved.replace("2027-03-01", "{day}").replace("[2,", "[{id},")

  var loaded = read_backup(text) else {
    expect day.year > 9000 or id == 1
    return
  }

  life = outlook_on(loaded, "A", wheel(1, 1)).days_left
  expect time.days_between(day, loaded.date_in(life)) == 200_000
  _ = loaded.add_truck(a_truck(name: "T3"))
  expect loaded.trucks.size == 3
}

test "a deleted truck's id isn't given to another, since stays still name it" {
  var shop = a_small_fleet()
  shop.delete_truck(1)
  expect shop.add_truck(a_truck(name: "T3")) == 3
}

fn a_drawn_reading(edit dice: Dice) -> Reading {
  match dice.below(3) {
    0 => a_reading(depth: dice.below(120))
    1 => a_reading(diameter: 3400 + dice.below(200))
    else => a_reading(depth: dice.below(120), diameter: 3400 + dice.below(200))
  }
}

test "readings give the same board in any order, and on whatever day they're entered" (seed: u32) {
  var dice = Dice(seed)
  var prompt = dice.workshop()
  var late = copy prompt, put_off = List<(Serial, time.Date, Reading)>()
  for _ in 0..8 {
    // Each round has a date of its own, and both boards see the same moves.
    today = prompt.date_in(1 + dice.below(40))
    for serial in prompt.tires.keys() { put_off.push((serial, today, a_drawn_reading(edit dice))) }
    prompt.catch_up(today)
    late.catch_up(today)
    for (serial, date, reading) in put_off {
      if date == today { prompt.add_reading(serial, date, reading) }
    }

    if prompt.tires.is_empty() { return }
    (serial, place) = (dice.pick(prompt.tires.keys()), dice.pick(prompt.all_places()))
    if prompt.rotation.has_room(place) and make_change(edit prompt, :move(serial, place)) {
      late.plan_move(serial, place)
      prompt.sign_off_all()
      late.sign_off_all()
    }
  }

  while not put_off.is_empty() {
    (serial, date, reading) = put_off.remove(dice.below(put_off.size))
    late.add_reading(serial, date, reading)
  }

  expect late == prompt
}

test "a reading that's added on a new date, and then deleted, leaves no trace" (seed: u32) {
  var dice = Dice(seed)
  shop = dice.busy_workshop()
  for serial, history in shop.histories {
    date = shop.date_in(-dice.below(100))
    if history.readings.has(date) { continue }
    var after = copy shop
    after.add_reading(serial, date, a_drawn_reading(edit dice))
    after.delete_reading(serial, date)
    expect after == shop
  }
}
