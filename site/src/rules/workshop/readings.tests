import ../drawn { Dice, make_change }
import ../samples { a_reading }

fn a_drawn_reading(edit dice: Dice) -> Reading {
  match dice.below(3) {
    0 => a_reading(depth: dice.below(120))
    1 => a_reading(diameter: 3400 + dice.below(200))
    else => a_reading(depth: dice.below(120), diameter: 3400 + dice.below(200))
  }
}

test "readings give the same board in any order, and on whatever day they're entered" (seed: u32) {
  var dice = Dice(seed)
  var prompt = dice.workshop()
  var late = copy prompt, put_off = List<(Serial, time.Date, Reading)>()
  for _ in 0..8 {
    // Each round has a date of its own, and both boards see the same moves.
    today = prompt.date_in(1 + dice.below(40))
    for serial in prompt.tires.keys() { put_off.push((serial, today, a_drawn_reading(edit dice))) }
    prompt.catch_up(today)
    late.catch_up(today)
    for (serial, date, reading) in put_off {
      if date == today { prompt.add_reading(serial, date, reading) }
    }

    if prompt.tires.is_empty() { return }
    (serial, place) = (dice.pick(prompt.tires.keys()), dice.pick(prompt.all_places()))
    if prompt.rotation.has_room(place) and make_change(edit prompt, :move(serial, place)) {
      late.plan_move(serial, place)
      prompt.sign_off_all()
      late.sign_off_all()
    }
  }

  while not put_off.is_empty() {
    (serial, date, reading) = put_off.remove(dice.below(put_off.size))
    late.add_reading(serial, date, reading)
  }

  expect late == prompt
}

test "a reading that's added on a new date, and then deleted, leaves no trace" (seed: u32) {
  var dice = Dice(seed)
  shop = dice.busy_workshop()
  for serial, history in shop.histories {
    date = shop.date_in(-dice.below(100))
    if history.readings.has(date) { continue }
    var after = copy shop
    after.add_reading(serial, date, a_drawn_reading(edit dice))
    after.delete_reading(serial, date)
    expect after == shop
  }
}
