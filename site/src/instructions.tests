import ./rules/drawn { Dice, make_change }
import ./rules/layout { Place }
import ./rules/tire { Serial }

// What a fitter has to be told at this step, if the earlier ones have left the tires like this.
fn wanted_note(shop: Workshop, card: [Step], index: Size, floor: Map<Serial, Place>) -> Text {
  step = card[index]
  var note: Text = if step.from is :wheel(_) {
    "Take it to {place_name(shop, step.to)}."
  } else {
    "Fetch it from {place_name(shop, floor[step.serial])}."
  }

  for at, other in card {
    if other.serial != step.serial { continue }
    if at < index {
      note = "It comes off {place_name(shop, other.from)}, in step {at + 1}."
    }

    if at > index {
      note = "Keep it for {place_name(shop, other.to)}, in step {at + 1}."
    }
  }

  worked_on = step.wheel() else return note
  for serial, place in floor {
    wheel = place.as_wheel() else continue
    is_outside = (worked_on.position.number, wheel.position.number) is (4, 3) | (5, 6)
    if wheel.truck == worked_on.truck and is_outside {
      note.add(" The outer tire {serial} comes off for access, and goes back on.")
    }
  }

  note
}

// Many tires move, and the fitters have signed off some of the steps, in any order.
fn with_work_under_way(edit dice: Dice) -> Workshop {
  var shop = dice.busy_workshop()
  for _ in 0..dice.below(30) { _ = make_change(edit shop, dice.change(shop)) }
  card = shop.rotation.card()
  for _ in 0..dice.below(3 * card.size + 1) { _ = shop.sign_off(dice.pick(card)) }
  shop
}

test "each line says where its tire is or goes, and names any tire that's in the way" (seed: u32) {
  var dice = Dice(seed)
  shop = with_work_under_way(edit dice)
  card = shop.rotation.card()
  lines = visits(shop, card).flat_map(visit => visit.instructions)
  expect lines.map(line => line.step) == card

  // A line that's done reads as it was issued. One that's left goes by where the tires really are.
  var as_issued = copy shop.rotation.issued.places, floor = copy shop.rotation.current.places
  for index, line in lines {
    is_done = shop.rotation.progress(line.step) == :done
    expect line.number == index + 1
    expect line.note == wanted_note(shop, card, index, if is_done { as_issued } else { floor })
    as_issued[line.step.serial] = line.step.to
    if not is_done { floor[line.step.serial] = line.step.to }
  }
}

test "each line is under its own truck, which waits on stands only if it has more to come" (
  seed: u32,
) {
  var dice = Dice(seed)
  shop = dice.busy_workshop()
  found = visits(shop, shop.rotation.card())
  for index, visit in found {
    expect visit.instructions.all(line => line.step.wheel()?.truck == visit.truck)
    later = found[index + 1..].filter(other => other.truck == visit.truck)
    expect later.size <= if visit.truck is none { 0 } else { 1 }
    expect visit.resumes_at == later.first().map(next => next.instructions[0].number)
  }
}
