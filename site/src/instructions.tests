import ./rules/drawn { Dice }
import ./rules/layout { Place }
import ./rules/tire { Serial }

// What a fitter has to be told at this step, if the earlier ones have left the tires like this.
fn wanted_note(shop: Workshop, card: [Step], index: Size, floor: Map<Serial, Place>) -> Text {
  step = card[index]
  var note: Text = if step.from is :wheel(_) {
    "Take it to {place_name(shop, step.to)}."
  } else {
    "Fetch it from {place_name(shop, floor[step.serial])}."
  }

  for at, other in card {
    if other.serial != step.serial { continue }
    if at < index {
      note = "It comes off {place_name(shop, other.from)}, in step {at + 1}."
    }

    if at > index {
      note = "Keep it for {place_name(shop, other.to)}, in step {at + 1}."
    }
  }

  worked_on = step.wheel() else return note
  for serial, place in floor {
    wheel = place.as_wheel() else continue
    is_outside = (worked_on.position.number, wheel.position.number) is (4, 3) | (5, 6)
    if wheel.truck == worked_on.truck and is_outside {
      note.add(" The outer tire {serial} comes off for access, and goes back on.")
    }
  }

  note
}

test "each line says where its tire is or goes, and names any tire that's in the way" (seed: u32) {
  var dice = Dice(seed)
  shop = dice.busy_workshop()
  card = shop.rotation.card()
  lines = visits(shop, card).flat_map(visit => visit.instructions)
  expect lines.map(line => line.step) == card

  var floor = copy shop.rotation.issued.places
  for index, line in lines {
    expect line.number == index + 1 and line.note == wanted_note(shop, card, index, floor)
    floor[line.step.serial] = line.step.to
  }
}

test "each line is under its own truck, which waits on stands only if it has more to come" (
  seed: u32,
) {
  var dice = Dice(seed)
  shop = dice.busy_workshop()
  found = visits(shop, shop.rotation.card())
  for index, visit in found {
    expect visit.instructions.all(line => line.step.wheel()?.truck == visit.truck)
    later = found[index + 1..].filter(other => other.truck == visit.truck)
    expect later.size <= if visit.truck is none { 0 } else { 1 }
    expect visit.resumes_at == later.first().map(next => next.instructions[0].number)
  }
}
