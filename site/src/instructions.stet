// A job card's steps in a fitter's words, grouped by the truck that's in the bay.
import ./rules/job_card { Step }
import ./rules/truck { TruckId, Wheel, mate }
import ./rules/workshop { Workshop }
import ./wording { place_name }

pub data Instruction { key number: Int, step: Step, verb: Text, target: Text, note: Text }

// Steps that follow each other on one truck, or in the yard if `truck` is none. `resumes_at` is the
// number of the truck's next step, if it has to wait for another truck's tire.
pub data Visit { truck: TruckId?, instructions: List<Instruction> = [], resumes_at: Int? = none }

spec fn steps_in(found: [Visit]) -> [Step] {
  found.flat_map(visit => visit.instructions.map(line => line.step))
}

pub fn visits(shop: Workshop, card: [Step]) -> List<Visit> {
  // Grouping the steps loses none of them, and keeps their order.
  claim steps_in(result) == card

  var found = List<Visit>()
  for index, step in card {
    invariant steps_in(found) == card[..index]

    truck = step.wheel()?.truck
    if index == 0 or card[index - 1].wheel()?.truck != truck {
      if found.find_last_where(visit => visit.truck == truck) is some(earlier) {
        found[earlier].resumes_at = index + 1
      }

      found.push(Visit { truck })
    }

    prove steps_in(found) == card[..index]
    spec earlier_visits = found[..found.size - 1]
    prove found == earlier_visits + [found[found.size - 1]]
    found[found.size - 1].instructions.push(instruction(shop, card, index))
    prove found == earlier_visits + [found[found.size - 1]]
  }

  found
}

fn instruction(shop: Workshop, card: [Step], index: Size) -> Instruction {
  claim result.step == card[index]

  step = card[index]
  (verb, target, note): (Text, Text, Text) = match (step.from, step.to) {
    (:wheel(wheel), _) => (
      "Remove",
      "from {position_name(wheel)}",
      where_next(shop, card, step) + access_note(shop, step, wheel),
    )
    (_, :wheel(wheel)) => (
      "Fit",
      "to {position_name(wheel)}",
      where_from(shop, card, step) + access_note(shop, step, wheel),
    )
    else => ("Carry", "to {place_name(shop, step.to)}", where_from(shop, card, step))
  }

  Instruction { number: index + 1, step, verb, target, note }
}

fn position_name(wheel: Wheel) -> Text {
  "position {wheel.position.number}, {wheel.position.label}"
}

fn where_next(shop: Workshop, card: [Step], removal: Step) -> Text {
  index = card.find_where(step => step.serial == removal.serial and step.is_fitting())
    else return "Take it to {place_name(shop, removal.to)}."
  "Keep it for {place_name(shop, card[index].to)}, in step {index + 1}."
}

fn where_from(shop: Workshop, card: [Step], wanted: Step) -> Text {
  index = card.find_where(step => step.serial == wanted.serial and step.is_removal())
    else return "Fetch it from {place_name(shop, wanted.from)}."
  "It comes off {place_name(shop, card[index].from)}, in step {index + 1}."
}

// An inner wheel can't be reached past the outer tire. The card takes an old one off first, but the
// plan's own may be there already: either it's staying, or its fitting was signed off early.
fn access_note(shop: Workshop, step: Step, wheel: Wheel) -> Text {
  if wheel.position is not :left_inner | :right_inner { return "" }
  outer = Wheel { ..wheel, position: mate(wheel.position) else panic("a rear wheel has a mate") }
  serial = shop.rotation.planned.tire_on(outer) else return ""

  // A line that's done goes on reading as it was issued.
  is_done = shop.rotation.progress(step) == :done
  layout = if is_done { shop.rotation.issued } else { shop.rotation.current }
  if layout.tire_on(outer) != serial { return "" }
  " The outer tire {serial} comes off for access, and goes back on."
}
