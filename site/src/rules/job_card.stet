// Turns the difference between two layouts into steps, in an order that fitters can follow.
import ./bay_queue { BayQueue }
import ./layout { Layout, Place }
import ./tire { Serial }
import ./truck { Wheel }

// A tire never goes straight from one wheel to another. One step removes it to the rack, and a
// later step fits it.
pub data Step { serial: Serial, from: Place, to: Place }

pub fn Step.is_removal(self) -> Bool { @from is :wheel(_) }
pub fn Step.is_fitting(self) -> Bool { @to is :wheel(_) }

// The wheel that's worked on. It's none for a move between the rack and the scrap bay.
pub fn Step.wheel(self) -> Wheel? {
  (if @is_removal() { @from } else { @to }).as_wheel()
}

// The steps that take one tire from where it is to where it's wanted.
fn steps_for(serial: Serial, from: Place, to: Place) -> List<Step> {
  if from == to { return [] }
  if from is :wheel(_) and to is :wheel(_) {
    return [Step { serial, from, to: :rack }, Step { serial, from: :rack, to }]
  }

  [Step { serial, from, to }]
}

// Each tire that moves leaves its old place and reaches its new one. Nothing is taken off a wheel
// that it isn't on, put on one that it isn't meant for, or taken from where it's wanted.
spec fn is_complete(steps: [Step], before: Layout, after: Layout) -> Bool {
  has_every_move = every serial, place in before.places {
    if after.places.get(serial) is some(wanted) and wanted != place {
      steps.any(step => step.serial == serial and step.from == place)
        and steps.any(step => step.serial == serial and step.to == wanted)
    }
  }

  has_every_move and every step in steps {
    (not step.is_removal() or before.places.get(step.serial) == step.from)
      and (not step.is_fitting() or after.places.get(step.serial) == step.to)
      and not (step.is_removal() and step.is_fitting())
      and after.places.get(step.serial) != step.from
  }
}

// Whether this step belongs on the card. A tire that changes wheels has two, and any other that
// moves has one.
pub spec fn is_needed(step: Step, before: Layout, after: Layout) -> Bool {
  start = before.places.get(step.serial) else return false
  end = after.places.get(step.serial) else return false
  if start == end { return false }
  if start is :wheel(_) and end is :wheel(_) {
    (step.from == start and step.to == :rack) or (step.from == :rack and step.to == end)
  } else {
    step.from == start and step.to == end
  }
}

// A tire can't be fitted until it has been removed, and until the wheel's old tire has been too.
spec fn must_wait_for(fitting: Step, removal: Step) -> Bool {
  fitting.is_fitting()
    and removal.is_removal()
    and (removal.serial == fitting.serial or removal.from == fitting.to)
}

pub fn job_card(before: Layout, after: Layout) -> List<Step> {
  claim is_complete(result, before, after)
  claim every step in result { is_needed(step, before, after) }
  claim every fitted_at, fitting in result {
    every removed_at, removal in result {
      if must_wait_for(fitting, removal) { removed_at < fitted_at }
    }
  }

  var steps = needed_steps(before, after)
  queue = BayQueue(before, after)
  steps.sort_by(step => timing(step, before, queue))
  steps
}

fn needed_steps(before: Layout, after: Layout) -> List<Step> {
  claim is_complete(result, before, after)
  claim every step in result { is_needed(step, before, after) }

  var steps = List<Step>()
  for serial, place in before.places {
    steps.append(steps_for(serial, place, after.places.get(serial) else place))
  }

  steps
}

// Steps are sorted by this. A truck's old tires come off at its own turn, and its new ones go on at
// the first turn when they're all free. The truck that's in the bay is finished first.
fn timing(step: Step, before: Layout, queue: BayQueue) -> (Int, Bool, Int, Int) {
  origin = before.places.get(step.serial) else step.from
  earliest = max(queue.turn(origin), queue.turn(step.to))
  (
    max(earliest, queue.last_donor_turn(step.to)),
    step.is_fitting(),
    -queue.turn(step.to),
    order_on_truck(step),
  )
}

// An outer tire is in the way of the inner one, so it comes off first and goes on last.
fn order_on_truck(step: Step) -> Int {
  wheel = step.wheel() else return 0
  match wheel.position {
    :left_front => 1
    :right_front => 2
    :left_outer => if step.is_removal() { 3 } else { 5 }
    :left_inner => 4
    :right_outer => if step.is_removal() { 6 } else { 8 }
    :right_inner => 7
  }
}
