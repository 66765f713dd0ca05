// A round of tire changes: where the tires are, where the planner wants them, and how far the
// fitters have got.
import json { Json }
import ./job_card { Step, is_needed, job_card }
import ./layout { Layout, Place }
import ./renaming { is_refiled, renamed }
import ./tire { Serial }
import ./truck { TruckId, Wheel }

pub type Rotation {
  pub readonly current: Layout,
  pub readonly planned: Layout,
  // Where the tires were when the plan last changed. The card starts from here, so its steps keep
  // their numbers while they're being signed off.
  pub readonly issued: Layout,
  // The tires that were sent to the rack by calling off their moves, and not by the planner. A
  // called-off tire that stays where it is isn't listed.
  pub readonly called_off_to_rack: List<Serial> = [],
}
  claim has_same_tires(@current, @planned) and has_same_tires(@current, @issued)
  // Every tire is really at one of the places that the card takes it through.
  claim every serial, place in @current.places {
    is_on_route(place, @issued.places[serial], @planned.places[serial])
  }
  claim every serial in @called_off_to_rack { @planned.places.get(serial) == Place.rack }

pub Rotation is Json { called_off_to_rack as "called_off" }

// A tire that goes from one wheel to another waits on the rack in between.
fn is_on_route(place: Place, start: Place, end: Place) -> Bool {
  changes_wheels = start is :wheel(_) and end is :wheel(_) and start != end
  place == start or place == end or (changes_wheels and place == :rack)
}

fn has_same_tires(one: Layout, other: Layout) -> Bool {
  one.places.all((serial, _) => other.places.has(serial))
    and other.places.all((serial, _) => one.places.has(serial))
}

pub fn Rotation.new() -> Rotation {
  Rotation { current: Layout(), planned: Layout(), issued: Layout() }
}

pub fn Rotation.has(self, serial: Serial) -> Bool { @current.places.has(serial) }

// Whether there's room here now, and nothing is planned to take it.
pub fn Rotation.has_room(self, place: Place) -> Bool {
  @current.occupant(place) is none and @planned.occupant(place) is none
}

pub fn Rotation.add(edit self, serial: Serial, place: Place) {
  proved require not @has(serial) and @has_room(place)

  if @issued.occupant(place) is not none { @issued = @current }
  @current.put(serial, place)
  @planned.put(serial, place)
  @issued.put(serial, place)
}

pub fn Rotation.forget(edit self, serial: Serial) {
  @current.forget(serial)
  @planned.forget(serial)
  @issued.forget(serial)
  @called_off_to_rack.retain(other => other != serial)
}

pub spec fn is_renamed(before: Rotation, after: Rotation, from: Serial, to: Serial) -> Bool {
  is_refiled(before.current.places, after.current.places, from, to)
    and is_refiled(before.planned.places, after.planned.places, from, to)
    and is_refiled(before.issued.places, after.issued.places, from, to)
}

// The card isn't issued again, so what's signed off stays so.
pub fn Rotation.rename(edit self, from: Serial, to: Serial) {
  proved require not @has(to)
  claim is_renamed(old self, self, from, to)

  @current.rename(from, to)
  @planned.rename(from, to)
  @issued.rename(from, to)
  @called_off_to_rack = @called_off_to_rack.map(serial => renamed(serial, from, to))
}

pub fn Rotation.strip(edit self, truck: TruckId) {
  @current.strip(truck)
  @planned.strip(truck)
  @issued = @current
}

// Any change to the plan starts a new card, from where the tires are now.
pub fn Rotation.plan(edit self, serial: Serial, place: Place) {
  proved require @has(serial) and @planned.occupant(place) is none

  @planned.put(serial, place)
  @issued = @current
  @called_off_to_rack.retain(other => other != serial)
}

// Its move was called off, and it goes to the rack for a tire that's to be fitted to its wheel.
spec fn Rotation.is_making_way(self, serial: Serial) -> Bool {
  @called_off_to_rack.has(serial) and @planned.occupant(@current.places[serial]) is not none
}

// A tire whose plan has changed, or that was making way, now stays where it is or is making way.
pub spec fn only_calls_off(before: Rotation, after: Rotation) -> Bool {
  every serial, place in after.planned.places {
    place == after.current.places[serial]
      or after.is_making_way(serial)
      or (before.planned.places.get(serial) == place and not before.is_making_way(serial))
  }
}

// The tire stays where it is, or goes to the rack if the plan has given its wheel to another.
pub fn Rotation.call_off(edit self, serial: Serial) {
  proved require @has(serial) and @planned.places[serial] != @current.places[serial]
  claim only_calls_off(old self, self)

  (now, wanted) = (@current.places[serial], @planned.places[serial])
  if @planned.occupant(now) is none {
    @plan(serial, now)
  } else {
    @plan(serial, :rack)
    @called_off_to_rack.push(serial)
  }

  // A tire that was only making way for this one can stay after all.
  if @current.occupant(wanted) is some(other) and @called_off_to_rack.has(other) {
    @plan(other, wanted)
  }
}

pub fn Rotation.clear_plan(edit self) {
  @planned = @current
  @issued = @current
  @called_off_to_rack.clear()
}

pub fn Rotation.card(self) -> List<Step> { job_card(@issued, @planned) }

pub type Progress = done | ready | waiting

pub fn Rotation.progress(self, step: Step) -> Progress {
  place = @current.places.get(step.serial)
  if place == step.from {
    return if @current.occupant(step.to) is none { :ready } else { :waiting }
  }

  if step.is_removal() or place == step.to { :done } else { :waiting }
}

// Records that a step has been done. Fitters may take the trucks in another order, so any step will
// do that isn't waiting for a removal. Returns false for one that is, or that isn't on the card.
pub fn Rotation.sign_off(edit self, step: Step) -> Bool {
  spec was_at = old @current.places.get(step.serial)
  spec is_free = was_at == step.from and old @current.occupant(step.to) is none
  claim result == (is_free and old @card().has(step))
  claim if result { @current.places.get(step.serial) == step.to } else { identical(self, old self) }
  claim every serial, place in old @current.places {
    serial == step.serial or @current.places.get(serial) == place
  }

  claim identical(@planned, old @planned) and identical(@issued, old @issued)

  // It ticks off this step, and neither ticks nor clears another.
  claim every other in old @card() {
    was_done = (old self).progress(other) == :done
    (@progress(other) == :done) == (was_done or (result and other == step))
  }

  // A tire that's still on a wheel is never recorded as fitted to another.
  claim if result and step.is_fitting() {
    was_at is some(:rack | :scrap) and @planned.places.get(step.serial) == step.to
  }

  if @progress(step) != :ready or not @card().has(step) { return false }
  @current.put(step.serial, step.to)
  true
}

pub fn Rotation.sign_off_all(edit self) { @current = @planned }

// The next three are about where the tires really are, whatever has been signed off or replanned.

// If a tire is on a wheel, and a step that's left fits it elsewhere or fits another in its place,
// then an earlier step that's left takes it off.
pub proof fn removals_come_first(
  rotation: Rotation,
  fitted_at: Size,
  serial: Serial,
  wheel: Wheel,
) {
  spec card = rotation.card()

  require fitted_at < card.size and rotation.progress(card[fitted_at]) != :done
  require rotation.current.places.get(serial) == Place.wheel(wheel)
  require card[fitted_at].to is :wheel(target)
    and (card[fitted_at].serial == serial or target == wheel)

  claim any removed_at, removal in card {
    removed_at < fitted_at
      and removal.serial == serial
      and removal.from == :wheel(wheel)
      and removal.to is :rack | :scrap
      and rotation.progress(removal) == :ready
  }
}

// The first step that's left finds its tire where it says, and its wheel bare.
pub proof fn fitters_are_never_stuck(rotation: Rotation, next: Size) {
  spec card = rotation.card()

  require next < card.size and rotation.progress(card[next]) != :done
  require every earlier in 0..next { rotation.progress(card[earlier]) == :done }

  claim rotation.progress(card[next]) == :ready
  claim rotation.current.places.get(card[next].serial) == card[next].from
  claim if card[next].to is :wheel(_) {
    every _, place in rotation.current.places { place != card[next].to }
  }
}

// No step is left exactly when every tire is where the plan wants it.
pub proof fn cards_end_at_the_plan(rotation: Rotation) {
  spec is_at_plan = every serial, place in rotation.current.places {
    rotation.planned.places.get(serial) == place
  }

  claim if rotation.card() returns card {
    is_at_plan == every step in card { rotation.progress(step) == :done }
  }
}

// After a correction, the card has the same steps, and each is as done, ready or waiting as it was.
pub proof fn corrections_keep_the_card(
  before: Rotation,
  after: Rotation,
  from: Serial,
  to: Serial,
  step: Step,
) {
  spec same_step = Step { ..step, serial: renamed(step.serial, from, to) }

  require is_renamed(before, after, from, to) and not before.has(to) and before.has(step.serial)

  claim after.progress(same_step) == before.progress(step)
  claim if before.card() returns was and after.card() returns now {
    now.has(same_step) == was.has(step)
  }

  // Each card has just the steps that are needed, and those are the same.
  prove is_needed(same_step, after.issued, after.planned)
    == is_needed(step, before.issued, before.planned)
  cards_have_what_is_needed(before, step)
  cards_have_what_is_needed(after, same_step)  // The prover can do without this half.
}

proof fn cards_have_what_is_needed(rotation: Rotation, step: Step) {
  claim if rotation.card() returns card {
    card.has(step) == is_needed(step, rotation.issued, rotation.planned)
  }
}
