// The spec functions that the workshop's claims use. They never run as part of an edit.
part of workshop

// What a tire's history has to agree with.

// These are the history's figures on this day, and nothing in it is dated later.
spec fn gives(history: History, day: time.Date, tread: Microns, diameter: ExactDiameter) -> Bool {
  opaque

  history.ends_by(day) and history.figures_on(day) == Figures { tread, diameter }
}

spec fn names_known_trucks(
  history: History,
  trucks: Map<TruckId, Truck>,
  deleted: Map<TruckId, TruckName>,
) -> Bool {
  every stay in history.stays {
    trucks.has(stay.wheel.truck) or deleted.has(stay.wheel.truck)
  }
}

spec fn is_first_history(history: History, tire: Tire, place: Place, today: time.Date) -> Bool {
  gives(history, today, tire.tread, tire.exact_diameter)
    and (place is not :wheel(wheel) or history.is_on(wheel, today))
    and every stay in history.stays { place == :wheel(stay.wheel) }
}

// What an edit may change.

spec fn leaves_other_tires(before: Workshop, after: Workshop, serial: Serial) -> Bool {
  every other: Serial {
    if other != serial {
      after.tires.get(other) == before.tires.get(other)
        and identical(after.histories.get(other), before.histories.get(other))
        and after.rotation.current.places.get(other) == before.rotation.current.places.get(other)
        and after.rotation.planned.places.get(other) == before.rotation.planned.places.get(other)
    }
  }
}

// Only this tire's tread and diameter may differ, so no repair has been erased.
spec fn only_remeasures(before: Workshop, after: Workshop, serial: Serial) -> Bool {
  after.day == before.day and every other, was in before.tires {
    now = after.tires[other]
    if other == serial {
      now == Tire { ..was, tread: now.tread, exact_diameter: now.exact_diameter }
    } else {
      now == was and identical(after.histories[other], before.histories[other])
    }
  }
}

// Every tire has the figures, repairs, readings, stays and places that it had.
spec fn only_renames(before: Workshop, after: Workshop, from: Serial, to: Serial) -> Bool {
  after.day == before.day
    and identical(after.trucks, before.trucks)
    and is_refiled(before.tires, after.tires, from, to)
    and is_refiled(before.histories, after.histories, from, to)
    and is_renamed(before.rotation, after.rotation, from, to)
}

spec fn has_started(before: History, after: History, wheel: Wheel, today: time.Date) -> Bool {
  identical(after.readings, before.readings)
    and after.is_on(wheel, today)
    and after.figures_on(today) == before.figures_on(today)
    and (after.ends_by(today) or not before.ends_by(today))
    and every stay in after.stays { stay.wheel == wheel or before.stays.has(stay) }
}

spec fn has_same_wheels(before: History, after: History) -> Bool {
  after.stays.size == before.stays.size
    and every index, stay in after.stays { stay.wheel == before.stays[index].wheel }
}

// How time wears a tire.

spec fn are_side_by_side(one: Place, other: Place) -> Bool {
  one is :wheel(left)
    and other is :wheel(right)
    and left.truck == right.truck
    and mate(left.position) == right.position
}

spec fn Workshop.rate_now(self, serial: Serial) -> Int {
  if @current_place(serial) is :wheel(wheel) { @rate_on(serial, wheel) } else { 0 }
}

// The microns that another night of its last stay would take.
spec fn nightly_wear(history: History, duty: Duty) -> Int {
  opaque

  stay = history.stays.last() else return 0
  microns_a_night(stay.measured_rate(history.readings) else duty.site_rate, duty.daily_hours)
}

spec fn has_worn(was: Tire, now: Tire, nights: Int, nightly: Int) -> Bool {
  now == Tire { ..was, tread: now.tread, exact_diameter: now.exact_diameter }
    and now.tread <= was.tread
    and now.tread == max(0, was.tread - nights * nightly)
    and was.exact_diameter - now.exact_diameter == 2 * (was.tread - now.tread)
}
