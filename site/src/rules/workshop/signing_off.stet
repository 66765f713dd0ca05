// Recording the fitters' work. Each fitting starts a stay.
part of workshop

pub fn Workshop.sign_off(edit self, step: Step) -> Bool {
  if not @rotation.sign_off(step) { return false }
  prove every serial, place in @rotation.current.places {
    if serial == step.serial {
      place == step.to
    } else {
      (old @rotation).current.places.get(serial) == place
    }
  }

  if step.to is :wheel(wheel) {
    start_stay(edit @histories[step.serial], wheel, duty_on(wheel, @trucks, @rules), @day)
  }

  true
}

pub fn Workshop.sign_off_all(edit self) {
  claim identical(@rotation.current, old @rotation.planned)

  for serial, place in @rotation.planned.places {
    invariant every other: Serial { @histories.has(other) == (old @histories).has(other) }
    invariant every other, was in old @histories {
      if @rotation.planned.places.get(other) is some(:wheel(wheel))
          and not _rest.has(other)
          and @rotation.current.places[other] != :wheel(wheel) {
        has_started(was.value, @histories[other].value, wheel, @day)
      } else {
        identical(@histories[other], was)
      }
    }

    if place is :wheel(wheel) and place != @rotation.current.places[serial] {
      start_stay(edit @histories[serial], wheel, duty_on(wheel, @trucks, @rules), @day)
    }
  }

  @rotation.sign_off_all()
}

fn start_stay(edit shared: Frozen<History>, wheel: Wheel, duty: Duty, today: time.Date) {
  claim has_started((old shared).value, shared.value, wheel, today)

  shared.edit_value(history => history.start_stay(wheel, duty, today, today))
}
