// Moving the board's date forward or back, and the wear that goes with it.
part of workshop

fn duty_on(wheel: Wheel, trucks: Map<TruckId, Truck>, rules: SiteRules) -> Duty {
  Duty { daily_hours: trucks[wheel.truck].daily_hours, site_rate: rules.rate(wheel.position.axle) }
}

// Wears down the fitted tires for the days that have passed.
pub fn Workshop.catch_up(edit self, today: time.Date) {
  // Time takes tread off a fitted tire, and all of that counts against its diameter. It never
  // erases a repair, or changes a spare.
  claim every serial, was in old @tires {
    now = @tires[serial]
    now == Tire { ..was, tread: now.tread, exact_diameter: now.exact_diameter }
      and now.tread <= was.tread
      and was.exact_diameter - now.exact_diameter == 2 * (was.tread - now.tread)
      and (now == was or @rotation.current.places[serial] is :wheel(_))
  }

  // Each night takes the truck's hours at the tire's own rate.
  claim every serial, place in @rotation.current.places {
    if place is :wheel(wheel) {
      nightly = @trucks[wheel.truck].daily_hours * (old self).rate_on(serial, wheel)
      @tires[serial].tread
        == max(0, (old @tires)[serial].tread - max(0, time.days_between(old @day, today)) * nightly)
    }
  }

  // Wear never changes the gap between two tires that run side by side at the same rate, while
  // both have tread.
  claim every one, place in @rotation.current.places {
    every other, other_place in @rotation.current.places {
      if are_side_by_side(place, other_place)
          and (old self).rate_now(one) == (old self).rate_now(other)
          and @tires[one].tread > 0
          and @tires[other].tread > 0 {
        @tires[one].gap_to(@tires[other]) == (old @tires)[one].gap_to((old @tires)[other])
      }
    }
  }

  if time.days_between(@day, today) <= 0 { return }

  for serial, edit tire in @tires {
    invariant every other: Serial { @histories.has(other) == (old @histories).has(other) }
    invariant every other, history in @histories {
      has_same_wheels((old @histories)[other].value, history.value)
    }

    invariant every other, was in old @tires {
      (before, after, now) = ((old @histories)[other].value, @histories[other].value, @tires[other])
      if _rest.has(other) {
        now == was and identical(after, before)
      } else {
        identical(after.readings, before.readings)
          and gives(after, today, now.tread, now.exact_diameter)
          and if @rotation.current.places[other] is :wheel(wheel) {
            after.is_on(wheel, today)
              and has_worn(
                was,
                now,
                time.days_between(@day, today),
                nightly_wear(before, duty_on(wheel, @trucks, @rules)),
              )
          } else {
            now == was
          }
      }
    }

    if @rotation.current.places[serial] is :wheel(wheel) {
      run_until(edit tire, edit @histories[serial], wheel, duty_on(wheel, @trucks, @rules), today)

      // Without this step, the last invariant takes a long search.
      spec nightly = nightly_wear((old @histories)[serial].value, duty_on(wheel, @trucks, @rules))
      prove has_worn((old @tires)[serial], tire, time.days_between(@day, today), nightly)
    } else {
      proof spares_keep_their_figures(@histories[serial].value, @day, today)
    }
  }

  prove every serial, place in @rotation.current.places {
    if place is :wheel(wheel) {
      nightly_wear((old @histories)[serial].value, duty_on(wheel, @trucks, @rules))
        == @trucks[wheel.truck].daily_hours * (old self).rate_on(serial, wheel)
    }
  }

  @day = today
}

fn run_until(
  edit tire: Tire,
  edit shared: Frozen<History>,
  wheel: Wheel,
  duty: Duty,
  today: time.Date,
) {
  spec before = (old shared).value
  spec since = before.stays[before.stays.size - 1].until()
  proved require shared.stays.last() is some(stay)
    and stay.wheel == wheel
    and stay.until().day_number() <= today.day_number()
    and gives(shared.value, stay.until(), tire.tread, tire.exact_diameter)
  claim identical(shared.readings, before.readings) and has_same_wheels(before, shared.value)
  claim shared.value.is_on(wheel, today)
    and gives(shared.value, today, tire.tread, tire.exact_diameter)
  claim has_worn(old tire, tire, time.days_between(since, today), nightly_wear(before, duty))

  revise(edit tire, edit shared, today, history => {
    history.run_until(today, duty)
    proof nights_wear_steadily(before, history, since, today, duty)
  })
}

// For a board that's dated ahead of the clock.
pub fn Workshop.turn_back_to(edit self, today: time.Date) {
  claim every serial, was in old @tires {
    @tires[serial]
      == Tire { ..was, tread: @tires[serial].tread, exact_diameter: @tires[serial].exact_diameter }
  }

  if time.days_between(@day, today) >= 0 { return }

  for serial, edit tire in @tires {
    invariant every other: Serial { @histories.has(other) == (old @histories).has(other) }
    invariant every other, history in @histories {
      has_same_wheels((old @histories)[other].value, history.value)
    }

    invariant every other, was in old @tires {
      (before, after, now) = ((old @histories)[other].value, @histories[other].value, @tires[other])
      if _rest.has(other) {
        now == was and identical(after, before)
      } else {
        now == Tire { ..was, tread: now.tread, exact_diameter: now.exact_diameter }
          and gives(after, today, now.tread, now.exact_diameter)
          and (@rotation.current.places[other] is not :wheel(wheel) or after.is_on(wheel, today))
      }
    }

    revise(edit tire, edit @histories[serial], today, it => it.turn_back_to(today))
  }

  @day = today
}

pub fn Workshop.as_of(self, today: time.Date) -> Workshop {
  var later = self
  later.catch_up(today)
  later
}

pub fn Workshop.date_in(self, days: Int) -> time.Date {
  @day.plus_days(days) else panic("no tire outlasts the calendar")
}
