// What does and doesn't change a tire's figures.
part of history

// Nothing in it is dated later.
pub spec fn History.ends_by(self, date: Date) -> Bool {
  are_all_by(@readings, date.day_number())
    and every stay in @stays { stay.ends_by(date.day_number()) }
}

// Its last stay is on this wheel, and has lasted until today.
pub spec fn History.is_on(self, wheel: Wheel, today: Date) -> Bool {
  @stays.last() is some(stay) and stay.wheel == wheel and stay.until() == today
}

pub spec fn has_added(before: History, after: History, date: Date, reading: Reading) -> Bool {
  after.stays == before.stays
    and after.readings.get(date) == reading.over(before.readings.get(date))
    and every other: Date {
      other == date or after.readings.get(other) == before.readings.get(other)
    }
}

pub spec fn has_deleted(before: History, after: History, date: Date) -> Bool {
  after.stays == before.stays and not after.readings.has(date) and every other: Date {
    other == date or after.readings.get(other) == before.readings.get(other)
  }
}

pub spec fn has_run_on(before: History, after: History, today: Date, duty: Duty) -> Bool {
  last = before.stays.size - 1
  identical(after.readings, before.readings)
    and last >= 0
    and after.stays.size == before.stays.size
    and after.stays[..last] == before.stays[..last]
    and has_run(before.stays[last], after.stays[last], today, duty)
}

spec fn wears_alike(one: History, other: History, date: Date) -> Bool {
  one.figures_on(date) == other.figures_on(date) and every stay in one.stays {
    stay.measured_rate(one.readings) == stay.measured_rate(other.readings)
  }
}

// Readings of different dates give the same figures and rates in either order.
pub proof fn order_is_ignored(
  start: History,
  first: (Date, Reading),
  second: (Date, Reading),
  between: (History, History),
  ends: (History, History),
  date: Date,
) {
  require first.0 != second.0
  require has_added(start, between.0, first.0, first.1)
    and has_added(between.0, ends.0, second.0, second.1)
  require has_added(start, between.1, second.0, second.1)
    and has_added(between.1, ends.1, first.0, first.1)
  claim wears_alike(ends.0, ends.1, date)

  same_readings_wear_alike(ends.0, ends.1, date)
}

pub proof fn deleting_undoes_adding(
  start: History,
  added: History,
  deleted: History,
  new_date: Date,
  reading: Reading,
  date: Date,
) {
  require not start.readings.has(new_date)
  require has_added(start, added, new_date, reading) and has_deleted(added, deleted, new_date)
  claim wears_alike(start, deleted, date)

  same_readings_wear_alike(start, deleted, date)
}

proof fn same_readings_wear_alike(one: History, other: History, date: Date) {
  require one.stays == other.stays
  require every day: Date { one.readings.get(day) == other.readings.get(day) }
  claim wears_alike(one, other, date)

  prove every stay in one.stays {
    stay.measured_rate(one.readings) == stay.measured_rate(other.readings)
  } by {
    rates_go_by_depths(stay, one.readings, other.readings)
  }

  latest_is_the_same(one.readings, other.readings, :diameter, date.day_number())
  tread_goes_by_depths(one, other, date.day_number())

  // The diameter also depends on the tread of the day when it was taken.
  if latest(one.readings, :diameter, date.day_number()) is some(taped) {
    tread_goes_by_depths(one, other, taped.day())
  }
}

proof fn tread_goes_by_depths(one: History, other: History, day: DayNumber) {
  require one.stays == other.stays and agree_on(one.readings, other.readings, :depth)
  claim one.tread_on(day) == other.tread_on(day)

  if latest(one.readings, :depth, day) is some(depth) {
    prove every stay in one.stays {
      stay.wear(one.readings, depth.day(), day) == stay.wear(other.readings, depth.day(), day)
    } by {
      rates_go_by_depths(stay, one.readings, other.readings)
    }
  }
}

// A diameter that's entered alone leaves the tread as it was.
pub proof fn taping_keeps_the_tread(
  before: History,
  after: History,
  date: Date,
  reading: Reading,
  today: Date,
) {
  require has_added(before, after, date, reading) and reading.depth is none
  claim if before.figures_on(today) is some(was) and after.figures_on(today) is some(now) {
    now.tread == was.tread
  }

  tread_goes_by_depths(before, after, today.day_number())
}

// On its own date, a figure is taken as it stands.
pub proof fn readings_are_believed(history: History, date: Date) {
  claim if history.readings.get(date) is some(reading)
      and history.figures_on(date) is some(figures) {
    (reading.depth is none or reading.depth == figures.tread)
      and (reading.diameter is not some(microns) or figures.diameter == microns)
  }

  claim if history.readings.get(date) is some(reading) and reading.has_both() {
    history.figures_on(date) is not none
  }

  prove every stay in history.stays {
    stay.wear(history.readings, date.day_number(), date.day_number()) == 0
  } by {
    no_nights_take_nothing(stay, history.readings, date.day_number(), date.day_number())
  }
}

proof fn fitting_takes_no_tread(before: History, after: History, date: Date) {
  require identical(after.readings, before.readings)
  require after.stays.last() is some(stay)
    and after.stays == before.stays + [stay]
    and stay.spells.size == 1
    and stay.from() == stay.until()
  claim after.figures_on(date) == before.figures_on(date)

  prove every from: DayNumber {
    every until: DayNumber { after.wear(from, until) == before.wear(from, until) }
  } by {
    no_nights_take_nothing(after.stays[after.stays.size - 1], after.readings, from, until)
  }
}

pub proof fn spares_keep_their_figures(history: History, date: Date, today: Date) {
  spec (start, end) = (date.day_number(), today.day_number())

  require history.ends_by(date) and start <= end

  claim history.figures_on(today) == history.figures_on(date) and history.ends_by(today)

  latest_stays_latest(history.readings, :depth, start, end)
  latest_stays_latest(history.readings, :diameter, start, end)
  if latest(history.readings, :depth, start) is some(depth) {
    wear_ends(history, depth.day(), date, end)
  }
}

proof fn wear_ends(history: History, from: DayNumber, date: Date, end: DayNumber) {
  require history.ends_by(date) and date.day_number() <= end
  claim history.wear(from, end) == history.wear(from, date.day_number())

  prove every stay in history.stays {
    stay.wear(history.readings, from, end) == stay.wear(history.readings, from, date.day_number())
  } by {
    wear_ends_with_the_stay(stay, history.readings, from, date.day_number(), end)
  }
}

proof fn nights_add_to_the_wear(
  before: History,
  after: History,
  date: Date,
  today: Date,
  duty: Duty,
  from: DayNumber,
  until: DayNumber,
) {
  spec last = before.stays.size - 1

  require has_run_on(before, after, today, duty)
    and before.ends_by(date)
    and before.stays[last].until() == date
  require from <= date.day_number() and until <= today.day_number()

  spec rate = before.stays[last].measured_rate(before.readings) else duty.site_rate
  spec nightly = microns_a_night(rate, duty.daily_hours)
  claim after.wear(from, until)
    == before.wear(from, until) + max(0, until - date.day_number()) * nightly

  running_adds_wear(
    before.stays[last],
    after.stays[last],
    today,
    duty,
    before.readings,
    from,
    until,
  )
  prove after.stays == before.stays[..last] + [after.stays[last]]
}

// Each night takes the same tread, at the rate of the stay, and twice as much diameter.
pub proof fn nights_wear_steadily(
  before: History,
  after: History,
  date: Date,
  today: Date,
  duty: Duty,
) {
  spec last = before.stays.size - 1
  spec (start, end) = (date.day_number(), today.day_number())

  require has_run_on(before, after, today, duty)
    and before.ends_by(date)
    and before.stays[last].until() == date

  claim after.ends_by(today)
  spec rate = before.stays[last].measured_rate(before.readings) else duty.site_rate
  spec lost = (end - start) * microns_a_night(rate, duty.daily_hours)
  claim if before.figures_on(date) is some(was) {
    after.figures_on(today) is some(now)
      and now.tread == max(0, was.tread - lost)
      and was.diameter - now.diameter == 2 * (was.tread - now.tread)
  }

  latest_stays_latest(before.readings, :depth, start, end)
  latest_stays_latest(before.readings, :diameter, start, end)
  if latest(before.readings, :depth, start) is some(depth) {
    nights_add_to_the_wear(before, after, date, today, duty, depth.day(), end)
    wear_ends(before, depth.day(), date, end)
  }

  if latest(before.readings, :diameter, start) is some(taped) {
    if latest(before.readings, :depth, taped.day()) is some(depth) {
      nights_add_to_the_wear(before, after, date, today, duty, depth.day(), taped.day())
    }
  }
}
