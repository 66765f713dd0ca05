// How the wear of a stay depends on its nights and on the readings.
part of stay

// The nights until today have been added, either to its last spell or as a new one.
pub spec fn has_run(before: Stay, after: Stay, today: Date, duty: Duty) -> Bool {
  last = before.spells.size - 1
  after.wheel == before.wheel
    and before.until().day_number() <= today.day_number()
    and if before.spells[last].duty == duty {
      after.spells == before.spells[..last] + [Spell { ..before.spells[last], until: today }]
    } else {
      after.spells == before.spells + [Spell { from: before.until(), until: today, duty }]
    }
}

proof fn nights_add_wear(
  before: Stay,
  after: Stay,
  today: Date,
  duty: Duty,
  rate: WearRate?,
  from: DayNumber,
  until: DayNumber,
) {
  require has_run(before, after, today, duty)

  spec nights = min(until, today.day_number()) - max(from, before.until().day_number())
  spec nightly = microns_a_night(rate else duty.site_rate, duty.daily_hours)
  claim after.wear_at(rate, from, until)
    == before.wear_at(rate, from, until) + max(0, nights) * nightly

  spec last = before.spells.size - 1
  if before.spells[last].duty == duty {
    // Counting the nights apart from their wear saves a long search.
    spec start = max(from, before.spells[last].first_day())
    spec had = max(0, min(until, before.until().day_number()) - start)
    prove before.spells[last].wear(rate, from, until) == had * nightly
    prove after.spells[last].wear(rate, from, until) == (had + max(0, nights)) * nightly
  }
}

pub proof fn no_nights_take_nothing(
  stay: Stay,
  readings: Readings,
  from: DayNumber,
  until: DayNumber,
) {
  require from == until or (stay.spells.size == 1 and stay.from() == stay.until())
  claim stay.wear(readings, from, until) == 0
}

pub proof fn wear_ends_with_the_stay(
  stay: Stay,
  readings: Readings,
  from: DayNumber,
  day: DayNumber,
  later: DayNumber,
) {
  require stay.ends_by(day) and day <= later
  claim stay.wear(readings, from, later) == stay.wear(readings, from, day)
}

pub proof fn running_keeps_the_rate(
  before: Stay,
  after: Stay,
  today: Date,
  duty: Duty,
  readings: Readings,
) {
  require has_run(before, after, today, duty) and are_all_by(readings, before.until().day_number())
  claim after.measured_rate(readings) == before.measured_rate(readings)

  prove after.until() == today and after.spells[0].from == before.spells[0].from

  latest_stays_latest(readings, :depth, before.until().day_number(), today.day_number())
  if earliest_depth(readings, before.spells[0].first_day()) is some(first) {
    if latest(readings, :depth, before.until().day_number()) is some(last) {
      nights_add_wear(before, after, today, duty, 1, first.day(), last.day())
    }
  }
}

pub proof fn running_adds_wear(
  before: Stay,
  after: Stay,
  today: Date,
  duty: Duty,
  readings: Readings,
  from: DayNumber,
  until: DayNumber,
) {
  spec start = before.until().day_number()

  require has_run(before, after, today, duty) and are_all_by(readings, start)
  require from <= start and until <= today.day_number()

  spec nightly =
    microns_a_night(before.measured_rate(readings) else duty.site_rate, duty.daily_hours)
  claim after.wear(readings, from, until)
    == before.wear(readings, from, until) + max(0, until - start) * nightly

  running_keeps_the_rate(before, after, today, duty, readings)
  nights_add_wear(before, after, today, duty, before.measured_rate(readings), from, until)
}

pub proof fn rates_go_by_depths(stay: Stay, one: Readings, other: Readings) {
  require agree_on(one, other, :depth)
  claim stay.measured_rate(one) == stay.measured_rate(other)

  earliest_is_the_same(one, other, stay.spells[0].first_day())
  latest_is_the_same(one, other, :depth, stay.until().day_number())
}
