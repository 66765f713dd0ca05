// What a gauge and a tape said of a tire, and on which dates.
import json { Json }
import time { Date, DayNumber }
import ./tire { Depth, Diameter, Microns, microns_per_mm }

pub const max_days_back = 1000

// An older board's figures become a reading as they stand, so this can have a fraction of a
// millimeter, and be as far past a Diameter's limits as a whole tread could take it.
pub type MicronsAcross = Int where 600 * microns_per_mm <= it <= 5400 * microns_per_mm

pub data Reading { depth: Microns? = none, diameter: MicronsAcross? = none }
  where depth is not none or diameter is not none

pub Reading is Json

// It's none if both were left blank.
pub fn Reading.typed(depth: Depth?, diameter: Diameter?) -> Reading? {
  if depth is none and diameter is none { return none }
  Reading {
    depth: if depth is some(mm) { Int(mm) * microns_per_mm } else { none },
    diameter: if diameter is some(mm) { Int(mm) * microns_per_mm } else { none },
  }
}

pub fn Reading.has_both(self) -> Bool { @depth is not none and @diameter is not none }

// Entering a date again replaces only the figures that are given.
pub fn Reading.over(self, earlier: Reading?) -> Reading {
  Reading { depth: @depth else earlier?.depth, diameter: @diameter else earlier?.diameter }
}

pub fn can_be_dated(date: Date, today: Date) -> Bool {
  0 <= time.days_between(date, today) <= max_days_back
}

pub type Readings = Map<Date, Reading>

pub type Figure = depth | diameter

pub fn Reading.figure(self, figure: Figure) -> Int? {
  if figure == :depth { Int(try @depth) } else { Int(try @diameter) }
}

// One figure of a reading.
pub data Point { date: Date, microns: Int }

pub fn Point.day(self) -> DayNumber { @date.day_number() }

pub spec fn figure_of(readings: Readings, date: Date, figure: Figure) -> Int? {
  (try readings.get(date)).figure(figure)
}

pub fn latest(readings: Readings, figure: Figure, until: DayNumber) -> Point? {
  claim never panics
  claim if result is some(point) {
    figure_of(readings, point.date, figure) == point.microns and point.day() <= until
  }

  claim every date, reading in readings {
    if reading.figure(figure) is not none and date.day_number() <= until {
      result is some(point) and date.day_number() <= point.day()
    }
  }

  var found: Point? = none
  for date, reading in readings {
    microns = reading.figure(figure) else continue
    day = date.day_number()
    if day <= until and (found is not some(best) or day > best.day()) {
      found = Point { date, microns }
    }
  }

  found
}

pub fn earliest_depth(readings: Readings, since: DayNumber) -> Point? {
  claim never panics
  claim if result is some(point) {
    figure_of(readings, point.date, :depth) == point.microns and point.day() >= since
  }

  claim every date, reading in readings {
    if reading.depth is not none and date.day_number() >= since {
      result is some(point) and date.day_number() >= point.day()
    }
  }

  var found: Point? = none
  for date, reading in readings {
    microns = reading.figure(:depth) else continue
    day = date.day_number()
    if day >= since and (found is not some(best) or day < best.day()) {
      found = Point { date, microns }
    }
  }

  found
}

pub spec fn agree_on(one: Readings, other: Readings, figure: Figure) -> Bool {
  every date: Date {
    figure_of(one, date, figure) == figure_of(other, date, figure)
  }
}

// A search finds the same figure however the readings were entered, and whatever else they have.
pub proof fn latest_is_the_same(one: Readings, other: Readings, figure: Figure, until: DayNumber) {
  require agree_on(one, other, figure)
  claim latest(one, figure, until) == latest(other, figure, until)
}

pub proof fn earliest_is_the_same(one: Readings, other: Readings, since: DayNumber) {
  require agree_on(one, other, :depth)
  claim earliest_depth(one, since) == earliest_depth(other, since)
}

pub spec fn are_all_by(readings: Readings, day: DayNumber) -> Bool {
  every date, _ in readings { date.day_number() <= day }
}

pub proof fn latest_stays_latest(
  readings: Readings,
  figure: Figure,
  day: DayNumber,
  later: DayNumber,
) {
  require are_all_by(readings, day) and day <= later
  claim latest(readings, figure, later) == latest(readings, figure, day)
}
