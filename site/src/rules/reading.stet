// What a gauge and a tape said of a tire, and on which dates.
import json { Json }
import time { Date, DayNumber }
import ./tire { Depth, Diameter, Microns, microns_per_mm }

pub const max_days_back = 1000

// An older board's figures become a reading as they stand, so this can have a fraction of a
// millimeter, and be as far past a Diameter's limits as a whole tread could take it.
pub type MicronsAcross = Int where 600 * microns_per_mm <= it <= 5400 * microns_per_mm

pub data Reading { depth: Microns? = none, diameter: MicronsAcross? = none }
  where depth is not none or diameter is not none

pub Reading is Json

// It's none if both were left blank.
pub fn Reading.typed(depth: Depth?, diameter: Diameter?) -> Reading? {
  if depth is none and diameter is none { return none }
  Reading {
    depth: if depth is some(mm) { Int(mm) * microns_per_mm } else { none },
    diameter: if diameter is some(mm) { Int(mm) * microns_per_mm } else { none },
  }
}

pub fn Reading.has_both(self) -> Bool { @depth is not none and @diameter is not none }

// Entering a date again replaces only the figures that are given.
pub fn Reading.over(self, earlier: Reading?) -> Reading {
  Reading { depth: @depth else earlier?.depth, diameter: @diameter else earlier?.diameter }
}

pub fn can_be_dated(date: Date, today: Date) -> Bool {
  0 <= time.days_between(date, today) <= max_days_back
}

pub type Readings = Map<Date, Reading>

pub type Figure = depth | diameter

pub fn Reading.figure(self, figure: Figure) -> Int? {
  if figure == :depth { Int(try @depth) } else { Int(try @diameter) }
}

// One figure of a reading.
pub data Point { date: Date, microns: Int }

pub fn Point.day(self) -> DayNumber { @date.day_number() }

pub fn latest(readings: Readings, figure: Figure, until: DayNumber) -> Point? {
  var found: Point? = none
  for date, reading in readings {
    microns = reading.figure(figure) else continue
    day = date.day_number()
    if day <= until and (found is not some(best) or day > best.day()) {
      found = Point { date, microns }
    }
  }

  found
}

pub fn earliest_depth(readings: Readings, since: DayNumber) -> Point? {
  var found: Point? = none
  for date, reading in readings {
    microns = reading.figure(:depth) else continue
    day = date.day_number()
    if day >= since and (found is not some(best) or day < best.day()) {
      found = Point { date, microns }
    }
  }

  found
}
