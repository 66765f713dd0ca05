// A tire's readings and its stays, from which its tread and its diameter follow.
import json { Json }
import time { Date, DayNumber }
import ./reading {
  Figure, Point, Reading, Readings, agree_on, are_all_by, latest, latest_is_the_same,
  latest_stays_latest,
}
import ./stay {
  Duty, Stay, has_run, no_nights_take_nothing, rates_go_by_depths, running_adds_wear,
  wear_ends_with_the_stay,
}
import ./tire { ExactDiameter, Microns }
import ./truck { Wheel }
import ./wear { microns_a_night }

part history_proof

// The end of the calendar.
const last_day: DayNumber = 2_932_896

pub type History { pub readonly readings: Readings, pub readonly stays: List<Stay> = [] }
  // Without this there might be no tread to count the diameter's loss from.
  claim any _, reading in @readings { reading.has_both() }

pub History is Json

pub fn History.new(today: Date, first: Reading) -> History {
  proved require first.has_both()

  var readings = Readings()
  readings[today] = first
  History { readings }
}

pub fn History.add_reading(edit self, date: Date, reading: Reading) {
  claim has_added(old self, self, date, reading)

  @readings[date] = reading.over(@readings.get(date))
}

pub fn History.can_delete(self, date: Date) -> Bool {
  @readings.any((other, reading) => other != date and reading.has_both())
}

pub fn History.delete_reading(edit self, date: Date) {
  proved require @can_delete(date)
  claim has_deleted(old self, self, date)

  @readings.swap_remove(date)
}

// `from` is none for a tire that was on its wheel when the board first knew it.
pub fn History.start_stay(edit self, wheel: Wheel, duty: Duty, from: Date?, today: Date) {
  proved require from is none or from == today
  claim identical(@readings, old @readings) and @is_on(wheel, today)
  claim if (old self).ends_by(today) { @ends_by(today) }
  claim if from == today { @figures_on(today) == (old self).figures_on(today) }
  claim every stay in @stays { stay.wheel == wheel or (old @stays).has(stay) }

  @stays.push(Stay(wheel, duty, from, today))
  proof if from == today { fitting_takes_no_tread(old self, self, today) }
}

// A stay ends when nights are no longer added to it, so a removal has nothing to record.
pub fn History.run_until(edit self, today: Date, duty: Duty) {
  proved require @stays.last() is some(stay) and stay.until().day_number() <= today.day_number()
  claim has_run_on(old self, self, today, duty)

  @stays[@stays.size - 1].run_until(today, duty)
}

// What's dated later was done while the clock was wrong, so its latest figures are dated today.
pub fn History.turn_back_to(edit self, today: Date) {
  claim @ends_by(today) and @stays.size == old @stays.size
  claim every date, reading in old @readings {
    if date.day_number() < today.day_number() { @readings.get(date) == reading }
  }

  claim every index, stay in old @stays {
    @stays[index].wheel == stay.wheel
      and if stay.until().day_number() > today.day_number() { @stays[index].until() == today }
  }

  (gauged, taped) = (@last(:depth), @last(:diameter))
  depth = if gauged.day() > today.day_number() { @readings[gauged.date].depth } else { none }
  diameter = if taped.day() > today.day_number() { @readings[taped.date].diameter } else { none }
  if depth is not none or diameter is not none { @add_reading(today, Reading { depth, diameter }) }
  prove any date, reading in @readings {
    reading.has_both() and date.day_number() <= today.day_number()
  }

  @readings.retain((date, _) => date.day_number() <= today.day_number())
  for edit stay in @stays { stay.turn_back_to(today) }
}

// The latest that was entered of this figure.
pub fn History.last(self, figure: Figure) -> Point {
  latest(@readings, figure, last_day) else panic("a tire has a reading with both figures")
}

fn History.wear(self, from: DayNumber, until: DayNumber) -> i128 {
  claim never panics
  claim result >= 0

  @stays.sum(stay => i128(stay.wear(@readings, from, until)))
}

fn History.tread_on(self, day: DayNumber) -> Microns? {
  claim never panics

  depth = try latest(@readings, :depth, day)
  Int(max(0, i128(depth.microns) - @wear(depth.day(), day)))
}

// Both are in microns.
pub data Figures { tread: Microns, diameter: ExactDiameter }

// It's none before the first reading that has both.
pub fn History.figures_on(self, date: Date) -> Figures? {
  claim never panics

  // The diameter is the latest dated one, less twice the tread that has been lost since its date.
  claim if result is some(figures) {
    latest(@readings, :diameter, date.day_number()) is some(point)
      and @tread_on(point.day()) is some(tread_then)
      and @tread_on(date.day_number()) == figures.tread
      and point.microns - figures.diameter == 2 * (tread_then - figures.tread)
  }

  tread = try @tread_on(date.day_number())
  taped = try latest(@readings, :diameter, date.day_number())

  // Tread goes from both the top and the bottom.
  Figures { tread, diameter: taped.microns - 2 * (Int(try @tread_on(taped.day())) - tread) }
}
