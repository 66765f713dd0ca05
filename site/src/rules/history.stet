// A tire's readings and its stays, from which its tread and its diameter follow.
import json { Json }
import time { Date, DayNumber }
import ./reading { Figure, Point, Reading, Readings, latest }
import ./stay { Duty, Stay }
import ./tire { Microns }
import ./truck { Wheel }

// The end of the calendar.
const last_day: DayNumber = 2_932_896

pub type History { pub readonly readings: Readings, pub readonly stays: List<Stay> = [] }
  // Without this there might be no tread to count the diameter's loss from.
  claim any _, reading in @readings { reading.has_both() }

pub History is Json

pub fn History.new(today: Date, first: Reading) -> History {
  proved require first.has_both()

  var readings = Readings()
  readings[today] = first
  History { readings }
}

pub fn History.add_reading(edit self, date: Date, reading: Reading) {
  @readings[date] = reading.over(@readings.get(date))
}

pub fn History.can_delete(self, date: Date) -> Bool {
  @readings.any((other, reading) => other != date and reading.has_both())
}

pub fn History.delete_reading(edit self, date: Date) {
  proved require @can_delete(date)

  @readings.swap_remove(date)
}

// `from` is none for a tire that was on its wheel when the board first knew it.
pub fn History.start_stay(edit self, wheel: Wheel, duty: Duty, from: Date?, today: Date) {
  @stays.push(Stay(wheel, duty, from, today))
}

// A stay ends when nights are no longer added to it, so a removal has nothing to record.
pub fn History.run_until(edit self, today: Date, duty: Duty) {
  proved require @stays.size > 0

  @stays[@stays.size - 1].run_until(today, duty)
}

// What's dated later was done while the clock was wrong, so it's dated today.
pub fn History.turn_back_to(edit self, today: Date) {
  for date in @readings.keys().filter(date => date > today).sorted_by(date => date.day_number()) {
    @add_reading(today, copy @readings[date])
    @delete_reading(date)
  }

  for edit stay in @stays { stay.turn_back_to(today) }
}

fn History.tread_on(self, day: DayNumber) -> Microns? {
  depth = try latest(@readings, :depth, day)
  max(0, depth.microns - @stays.sum(stay => stay.wear(@readings, depth.day(), day)))
}

// Both are in microns.
pub data Figures { tread: Microns, diameter: Int }

// It's none before the first reading that has both.
pub fn History.figures_on(self, date: Date) -> Figures? {
  tread = try @tread_on(date.day_number())
  taped = try latest(@readings, :diameter, date.day_number())

  // Tread goes from both the top and the bottom.
  Figures { tread, diameter: taped.microns - 2 * (Int(try @tread_on(taped.day())) - tread) }
}

// The latest that was entered of this figure.
pub fn History.last(self, figure: Figure) -> Point {
  latest(@readings, figure, last_day) else panic("a tire has a reading with both figures")
}
