// A tire's time on one wheel, and the rate at which it wore there.
import json { Json }
import time { Date, DayNumber }
import ./reading { Readings, earliest_depth, latest }
import ./site_rules { WearRate }
import ./truck { DailyHours, Wheel }

const hours_to_measure = 500

// The first day of the calendar.
const long_ago: DayNumber = -719_528

// What a night on a wheel asks of a tire.
pub data Duty { daily_hours: DailyHours, site_rate: WearRate }

// Nights that all had one duty. `from` is none if they began before the board knew the tire.
pub data Spell { from: Date?, until: Date, duty: Duty }

fn Spell.first_day(self) -> DayNumber { @from?.day_number() else long_ago }

// The hours that it ran between two days.
fn Spell.hours(self, from: DayNumber, until: DayNumber) -> Int {
  nights = min(Int(until), @until.day_number()) - max(Int(from), @first_day())
  max(0, nights) * @duty.daily_hours
}

// Each night is recorded as it passes, so a new duty can't reach back to earlier ones.
pub type Stay { pub readonly wheel: Wheel, pub readonly spells: List<Spell> } where spells.size > 0

pub Stay is Json

pub fn Stay.new(wheel: Wheel, duty: Duty, from: Date?, today: Date) -> Stay {
  Stay { wheel, spells: [Spell { from, until: today, duty }] }
}

pub fn Stay.from(self) -> Date? { @spells[0].from }
pub fn Stay.until(self) -> Date { @spells[@spells.size - 1].until }

pub fn Stay.run_until(edit self, today: Date, duty: Duty) {
  last = @spells.size - 1
  if @spells[last].duty == duty {
    @spells[last].until = today
  } else {
    @spells.push(Spell { from: @until(), until: today, duty })
  }
}

fn Stay.hours(self, from: DayNumber, until: DayNumber) -> Int {
  @spells.sum(spell => spell.hours(from, until))
}

pub fn Stay.measured_rate(self, readings: Readings) -> WearRate? {
  // If the stay has no depth of its own, these two have none of its hours between them.
  first = try earliest_depth(readings, @spells[0].first_day())
  last = try latest(readings, :depth, @until().day_number())
  rate_between(first.microns - last.microns, @hours(first.day(), last.day()))
}

fn rate_between(microns_lost: Int, hours: Int) -> WearRate? {
  if hours < hours_to_measure or microns_lost <= 0 { return none }
  ((microns_lost + hours / 2) / hours).clamp(1, 200)
}

// The site's rates on its nights, in order, and then `next`. A stay of no nights has its day's.
pub fn Stay.site_rates(self, next: WearRate?) -> List<WearRate> {
  var rates = List<WearRate>()
  for spell in @spells {
    if spell.from != spell.until and rates.last() != spell.duty.site_rate {
      rates.push(spell.duty.site_rate)
    }
  }

  if next is some(rate) and rates.last() != rate { rates.push(rate) }
  if rates.is_empty() { [@spells[0].duty.site_rate] } else { rates }
}

// The microns of tread that it took between two days.
pub fn Stay.wear(self, readings: Readings, from: DayNumber, until: DayNumber) -> Int {
  measured = @measured_rate(readings)
  @spells.sum(spell => spell.hours(from, until) * (measured else spell.duty.site_rate))
}

// Takes back the nights after this day.
pub fn Stay.turn_back_to(edit self, today: Date) {
  for edit spell in @spells {
    if spell.from is some(from) and from > today { spell.from = today }
    if spell.until > today { spell.until = today }
  }
}
