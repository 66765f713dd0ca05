// A tire's time on one wheel, and the rate at which it wore there.
import json { Json }
import time { Date, DayNumber }
import ./reading {
  Readings, agree_on, are_all_by, earliest_depth, earliest_is_the_same, latest, latest_is_the_same,
  latest_stays_latest,
}
import ./site_rules { WearRate }
import ./truck { DailyHours, Wheel }
import ./wear { microns_a_night }

part stay_proof

const hours_to_measure = 500

// The first day of the calendar.
const long_ago: DayNumber = -719_528

// A new spell needs a night of its own, so a stay never has more. That keeps its sums within an
// Int.
const days_in_calendar = 3_652_425

// What a night on a wheel asks of a tire.
pub data Duty { daily_hours: DailyHours, site_rate: WearRate }

// Nights that all had one duty. `from` is none if they began before the board knew the tire.
pub data Spell { from: Date?, until: Date, duty: Duty }
  where from is not some(date) or date.day_number() <= until.day_number()

fn Spell.first_day(self) -> DayNumber { @from?.day_number() else long_ago }

// The microns of tread that it took between two days, at this rate or else the site's.
fn Spell.wear(self, rate: WearRate?, from: DayNumber, until: DayNumber) -> Int {
  claim never panics
  claim 0 <= result <= days_in_calendar * 24 * 200

  nights = min(Int(until), @until.day_number()) - max(Int(from), @first_day())
  max(0, nights) * microns_a_night(rate else @duty.site_rate, @duty.daily_hours)
}

// Each night is recorded as it passes, so a new duty can't reach back to earlier ones.
pub type Stay { pub readonly wheel: Wheel, pub readonly spells: List<Spell> }
  where 0 < spells.size <= days_in_calendar

pub Stay is Json

pub fn Stay.new(wheel: Wheel, duty: Duty, from: Date?, today: Date) -> Stay {
  proved require from is none or from == today

  Stay { wheel, spells: [Spell { from, until: today, duty }] }
}

pub fn Stay.from(self) -> Date? { @spells[0].from }
pub fn Stay.until(self) -> Date { @spells[@spells.size - 1].until }

pub spec fn Stay.ends_by(self, day: DayNumber) -> Bool {
  every spell in @spells { spell.until.day_number() <= day }
}

pub fn Stay.run_until(edit self, today: Date, duty: Duty) {
  proved require @until().day_number() <= today.day_number()
  claim has_run(old self, self, today, duty)

  last = @spells.size - 1
  if @spells[last].duty == duty {
    @spells[last].until = today
  } else {
    @spells.push(Spell { from: @until(), until: today, duty })
  }
}

fn Stay.wear_at(self, rate: WearRate?, from: DayNumber, until: DayNumber) -> Int {
  claim never panics
  claim 0 <= result <= days_in_calendar * days_in_calendar * 24 * 200

  @spells.sum(spell => spell.wear(rate, from, until))
}

pub fn Stay.measured_rate(self, readings: Readings) -> WearRate? {
  claim never panics

  // If the stay has no depth of its own, these two have none of its hours between them.
  first = try earliest_depth(readings, @spells[0].first_day())
  last = try latest(readings, :depth, @until().day_number())

  // At a rate of 1, each hour takes a micron.
  hours = @wear_at(1, first.day(), last.day())
  rate_between(first.microns - last.microns, hours)
}

fn rate_between(microns_lost: Int, hours: Int) -> WearRate? {
  claim (result is none) == (hours < 500 or microns_lost <= 0)

  // It's the nearest whole rate, halves up, unless that would be past a limit.
  claim if result is some(rate) {
    (rate == 1 or (2 * rate - 1) * hours <= 2 * microns_lost)
      and (rate == 200 or 2 * microns_lost < (2 * rate + 1) * hours)
  }

  if hours < hours_to_measure or microns_lost <= 0 { return none }
  ((microns_lost + hours / 2) / hours).clamp(1, 200)
}

// The site's rates on its nights, in order, and then `next`. A stay of no nights has its day's.
pub fn Stay.site_rates(self, next: WearRate?) -> List<WearRate> {
  var rates = List<WearRate>()
  for spell in @spells {
    if spell.from != spell.until and rates.last() != spell.duty.site_rate {
      rates.push(spell.duty.site_rate)
    }
  }

  if next is some(rate) and rates.last() != rate { rates.push(rate) }
  if rates.is_empty() { [@spells[0].duty.site_rate] } else { rates }
}

// The microns of tread that it took between two days.
pub fn Stay.wear(self, readings: Readings, from: DayNumber, until: DayNumber) -> Int {
  claim never panics
  claim result >= 0

  @wear_at(@measured_rate(readings), from, until)
}

// Takes back the nights after this day.
pub fn Stay.turn_back_to(edit self, today: Date) {
  claim @wheel == old @wheel and @ends_by(today.day_number())
  claim @until() == no_later((old self).until(), today)

  @spells = @spells.map(spell => Spell {
    from: if spell.from is some(from) { no_later(from, today) } else { none },
    until: no_later(spell.until, today),
    duty: spell.duty,
  })
}

fn no_later(date: Date, limit: Date) -> Date {
  if date.day_number() > limit.day_number() { limit } else { date }
}
