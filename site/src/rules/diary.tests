// A plain model of a tire's past, with a line for each night, which is written from the owner's
// rules and shares no code with the workshop. Days count from March 1, and lengths are in microns.
import json
import ./drawn { Change, Dice, make_change }
import ./layout { Place }
import ./sample_sheets { csv_text, exported_rows }
import ./samples { a_reading }
import ./sheets/tire_import { import_tires }
import ./tire { Serial }
import ./workshop { Workshop, read_backup }

// `stay` counts the tire's fittings.
data Night { day: Int, stay: Int, hours: Int, site_rate: Int }

data Diary {
  depths: Map<Int, Int> = Map(),
  diameters: Map<Int, Int> = Map(),
  nights: List<Night> = [],
  fittings: Int = 0,
  place: Place,
}

// No reading here goes further back.
const first_day = -60

fn Diary.write_nights(edit self, shop: Workshop, from: Int, until: Int) {
  wheel = @place.as_wheel() else return
  site_rate = if wheel.position.number <= 2 { shop.rules.front_wear } else { shop.rules.rear_wear }
  hours = shop.trucks[wheel.truck].daily_hours
  for day in from..until {
    @nights.push(Night { day, stay: @fittings, hours, site_rate })
  }
}

fn Diary.measured_rate(self, stay: Int) -> Int? {
  nights = @nights.filter(night => night.stay == stay)
  (fitted, removed) = ((try nights.first()).day, (try nights.last()).day + 1)
  days = @depths.keys().filter(day => fitted <= day <= removed)
  (first, last) = (try days.min(), try days.max())
  hours = nights.filter(night => first <= night.day < last).sum(night => night.hours)
  lost = @depths[first] - @depths[last]
  if hours < 500 or lost <= 0 { return none }
  (lost / hours + Int(2 * (lost % hours) >= hours)).clamp(1, 200)
}

fn last_day(figures: Map<Int, Int>, until: Int) -> Int {
  figures.keys().filter(day => day <= until).max() else panic("one reading has both")
}

fn Diary.tread(self, day: Int) -> Int {
  rates = List.filled_by(@fittings + 1, stay => @measured_rate(stay))
  gauged = last_day(@depths, day)
  var tread = @depths[gauged]
  for night in @nights {
    if gauged <= night.day < day {
      tread = max(0, tread - night.hours * (rates[night.stay] else night.site_rate))
    }
  }

  tread
}

fn Diary.diameter(self, day: Int) -> Int {
  taped = last_day(@diameters, day)
  @diameters[taped] - 2 * (@tread(taped) - @tread(day))
}

type Site { shop: Workshop, diaries: Map<Serial, Diary> = Map(), today: Int = 0 }

// Notes the tires that have been entered, moved or deleted.
fn Site.look_around(edit self) {
  @diaries.retain((serial, _) => @shop.tires.has(serial))
  for serial, tire in @shop.tires {
    place = @shop.current_place(serial)
    if edit @diaries.get(serial) is some(diary) {
      if place != diary.place { (diary.place, diary.fittings) = (place, diary.fittings + 1) }
      continue
    }

    var diary = Diary { place }
    diary.depths[@today] = tire.tread
    diary.diameters[@today] = tire.exact_diameter
    diary.write_nights(@shop, first_day, @today)
    @diaries[serial] = diary
  }
}

fn Site.wait(edit self, days: Int) {
  for _, edit diary in @diaries { diary.write_nights(@shop, @today, @today + days) }
  @shop.catch_up(@shop.date_in(days))
  @today += days
}

fn Site.change(edit self, change: Change) {
  if change is :wait(days) { return @wait(days) }
  if not make_change(edit @shop, change) { return }
  if change is :update_tire(serial, tire) {
    @diaries[serial].depths[@today] = tire.tread
    @diaries[serial].diameters[@today] = tire.exact_diameter
  }

  @look_around()
}

fn Site.add_reading(edit self, edit dice: Dice, serial: Serial) {
  day = @today - dice.pick([0, dice.below(1 - first_day)])
  depth: Int? = if dice.one_in(4) { none } else { dice.below(120) }
  diameter: Int? = if depth is none or dice.one_in(3) { 3400 + dice.below(200) } else { none }
  @shop.add_reading(
    serial,
    @shop.date_in(day - @today),
    a_reading(depth: depth, diameter: diameter),
  )
  if depth is some(mm) { @diaries[serial].depths[day] = 1000 * mm }
  if diameter is some(mm) { @diaries[serial].diameters[day] = 1000 * mm }
}

fn Site.delete_reading(edit self, edit dice: Dice, serial: Serial) {
  edit diary = @diaries[serial]
  day = dice.pick(diary.depths.keys() + diary.diameters.keys())
  date = @shop.date_in(day - @today)
  if diary.depths.keys().filter(other => diary.diameters.has(other)) == [day] {
    expect @shop.delete_reading(serial, date) fails :only_full_reading
    return
  }

  @shop.delete_reading(serial, date)
  diary.depths.swap_remove(day)
  diary.diameters.swap_remove(day)
}

// Types a new diameter, a new depth or both into some of an export's rows, and imports it.
fn Site.measure_by_sheet(edit self, edit dice: Dice) {
  var rows = exported_rows(@shop)
  for edit row in rows[1..] {
    edit diary = @diaries[row[0]]
    diameter = dice.pick([1000, 3480, 4940]) + dice.below(61)
    if dice.one_in(4) and row[3] != "{diameter}" {
      diary.diameters[@today] = 1000 * diameter
      row[3] = "{diameter}"
    }

    depth = dice.below(201)
    if dice.one_in(3) and row[4] != "{depth}" {
      diary.depths[@today] = 1000 * depth
      row[4] = "{depth}"
    }
  }

  @shop = import_tires(@shop, csv_text(rows)).shop
}

fn Site.sign_off(edit self, edit dice: Dice) {
  if dice.one_in(2) { @shop.sign_off_all() }
  for step in @shop.rotation.card() {
    if dice.one_in(2) { _ = @shop.sign_off(step) }
    @look_around()
  }
}

fn nearest(microns: Int) -> Int {
  microns.floor_div(1000) + Int(microns.floor_mod(1000) >= 500)
}

fn Site.expect_same_figures(self, edit dice: Dice) {
  for row in exported_rows(@shop)[1..] {
    (diary, tire) = (@diaries[row[0]], @shop.tires[row[0]])
    diameter = diary.diameter(@today)
    expect tire.tread == diary.tread(@today) and tire.exact_diameter == diameter
    expect row[3] == "{nearest(diameter).clamp(1000, 5000)}"
    if diary.place is :wheel(wheel) {
      expect @shop.measured_rate(row[0], wheel) == diary.measured_rate(diary.fittings)
    }

    other = dice.pick(@shop.tires.keys())
    gap = nearest((diameter - @diaries[other].diameter(@today)).abs())
    verdict = @shop.rules.judge_pair(tire, @shop.tires[other])
    expect verdict.gap == gap and verdict.is_over_tolerance == (gap > @shop.rules.tolerance)
  }
}

test "treads, diameters, gaps and rates follow the diary, whatever is done" (seed: u32) {
  set_time_limit(120s)
  var dice = Dice(seed)
  var site = Site { shop: dice.workshop() }
  site.look_around()

  for _ in 0..6 {
    site.wait(dice.pick([0, 1, dice.below(50), dice.below(200)]))
    for _ in 0..dice.below(8) { site.change(dice.change(site.shop)) }
    if dice.one_in(2) { site.measure_by_sheet(edit dice) }
    if dice.one_in(2) { site.sign_off(edit dice) }
    for serial in site.shop.tires.keys() {
      if dice.one_in(2) { site.add_reading(edit dice, serial) }
      if dice.one_in(6) { site.delete_reading(edit dice, serial) }
    }

    site.expect_same_figures(edit dice)
  }

  expect read_backup(json.encode(site.shop)) == site.shop
}
