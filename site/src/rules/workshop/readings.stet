// Entering and deleting readings, and the figures and rates that follow from a tire's history.
part of workshop

// A tire has a measured rate only on the wheel where it really is.
pub fn Workshop.measured_rate(self, serial: Serial, wheel: Wheel) -> WearRate? {
  if @current_place(serial) != :wheel(wheel) { return none }
  history = @histories[serial]
  history.stays[history.stays.size - 1].measured_rate(history.readings)
}

pub fn Workshop.rate_on(self, serial: Serial, wheel: Wheel) -> WearRate {
  @measured_rate(serial, wheel) else @rules.rate(wheel.position.axle)
}

// Before the board knew a tire, it counts as having run as it's first recorded.
fn first_history(
  tire: Tire,
  place: Place,
  trucks: Map<TruckId, Truck>,
  rules: SiteRules,
  today: time.Date,
) -> History {
  claim is_first_history(result, tire, place, today)

  var history = History(today, Reading { depth: tire.tread, diameter: tire.exact_diameter })
  if place is :wheel(wheel) {
    history.start_stay(wheel, duty_on(wheel, trucks, rules), none, today)
  }

  proof readings_are_believed(history, today)
  history
}

// Changes a tire's history, and brings its figures into step. Other boards that share the history
// keep it as it was.
inline fn revise(
  edit tire: Tire,
  edit shared: Frozen<History>,
  today: time.Date,
  change: nonblocking fn(edit History),
) {
  shared.edit_value(change)
  refigure(edit tire, shared.value, today)
}

fn refigure(edit tire: Tire, history: History, today: time.Date) {
  proved require history.ends_by(today)
  claim tire == Tire { ..old tire, tread: tire.tread, exact_diameter: tire.exact_diameter }
  claim gives(history, today, tire.tread, tire.exact_diameter)

  figures = history.figures_on(today) else panic("a tire has a reading with both figures")
  (tire.tread, tire.exact_diameter) = (figures.tread, figures.diameter)
}

pub fn Workshop.add_reading(edit self, serial: Serial, date: time.Date, reading: Reading) {
  claim succeeds == (old @tires.has(serial) and 0 <= time.days_between(date, @day) <= 1000)
  claim if fails {
    identical(self, old self)
  } else {
    has_added((old @histories)[serial].value, @histories[serial].value, date, reading)
  }

  claim only_remeasures(old self, self, serial)

  if not @tires.has(serial) { fail Refusal.gone }
  if not can_be_dated(date, @day) { fail Refusal.bad_date }
  revise(edit @tires[serial], edit @histories[serial], @day, it => it.add_reading(date, reading))
}

// For the figures that Edit or the tire sheet changes, which may be neither.
pub fn Workshop.measure_today(edit self, serial: Serial, depth: Depth?, diameter: Diameter?) {
  claim only_remeasures(old self, self, serial)
  claim if depth is none and diameter is none { identical(self, old self) }

  // They're kept as a reading, whatever the tire already showed.
  claim if succeeds and Reading.typed(depth, diameter) is some(reading) {
    has_added((old @histories)[serial].value, @histories[serial].value, @day, reading)
  }

  claim if succeeds and diameter is some(mm) { @tires[serial].exact_diameter == mm * 1000 }
  claim if succeeds and depth is some(mm) { @tires[serial].tread == mm * 1000 }
  claim if depth is none and old @tires.has(serial) {
    @tires[serial].tread == (old @tires)[serial].tread
  }

  reading = Reading.typed(depth, diameter) else return
  @add_reading(serial, copy @day, reading)
  proof readings_are_believed(@histories[serial].value, @day)
  proof if depth is none {
    taping_keeps_the_tread(
      (old @histories)[serial].value,
      @histories[serial].value,
      @day,
      reading,
      @day,
    )
  }
}

pub fn Workshop.delete_reading(edit self, serial: Serial, date: time.Date) {
  claim succeeds == (old @tires.has(serial) and (old @histories)[serial].value.can_delete(date))
  claim if fails {
    identical(self, old self)
  } else {
    has_deleted((old @histories)[serial].value, @histories[serial].value, date)
  }

  claim only_remeasures(old self, self, serial)

  if not @tires.has(serial) { fail Refusal.gone }
  if not @histories[serial].can_delete(date) { fail Refusal.only_full_reading }
  revise(edit @tires[serial], edit @histories[serial], @day, it => it.delete_reading(date))
}
