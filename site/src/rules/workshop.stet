// Everything that the board knows, and every way in which it can change.
import json { Json }
import time
import unicode
import ./history {
  Figures, History, has_added, has_deleted, nights_wear_steadily, readings_are_believed,
  spares_keep_their_figures, taping_keeps_the_tread,
}
import ./job_card { Step }
import ./layout { Place }
import ./older_board { WorkshopV1 }
import ./reading { Reading, can_be_dated }
import ./renaming { is_refiled, rename_key, renamed }
import ./rotation { Rotation, is_renamed, only_calls_off }
import ./site_rules { Ban, SiteRules, WearRate }
import ./stay { Duty }
import ./tire { Depth, Diameter, ExactDiameter, Microns, Repair, Serial, Tire, TireSize, TireType }
import ./truck { Position, Truck, TruckId, TruckName, Wheel, mate }

part workshop_proof

pub type Workshop {
  pub readonly day: time.Date,  // Every tire's wear is as it was on this day.
  pub readonly rules: SiteRules,
  pub readonly trucks: Map<TruckId, Truck>,
  pub readonly tires: Map<Serial, Tire>,
  pub readonly rotation: Rotation,
  // These are most of a board, so its copies and Undo's steps share them.
  pub readonly histories: Map<Serial, Frozen<History>>,
  // Stays name these, so their ids aren't used again.
  deleted_trucks: Map<TruckId, TruckName>,
  // Each serial that was corrected, oldest first, and the one that its tire has now.
  corrections: Map<Serial, Serial> = Map(),
}
  // Every tire has a place, and every place that's recorded is a real tire's, on a real truck.
  claim every serial, _ in @tires { @rotation.has(serial) }
  claim every serial, place in @rotation.current.places {
    @tires.has(serial) and exists(place, @trucks)
  }
  claim every _, place in @rotation.planned.places { exists(place, @trucks) }
  claim every _, place in @rotation.issued.places { exists(place, @trucks) }
  // A tire may turn out to be where it's banned, and is then flagged. But no plan moves one there.
  claim every serial, place in @rotation.planned.places {
    place == @rotation.current.places[serial]
      or ban_at(place, @tires[serial], @trucks, @rules) is none
  }
  // A tire's figures are always the ones that its readings and its stays give.
  claim every serial, tire in @tires {
    @histories.get(serial) is some(history)
      and gives(history.value, @day, tire.tread, tire.exact_diameter)
  }
  // A fitted tire's last stay is on its wheel, and has lasted until now.
  claim every serial, place in @rotation.current.places {
    if place is :wheel(wheel) { @histories[serial].value.is_on(wheel, @day) }
  }
  // Every stay is on a truck that still has a name.
  claim every _, history in @histories {
    names_known_trucks(history.value, @trucks, @deleted_trucks)
  }
  // A former serial stands for one tire that's on the board, and is no tire's serial now.
  claim every former, serial in @corrections { @tires.has(serial) and not @tires.has(former) }
  claim every method except [correct_serial, drop_former_serial, delete_tire] {
    identical(@corrections, old @corrections)
  }
  // The site's rules stay as they were set, and planning never changes where a tire really is.
  claim every method except [set_rules] { @rules == old @rules }
  claim every method except [
    add_tire,
    correct_serial,
    delete_tire,
    delete_truck,
    sign_off,
    sign_off_all,
  ] { identical(@rotation.current, old @rotation.current) }
  // Apart from these, an edit can only call moves off, and that takes no tire off for nothing.
  claim every method except [add_tire, correct_serial, delete_tire, delete_truck, plan_move] {
    only_calls_off(old @rotation, @rotation)
  }
  // No tire appears or goes missing along the way.
  claim every method except [add_tire, correct_serial, delete_tire] {
    every serial: Serial { @tires.has(serial) == (old @tires).has(serial) }
  }
  // What the planner entered about a tire stays as it is. Only its wear changes with time.
  claim every method except [
    add_tire,
    update_tire,
    correct_serial,
    delete_tire,
    add_reading,
    measure_today,
    delete_reading,
    catch_up,
    turn_back_to,
  ] { identical(@tires, old @tires) }
  // Neither planning, signing off nor time touches a reading.
  claim every method except [
    add_tire,
    correct_serial,
    delete_tire,
    add_reading,
    measure_today,
    delete_reading,
    turn_back_to,
  ] {
    every serial, _ in old @tires {
      identical(@histories[serial].readings, (old @histories)[serial].readings)
    }
  }

// A saved workshop that breaks any of these claims isn't loaded.
pub Workshop is Json {
  is_saved = true
  version = 2

  // Its figures count as a reading on its saved day.
  fn upgrade(take old: WorkshopV1) -> Workshop {
    var tires = Map<Serial, Tire>(), histories = Map<Serial, Frozen<History>>()
    for serial, saved in old.tires {
      invariant every other: Serial {
        tires.has(other) == (old.tires.has(other) and not _rest.has(other))
          and histories.has(other) == tires.has(other)
      }

      invariant every other, tire in tires {
        tire == old.tires[other].upgraded()
          and is_first_history(
            histories[other].value,
            tire,
            old.rotation.current.places[other],
            old.day,
          )
      }

      (tire, place) = (saved.upgraded(), old.rotation.current.places[serial])
      histories[serial] = Frozen.of(first_history(tire, place, old.trucks, old.rules, old.day))
      tires[serial] = tire
    }

    Workshop {
      day: old.day,
      rules: old.rules,
      trucks: old.trucks,
      tires,
      rotation: old.rotation,
      histories,
      deleted_trucks: Map(),
    }
  }
}

// The calendar ends with 9999, and at the slowest wear a tire is projected to last 548 years.
const last_year = 9000

pub fn read_backup(text: Str) -> Workshop? {
  shop = try json.try_decode<Workshop>(text)
  if shop.day.year <= last_year { shop } else { none }
}

// `gone` is for a tire or a truck that another tab has deleted.
pub type Refusal =
  | gone
  | serial_taken
  | former_serial_of(Serial)
  | name_taken
  | wheel_taken
  | banned(Ban)
  | bad_date
  | only_full_reading

pub fn exists(place: Place, trucks: Map<TruckId, Truck>) -> Bool {
  if place is :wheel(wheel) { trucks.has(wheel.truck) } else { true }
}

pub fn ban_at(place: Place, tire: Tire, trucks: Map<TruckId, Truck>, rules: SiteRules) -> Ban? {
  wheel = try place.as_wheel()
  rules.ban(tire, try trucks.get(wheel.truck), wheel.position)
}

fn duty_on(wheel: Wheel, trucks: Map<TruckId, Truck>, rules: SiteRules) -> Duty {
  Duty { daily_hours: trucks[wheel.truck].daily_hours, site_rate: rules.rate(wheel.position.axle) }
}

// Before the board knew a tire, it counts as having run as it's first recorded.
fn first_history(
  tire: Tire,
  place: Place,
  trucks: Map<TruckId, Truck>,
  rules: SiteRules,
  today: time.Date,
) -> History {
  claim is_first_history(result, tire, place, today)

  var history = History(today, Reading { depth: tire.tread, diameter: tire.exact_diameter })
  if place is :wheel(wheel) {
    history.start_stay(wheel, duty_on(wheel, trucks, rules), none, today)
  }

  proof readings_are_believed(history, today)
  history
}

fn refigure(edit tire: Tire, history: History, today: time.Date) {
  proved require history.ends_by(today)
  claim tire == Tire { ..old tire, tread: tire.tread, exact_diameter: tire.exact_diameter }
  claim gives(history, today, tire.tread, tire.exact_diameter)

  figures = history.figures_on(today) else panic("a tire has a reading with both figures")
  (tire.tread, tire.exact_diameter) = (figures.tread, figures.diameter)
}

pub fn Workshop.new(day: time.Date) -> Workshop {
  Workshop {
    day,
    rules: SiteRules {},
    trucks: Map(),
    tires: Map(),
    rotation: Rotation(),
    histories: Map(),
    deleted_trucks: Map(),
  }
}

pub fn Workshop.ban(self, serial: Serial, place: Place) -> Ban? {
  ban_at(place, @tires[serial], @trucks, @rules)
}

// The serial that a tire has now, given that one or any of its former ones.
pub fn Workshop.tire_known_as(self, serial: Serial) -> Serial? {
  if @tires.has(serial) { serial } else { @corrections.get(serial) }
}

// Oldest first.
pub fn Workshop.former_serials(self, serial: Serial) -> List<Serial> {
  claim every former: Serial {
    result.has(former) == (former != serial and @tire_known_as(former) == serial)
  }

  @corrections.filter((_, now) => now == serial).keys()
}

pub fn Workshop.current_place(self, serial: Serial) -> Place { @rotation.current.places[serial] }
pub fn Workshop.planned_place(self, serial: Serial) -> Place { @rotation.planned.places[serial] }

pub fn Workshop.is_moving(self, serial: Serial) -> Bool {
  @current_place(serial) != @planned_place(serial)
}

// A tire has a measured rate only on the wheel where it really is.
pub fn Workshop.measured_rate(self, serial: Serial, wheel: Wheel) -> WearRate? {
  if @current_place(serial) != :wheel(wheel) { return none }
  history = @histories[serial]
  history.stays[history.stays.size - 1].measured_rate(history.readings)
}

pub fn Workshop.rate_on(self, serial: Serial, wheel: Wheel) -> WearRate {
  @measured_rate(serial, wheel) else @rules.rate(wheel.position.axle)
}

pub fn Workshop.wheels(self) -> List<Wheel> {
  @trucks.keys().flat_map(truck => Position.all.map(position => Wheel { truck, position }))
}

pub fn Workshop.all_places(self) -> List<Place> {
  @wheels().map(wheel => Place.wheel(wheel)) + [Place.rack, Place.scrap]
}

spec fn leaves_other_tires(before: Workshop, after: Workshop, serial: Serial) -> Bool {
  every other: Serial {
    if other != serial {
      after.tires.get(other) == before.tires.get(other)
        and identical(after.histories.get(other), before.histories.get(other))
        and after.rotation.current.places.get(other) == before.rotation.current.places.get(other)
        and after.rotation.planned.places.get(other) == before.rotation.planned.places.get(other)
    }
  }
}

// The tire's figures are its first reading.
pub fn Workshop.add_tire(edit self, serial: Serial, tire: Tire, place: Place) {
  claim if old @tire_known_as(serial) is not none { fails } else { succeeds or place is :wheel(_) }
  claim if fails {
    identical(self, old self)
  } else {
    @rotation.current.places.get(serial) == place and @tires.get(serial) == tire
  }

  claim leaves_other_tires(old self, self, serial)

  if @tires.has(serial) { fail Refusal.serial_taken }
  if @corrections.get(serial) is some(owner) { fail Refusal.former_serial_of(owner) }
  if not exists(place, @trucks) { fail Refusal.gone }
  if not @rotation.has_room(place) { fail Refusal.wheel_taken }
  @histories[serial] = Frozen.of(first_history(tire, place, @trucks, @rules, @day))
  @tires[serial] = tire
  @rotation.add(serial, place)
}

pub fn Workshop.update_tire(
  edit self,
  serial: Serial,
  size: TireSize,
  kind: TireType,
  repairs: List<Repair>,
) {
  claim succeeds == old @tires.has(serial)
  claim if succeeds {
    @tires.get(serial) == Tire { ..(old @tires)[serial], size, kind, repairs }
  }

  claim every other, was in old @tires { other == serial or @tires.get(other) == was }

  if not @tires.has(serial) { fail Refusal.gone }
  @tires[serial] = Tire { ..@tires[serial], size, kind, repairs }
  call_off_banned_moves(edit @rotation, @tires, @trucks, @rules)
}

// Another tire's former serial is refused too, since a sheet's row could then mean either tire.
pub fn Workshop.correct_serial(edit self, from: Serial, to: Serial) {
  claim succeeds == (old @tires.has(from) and (old @tire_known_as(to) else from) == from)
  claim if fails or to == from { identical(self, old self) }
  claim if succeeds { only_renames(old self, self, from, to) }

  // A serial that stood for a tire goes on standing for that one, so no sheet's row goes astray.
  claim if succeeds {
    every serial: Serial {
      owner = old @tire_known_as(serial)
      @tire_known_as(serial) == if serial == to or owner == from { some(to) } else { owner }
    }
  }

  if not @tires.has(from) { fail Refusal.gone }
  if to == from { return }
  if @tires.has(to) { fail Refusal.serial_taken }
  if @corrections.get(to) is some(owner) and owner != from { fail Refusal.former_serial_of(owner) }

  // A backup that was edited by hand can have a history with no tire.
  @histories.swap_remove(to)
  rename_key(edit @tires, from, to)
  rename_key(edit @histories, from, to)
  @rotation.rename(from, to)
  @corrections.retain((former, _) => former != to)
  for _, edit now in @corrections { now = renamed(now, from, to) }
  @corrections[from] = to
  prove every former: Serial {
    was = (old @corrections).get(former)
    @corrections.get(former)
      == if former == to { none } else if former == from or was == from { some(to) } else { was }
  }
}

// It then stands for no tire, so any can be given it.
pub fn Workshop.drop_former_serial(edit self, former: Serial) {
  claim identical(self, Workshop { ..old self, corrections: @corrections })
  claim every serial: Serial {
    is_dropped = serial == former and not @tires.has(serial)
    @tire_known_as(serial) == if is_dropped { none } else { old @tire_known_as(serial) }
  }

  @corrections.retain((serial, _) => serial != former)
}

pub fn Workshop.add_reading(edit self, serial: Serial, date: time.Date, reading: Reading) {
  claim succeeds == (old @tires.has(serial) and 0 <= time.days_between(date, @day) <= 1000)
  claim if fails {
    identical(self, old self)
  } else {
    has_added((old @histories)[serial].value, @histories[serial].value, date, reading)
  }

  claim only_remeasures(old self, self, serial)

  if not @tires.has(serial) { fail Refusal.gone }
  if not can_be_dated(date, @day) { fail Refusal.bad_date }
  var history = copy @histories[serial].value
  history.add_reading(date, reading)
  refigure(edit @tires[serial], history, @day)
  @histories[serial] = Frozen.of(history)
}

// For the figures that Edit or the tire sheet changes, which may be neither.
pub fn Workshop.measure_today(edit self, serial: Serial, depth: Depth?, diameter: Diameter?) {
  claim only_remeasures(old self, self, serial)
  claim if depth is none and diameter is none { identical(self, old self) }

  // They're kept as a reading, whatever the tire already showed.
  claim if succeeds and Reading.typed(depth, diameter) is some(reading) {
    has_added((old @histories)[serial].value, @histories[serial].value, @day, reading)
  }

  claim if succeeds and diameter is some(mm) { @tires[serial].exact_diameter == mm * 1000 }
  claim if succeeds and depth is some(mm) { @tires[serial].tread == mm * 1000 }
  claim if depth is none and old @tires.has(serial) {
    @tires[serial].tread == (old @tires)[serial].tread
  }

  reading = Reading.typed(depth, diameter) else return
  @add_reading(serial, copy @day, reading)
  proof readings_are_believed(@histories[serial].value, @day)
  proof if depth is none {
    taping_keeps_the_tread(
      (old @histories)[serial].value,
      @histories[serial].value,
      @day,
      reading,
      @day,
    )
  }
}

pub fn Workshop.delete_reading(edit self, serial: Serial, date: time.Date) {
  claim succeeds == (old @tires.has(serial) and (old @histories)[serial].value.can_delete(date))
  claim if fails {
    identical(self, old self)
  } else {
    has_deleted((old @histories)[serial].value, @histories[serial].value, date)
  }

  claim only_remeasures(old self, self, serial)

  if not @tires.has(serial) { fail Refusal.gone }
  var history = copy @histories[serial].value
  if not history.can_delete(date) { fail Refusal.only_full_reading }
  history.delete_reading(date)
  refigure(edit @tires[serial], history, @day)
  @histories[serial] = Frozen.of(history)
}

pub fn Workshop.delete_tire(edit self, serial: Serial) {
  claim not @tires.has(serial) and leaves_other_tires(old self, self, serial)

  // Its former serials go with it, and no other tire's do.
  claim every other: Serial {
    owner = old @tire_known_as(other)
    @tire_known_as(other) == if owner == serial { none } else { owner }
  }

  @tires.swap_remove(serial)
  @histories.swap_remove(serial)
  @rotation.forget(serial)
  @corrections.retain((_, now) => now != serial)
}

pub fn Workshop.add_truck(edit self, truck: Truck) -> TruckId {
  if @truck_named(truck.name) is not none { fail Refusal.name_taken }
  var id = 1
  while @trucks.has(id) or @deleted_trucks.has(id) { id += 1 }
  @trucks[id] = truck
  id
}

pub fn Workshop.update_truck(edit self, id: TruckId, truck: Truck) {
  if not @trucks.has(id) { fail Refusal.gone }
  if (@truck_named(truck.name) else id) != id { fail Refusal.name_taken }
  @trucks[id] = truck
  call_off_banned_moves(edit @rotation, @tires, @trucks, @rules)
}

// The truck's tires go to the rack.
pub fn Workshop.delete_truck(edit self, id: TruckId) {
  claim every serial, place in old @rotation.current.places {
    is_on_truck = place is :wheel(wheel) and wheel.truck == id
    @rotation.current.places.get(serial) == if is_on_truck { Place.rack } else { place }
  }

  @rotation.strip(id)
  if @trucks.swap_remove(id) is some(truck) { @deleted_trucks[id] = truck.name }
}

// For a stay's truck, which may have been deleted since.
pub fn Workshop.truck_name(self, id: TruckId) -> TruckName {
  @trucks.get(id)?.name else @deleted_trucks[id]
}

pub fn Workshop.truck_named(self, name: Str) -> TruckId? {
  @trucks.keys().first_where(id => unicode.name_key(@trucks[id].name) == unicode.name_key(name))
}

pub fn Workshop.set_rules(edit self, rules: SiteRules) {
  claim @rules == rules

  @rules = rules
  call_off_banned_moves(edit @rotation, @tires, @trucks, @rules)
}

// A new repair or a stricter rule can ban a move that's already planned.
fn call_off_banned_moves(
  edit rotation: Rotation,
  tires: Map<Serial, Tire>,
  trucks: Map<TruckId, Truck>,
  rules: SiteRules,
) {
  proved require every serial, _ in rotation.current.places { tires.has(serial) }
  claim identical(rotation.current, old rotation.current)
  claim identical(rotation.issued, old rotation.issued)
    or identical(rotation.issued, rotation.current)
  claim every serial, place in rotation.planned.places {
    is_settled = place == rotation.current.places[serial] or place == :rack
    is_allowed = ban_at(place, tires[serial], trucks, rules) is none
    is_settled or (old rotation.planned.places.get(serial) == place and is_allowed)
  }

  claim only_calls_off(old rotation, rotation)

  // A move that's still allowed is never called off.
  claim every serial, place in old rotation.planned.places {
    if ban_at(place, tires[serial], trucks, rules) is none
        and not (old rotation).called_off.has(serial) {
      rotation.planned.places.get(serial) == place
    }
  }

  for serial, tire in tires {
    invariant identical(rotation.current, old rotation.current)
    invariant only_calls_off(old rotation, rotation)
    invariant identical(rotation.issued, old rotation.issued)
      or identical(rotation.issued, rotation.current)
    invariant every other, place in rotation.planned.places {
      is_settled = place == rotation.current.places[other] or place == :rack
      is_allowed = _rest.has(other) or ban_at(place, tires[other], trucks, rules) is none
      is_settled or (old rotation.planned.places.get(other) == place and is_allowed)
    }

    invariant every other, place in old rotation.planned.places {
      if ban_at(place, tires[other], trucks, rules) is none
          and not (old rotation).called_off.has(other) {
        rotation.planned.places.get(other) == place and not rotation.called_off.has(other)
      }
    }

    (now, wanted) = (rotation.current.places[serial], rotation.planned.places[serial])
    if wanted != now and ban_at(wanted, tire, trucks, rules) is not none {
      rotation.call_off(serial)
    }
  }
}

// Why a tire can't be planned for this place. It can always be left where it really is.
pub fn Workshop.refusal(self, serial: Serial, to: Place) -> Refusal? {
  if not @tires.has(serial) or not exists(to, @trucks) { return :gone }
  if @current_place(serial) == to { return none }
  :banned(try @ban(serial, to))
}

// Plans a tire for a place. If another tire is planned for that wheel, it makes way.
pub fn Workshop.plan_move(edit self, serial: Serial, to: Place) {
  claim fails == (old @refusal(serial, to) is not none)
  claim if fails { identical(self, old self) } else { @rotation.planned.places.get(serial) == to }
  claim identical(@rotation.current, old @rotation.current)
  claim identical(@tires, old @tires) and identical(@trucks, old @trucks)
  claim every other, place in old @rotation.planned.places {
    other == serial
      or (place == to and to is :wheel(_))
      or @rotation.planned.places.get(other) == place
  }

  claim if succeeds and old @rotation.planned.occupant(to) is some(other) and other != serial {
    @rotation.planned.places.get(other)
      == (old self).landing(other, (old self).planned_place(serial))
  }

  // A tire that makes way is never sent where it's banned.
  claim every other, place in @rotation.planned.places {
    other == serial
      or old @rotation.planned.places.get(other) == place
      or ban_at(place, @tires[other], @trucks, @rules) is none
  }

  if @refusal(serial, to) is some(refusal) { fail refusal }
  from = @planned_place(serial)
  if from == to { return }

  displaced = @rotation.planned.occupant(to) else return @rotation.plan(serial, to)
  landing = @landing(displaced, from)
  @rotation.plan(serial, :rack)
  @rotation.plan(displaced, landing)
  @rotation.plan(serial, to)
}

// A tire that makes way takes the wheel that was vacated, if it's fit to run there.
pub fn Workshop.landing(self, displaced: Serial, vacated: Place) -> Place {
  spec is_fit = vacated is :wheel(spot)
    and @tires[displaced].tread > @rules.limit(spot.position.axle) * 1000
    and @ban(displaced, vacated) is none
  claim result == if is_fit { vacated } else { :rack }

  wheel = vacated.as_wheel() else return :rack
  has_tread = @tires[displaced].tread_mm() > @rules.limit(wheel.position.axle)
  if has_tread and @ban(displaced, vacated) is none { vacated } else { :rack }
}

pub fn Workshop.clear_plan(edit self) { @rotation.clear_plan() }

pub fn Workshop.sign_off(edit self, step: Step) -> Bool {
  if not @rotation.sign_off(step) { return false }
  prove every serial, place in @rotation.current.places {
    if serial == step.serial {
      place == step.to
    } else {
      (old @rotation).current.places.get(serial) == place
    }
  }

  if step.to is :wheel(wheel) {
    start_stay(edit @histories[step.serial], wheel, duty_on(wheel, @trucks, @rules), @day)
  }

  true
}

pub fn Workshop.sign_off_all(edit self) {
  claim identical(@rotation.current, old @rotation.planned)

  for serial, place in @rotation.planned.places {
    invariant every other: Serial { @histories.has(other) == (old @histories).has(other) }
    invariant every other, was in old @histories {
      if @rotation.planned.places.get(other) is some(:wheel(wheel))
          and not _rest.has(other)
          and @rotation.current.places[other] != :wheel(wheel) {
        has_started(was.value, @histories[other].value, wheel, @day)
      } else {
        identical(@histories[other], was)
      }
    }

    if place is :wheel(wheel) and place != @rotation.current.places[serial] {
      start_stay(edit @histories[serial], wheel, duty_on(wheel, @trucks, @rules), @day)
    }
  }

  @rotation.sign_off_all()
}

fn start_stay(edit shared: Frozen<History>, wheel: Wheel, duty: Duty, today: time.Date) {
  claim has_started((old shared).value, shared.value, wheel, today)

  var history = copy shared.value
  history.start_stay(wheel, duty, today, today)
  shared = Frozen.of(history)
}

// However a plan was made, no step that's left to do puts a repaired tire on the front against the
// rules.
pub proof fn cards_keep_repairs_off_the_front(shop: Workshop, step: Step, wheel: Wheel) {
  require shop.rotation.card().has(step) and shop.rotation.progress(step) != :done
  require step.to == :wheel(wheel) and wheel.position is :left_front | :right_front
  claim if shop.rules.bans_repaired_fronts { shop.tires[step.serial].repairs.size == 0 }
}

spec fn are_side_by_side(one: Place, other: Place) -> Bool {
  one is :wheel(left)
    and other is :wheel(right)
    and left.truck == right.truck
    and mate(left.position) == right.position
}

// Wears down the fitted tires for the days that have passed.
pub fn Workshop.catch_up(edit self, today: time.Date) {
  // Time takes tread off a fitted tire, and all of that counts against its diameter. It never
  // erases a repair, or changes a spare.
  claim every serial, was in old @tires {
    now = @tires[serial]
    now == Tire { ..was, tread: now.tread, exact_diameter: now.exact_diameter }
      and now.tread <= was.tread
      and was.exact_diameter - now.exact_diameter == 2 * (was.tread - now.tread)
      and (now == was or @rotation.current.places[serial] is :wheel(_))
  }

  // Each night takes the truck's hours at the tire's own rate.
  claim every serial, place in @rotation.current.places {
    if place is :wheel(wheel) {
      nightly = @trucks[wheel.truck].daily_hours * (old self).rate_on(serial, wheel)
      @tires[serial].tread
        == max(0, (old @tires)[serial].tread - max(0, time.days_between(old @day, today)) * nightly)
    }
  }

  // Wear never changes the gap between two tires that run side by side at the same rate, while
  // both have tread.
  claim every one, place in @rotation.current.places {
    every other, other_place in @rotation.current.places {
      if are_side_by_side(place, other_place)
          and (old self).rate_now(one) == (old self).rate_now(other)
          and @tires[one].tread > 0
          and @tires[other].tread > 0 {
        @tires[one].gap_to(@tires[other]) == (old @tires)[one].gap_to((old @tires)[other])
      }
    }
  }

  if time.days_between(@day, today) <= 0 { return }

  for serial, edit tire in @tires {
    invariant every other: Serial { @histories.has(other) == (old @histories).has(other) }
    invariant every other, history in @histories {
      has_same_wheels((old @histories)[other].value, history.value)
    }

    invariant every other, was in old @tires {
      (before, after, now) = ((old @histories)[other].value, @histories[other].value, @tires[other])
      if _rest.has(other) {
        now == was and identical(after, before)
      } else {
        identical(after.readings, before.readings)
          and gives(after, today, now.tread, now.exact_diameter)
          and if @rotation.current.places[other] is :wheel(wheel) {
            after.is_on(wheel, today)
              and has_worn(
                was,
                now,
                time.days_between(@day, today),
                nightly_wear(before, duty_on(wheel, @trucks, @rules)),
              )
          } else {
            now == was
          }
      }
    }

    if @rotation.current.places[serial] is :wheel(wheel) {
      run_until(edit tire, edit @histories[serial], wheel, duty_on(wheel, @trucks, @rules), today)
    } else {
      proof spares_keep_their_figures(@histories[serial].value, @day, today)
    }
  }

  prove every serial, place in @rotation.current.places {
    if place is :wheel(wheel) {
      nightly_wear((old @histories)[serial].value, duty_on(wheel, @trucks, @rules))
        == @trucks[wheel.truck].daily_hours * (old self).rate_on(serial, wheel)
    }
  }

  @day = today
}

fn run_until(
  edit tire: Tire,
  edit shared: Frozen<History>,
  wheel: Wheel,
  duty: Duty,
  today: time.Date,
) {
  spec before = (old shared).value
  spec since = before.stays[before.stays.size - 1].until()
  proved require shared.stays.last() is some(stay)
    and stay.wheel == wheel
    and stay.until().day_number() <= today.day_number()
    and gives(shared.value, stay.until(), tire.tread, tire.exact_diameter)
  claim identical(shared.readings, before.readings) and has_same_wheels(before, shared.value)
  claim shared.value.is_on(wheel, today)
    and gives(shared.value, today, tire.tread, tire.exact_diameter)
  claim has_worn(old tire, tire, time.days_between(since, today), nightly_wear(before, duty))

  var history = copy shared.value
  history.run_until(today, duty)
  proof nights_wear_steadily(before, history, since, today, duty)
  refigure(edit tire, history, today)
  shared = Frozen.of(history)
}

// For a board that's dated ahead of the clock.
pub fn Workshop.turn_back_to(edit self, today: time.Date) {
  claim every serial, was in old @tires {
    @tires[serial]
      == Tire { ..was, tread: @tires[serial].tread, exact_diameter: @tires[serial].exact_diameter }
  }

  if time.days_between(@day, today) >= 0 { return }

  for serial, edit tire in @tires {
    invariant every other: Serial { @histories.has(other) == (old @histories).has(other) }
    invariant every other, history in @histories {
      has_same_wheels((old @histories)[other].value, history.value)
    }

    invariant every other, was in old @tires {
      (before, after, now) = ((old @histories)[other].value, @histories[other].value, @tires[other])
      if _rest.has(other) {
        now == was and identical(after, before)
      } else {
        now == Tire { ..was, tread: now.tread, exact_diameter: now.exact_diameter }
          and gives(after, today, now.tread, now.exact_diameter)
          and (@rotation.current.places[other] is not :wheel(wheel) or after.is_on(wheel, today))
      }
    }

    var history = copy @histories[serial].value
    history.turn_back_to(today)
    refigure(edit tire, history, today)
    @histories[serial] = Frozen.of(history)
  }

  @day = today
}

pub fn Workshop.as_of(self, today: time.Date) -> Workshop {
  var later = self
  later.catch_up(today)
  later
}

pub fn Workshop.date_in(self, days: Int) -> time.Date {
  @day.plus_days(days) else panic("no tire outlasts the calendar")
}
