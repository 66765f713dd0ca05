// Everything that the board knows, and what must always hold of it. This file enters, edits and
// deletes tires and trucks, and sets the rules. Each other job has a part in workshop/.
import json { Json }
import time
import unicode
import ./history {
  Figures, History, has_added, has_deleted, nights_wear_steadily, readings_are_believed,
  spares_keep_their_figures, taping_keeps_the_tread,
}
import ./job_card { Step }
import ./layout { Place }
import ./reading { Reading, can_be_dated }
import ./renaming { is_refiled, rename_key, renamed }
import ./rotation { Rotation, is_renamed, only_calls_off }
import ./site_rules { Ban, SiteRules, WearRate }
import ./stay { Duty }
import ./tire {
  Depth, Diameter, ExactDiameter, Microns, Repair, Serial, Tire, TireSize, TireType, microns_per_mm,
}
import ./truck { Position, Truck, TruckId, TruckName, Wheel, mate }
import ./wear { microns_a_night }

part workshop/calling_off, workshop/passing_time, workshop/planning, workshop/readings
part workshop/saving, workshop/serials, workshop/signing_off, workshop/specs

pub type Workshop {
  pub readonly day: time.Date,  // Every tire's wear is as it was on this day.
  pub readonly rules: SiteRules,
  pub readonly trucks: Map<TruckId, Truck>,
  pub readonly tires: Map<Serial, Tire>,
  pub readonly rotation: Rotation,
  // These are most of a board, so its copies and Undo's steps share them.
  pub readonly histories: Map<Serial, Frozen<History>>,
  // Stays name these, so their ids aren't used again.
  deleted_trucks: Map<TruckId, TruckName>,
  // Each serial that was corrected, oldest first, and the one that its tire has now.
  corrections: Map<Serial, Serial> = Map(),
}
  // Every tire has a place, and every place that's recorded is a real tire's, on a real truck.
  claim every serial, _ in @tires { @rotation.has(serial) }
  claim every serial, place in @rotation.current.places {
    @tires.has(serial) and exists(place, @trucks)
  }
  claim every _, place in @rotation.planned.places { exists(place, @trucks) }
  claim every _, place in @rotation.issued.places { exists(place, @trucks) }
  // A tire may turn out to be where it's banned, and is then flagged. But no plan moves one there.
  claim every serial, place in @rotation.planned.places {
    place == @rotation.current.places[serial]
      or ban_at(place, @tires[serial], @trucks, @rules) is none
  }
  // A tire's figures are always the ones that its readings and its stays give.
  claim every serial, tire in @tires {
    @histories.get(serial) is some(history)
      and gives(history.value, @day, tire.tread, tire.exact_diameter)
  }
  // A fitted tire's last stay is on its wheel, and has lasted until now.
  claim every serial, place in @rotation.current.places {
    if place is :wheel(wheel) { @histories[serial].value.is_on(wheel, @day) }
  }
  // Every stay is on a truck that still has a name.
  claim every _, history in @histories {
    names_known_trucks(history.value, @trucks, @deleted_trucks)
  }
  // A former serial stands for one tire that's on the board, and is no tire's serial now.
  claim every former, serial in @corrections { @tires.has(serial) and not @tires.has(former) }
  claim every method except [correct_serial, drop_former_serial, delete_tire] {
    identical(@corrections, old @corrections)
  }
  // The site's rules stay as they were set, and planning never changes where a tire really is.
  claim every method except [set_rules] { @rules == old @rules }
  claim every method except [
    add_tire,
    correct_serial,
    delete_tire,
    delete_truck,
    sign_off,
    sign_off_all,
  ] { identical(@rotation.current, old @rotation.current) }
  // Apart from these, an edit can only call moves off, and that takes no tire off for nothing.
  claim every method except [add_tire, correct_serial, delete_tire, delete_truck, plan_move] {
    only_calls_off(old @rotation, @rotation)
  }
  // No tire appears or goes missing along the way.
  claim every method except [add_tire, correct_serial, delete_tire] {
    every serial: Serial { @tires.has(serial) == (old @tires).has(serial) }
  }
  // What the planner entered about a tire stays as it is. Only its wear changes with time.
  claim every method except [
    add_tire,
    update_tire,
    correct_serial,
    delete_tire,
    add_reading,
    measure_today,
    delete_reading,
    catch_up,
    turn_back_to,
  ] { identical(@tires, old @tires) }
  // Neither planning, signing off nor time touches a reading.
  claim every method except [
    add_tire,
    correct_serial,
    delete_tire,
    add_reading,
    measure_today,
    delete_reading,
    turn_back_to,
  ] {
    every serial, _ in old @tires {
      identical(@histories[serial].readings, (old @histories)[serial].readings)
    }
  }

// `gone` is for a tire or a truck that another tab has deleted.
pub type Refusal =
  | gone
  | serial_taken
  | former_serial_of(Serial)
  | name_taken
  | wheel_taken
  | banned(Ban)
  | bad_date
  | only_full_reading

pub fn exists(place: Place, trucks: Map<TruckId, Truck>) -> Bool {
  if place is :wheel(wheel) { trucks.has(wheel.truck) } else { true }
}

pub fn ban_at(place: Place, tire: Tire, trucks: Map<TruckId, Truck>, rules: SiteRules) -> Ban? {
  wheel = try place.as_wheel()
  rules.ban(tire, try trucks.get(wheel.truck), wheel.position)
}

pub fn Workshop.new(day: time.Date) -> Workshop {
  Workshop {
    day,
    rules: SiteRules {},
    trucks: Map(),
    tires: Map(),
    rotation: Rotation(),
    histories: Map(),
    deleted_trucks: Map(),
  }
}

pub fn Workshop.current_place(self, serial: Serial) -> Place { @rotation.current.places[serial] }
pub fn Workshop.planned_place(self, serial: Serial) -> Place { @rotation.planned.places[serial] }

pub fn Workshop.is_moving(self, serial: Serial) -> Bool {
  @current_place(serial) != @planned_place(serial)
}

pub fn Workshop.wheels(self) -> List<Wheel> {
  @trucks.keys().flat_map(truck => Position.all.map(position => Wheel { truck, position }))
}

pub fn Workshop.all_places(self) -> List<Place> {
  @wheels().map(wheel => Place.wheel(wheel)) + [Place.rack, Place.scrap]
}

// The tire's figures are its first reading.
pub fn Workshop.add_tire(edit self, serial: Serial, tire: Tire, place: Place) {
  claim if old @tire_known_as(serial) is not none { fails } else { succeeds or place is :wheel(_) }
  claim if fails {
    identical(self, old self)
  } else {
    @rotation.current.places.get(serial) == place and @tires.get(serial) == tire
  }

  claim leaves_other_tires(old self, self, serial)

  if @tires.has(serial) { fail Refusal.serial_taken }
  if @corrections.get(serial) is some(owner) { fail Refusal.former_serial_of(owner) }
  if not exists(place, @trucks) { fail Refusal.gone }
  if not @rotation.has_room(place) { fail Refusal.wheel_taken }
  @histories[serial] = Frozen.of(first_history(tire, place, @trucks, @rules, @day))
  @tires[serial] = tire
  @rotation.add(serial, place)
}

pub fn Workshop.update_tire(
  edit self,
  serial: Serial,
  size: TireSize,
  kind: TireType,
  repairs: List<Repair>,
) {
  claim succeeds == old @tires.has(serial)
  claim if succeeds {
    @tires.get(serial) == Tire { ..(old @tires)[serial], size, kind, repairs }
  }

  claim every other, was in old @tires { other == serial or @tires.get(other) == was }

  if not @tires.has(serial) { fail Refusal.gone }
  @tires[serial] = Tire { ..@tires[serial], size, kind, repairs }
  call_off_banned_moves(edit @rotation, @tires, @trucks, @rules)
}

pub fn Workshop.delete_tire(edit self, serial: Serial) {
  claim not @tires.has(serial) and leaves_other_tires(old self, self, serial)

  // Its former serials go with it, and no other tire's do.
  claim every other: Serial {
    owner = old @tire_known_as(other)
    @tire_known_as(other) == if owner == serial { none } else { owner }
  }

  @tires.swap_remove(serial)
  @histories.swap_remove(serial)
  @rotation.forget(serial)
  @corrections.retain((_, now) => now != serial)
}

pub fn Workshop.add_truck(edit self, truck: Truck) -> TruckId {
  if @truck_named(truck.name) is not none { fail Refusal.name_taken }
  var id = 1
  while @trucks.has(id) or @deleted_trucks.has(id) { id += 1 }
  @trucks[id] = truck
  id
}

pub fn Workshop.update_truck(edit self, id: TruckId, truck: Truck) {
  if not @trucks.has(id) { fail Refusal.gone }
  if (@truck_named(truck.name) else id) != id { fail Refusal.name_taken }
  @trucks[id] = truck
  call_off_banned_moves(edit @rotation, @tires, @trucks, @rules)
}

// The truck's tires go to the rack.
pub fn Workshop.delete_truck(edit self, id: TruckId) {
  claim every serial, place in old @rotation.current.places {
    is_on_truck = place is :wheel(wheel) and wheel.truck == id
    @rotation.current.places.get(serial) == if is_on_truck { Place.rack } else { place }
  }

  @rotation.strip(id)
  if @trucks.swap_remove(id) is some(truck) { @deleted_trucks[id] = truck.name }
}

// For a stay's truck, which may have been deleted since.
pub fn Workshop.truck_name(self, id: TruckId) -> TruckName {
  @trucks.get(id)?.name else @deleted_trucks[id]
}

pub fn Workshop.truck_named(self, name: Str) -> TruckId? {
  @trucks.keys().first_where(id => unicode.name_key(@trucks[id].name) == unicode.name_key(name))
}

pub fn Workshop.set_rules(edit self, rules: SiteRules) {
  claim @rules == rules

  @rules = rules
  call_off_banned_moves(edit @rotation, @tires, @trucks, @rules)
}
