// Where every tire is, either today or in a plan.
import json { Json }
import ./renaming { is_refiled, rename_key }
import ./tire { Serial }
import ./truck { TruckId, Wheel }

pub type Place = rack | scrap | wheel(Wheel)

pub fn Place.as_wheel(self) -> Wheel? {
  if self is :wheel(wheel) { wheel } else { none }
}

// Each serial is a key with one place, so there's no way to write a tire in two places, or in none.
pub type Layout { pub readonly places: Map<Serial, Place> }
  // No wheel carries two tires.
  // allow(slow-guard): a large mine has only some hundreds of wheels.
  claim every one, place in @places {
    if place is :wheel(_) {
      every other, other_place in @places { one == other or place != other_place }
    }
  }

pub Layout is Json

pub fn Layout.new() -> Layout { Layout { places: Map() } }

pub fn Layout.tire_on(self, wheel: Wheel) -> Serial? {
  claim if result is some(serial) { @places.get(serial) == Place.wheel(wheel) }
  claim if result is none {
    every _, place in @places { place != :wheel(wheel) }
  }

  for serial, place in @places {
    if place == :wheel(wheel) { return serial }
  }

  none
}

// The tire that's in the way of another's going here. The rack and the scrap bay always have room.
pub fn Layout.occupant(self, place: Place) -> Serial? { @tire_on(try place.as_wheel()) }

pub fn Layout.tires_at(self, wanted: Place) -> List<Serial> {
  claim every later, serial in result {
    every earlier in 0..later { result[earlier] != serial }
  }

  @places.filter((_, place) => place == wanted).keys()
}

// Adds a tire or moves it, and leaves all the others where they are.
pub fn Layout.put(edit self, serial: Serial, place: Place) {
  proved require @occupant(place) is none

  @places[serial] = place
}

pub fn Layout.forget(edit self, serial: Serial) { @places.swap_remove(serial) }

pub fn Layout.rename(edit self, from: Serial, to: Serial) {
  proved require not @places.has(to)
  claim is_refiled(old @places, @places, from, to)

  rename_key(edit @places, from, to)
}

// Sends all of a truck's tires to the rack.
pub fn Layout.strip(edit self, truck: TruckId) {
  for _, edit place in @places {
    if place.as_wheel()?.truck == truck { place = :rack }
  }
}
