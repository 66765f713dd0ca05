// A board as it was saved before tires had readings. It's only read, to be upgraded.
import json { Json }
import time
import ./rotation { Rotation }
import ./site_rules { SiteRules }
import ./tire { Diameter, Microns, Repair, Serial, Tire, TireSize, TireType, microns_per_mm }
import ./truck { Truck, TruckId }
import ./workshop { ban_at, exists }

pub data TireV1 {
  size: TireSize,
  kind: TireType,
  entered_diameter: Diameter,
  measured_on: time.Date,
  tread: Microns,
  tread_lost: Int = 0,  // Microns since the diameter was entered.
  repairs: List<Repair> = [],
} where -tread <= tread_lost <= 200 * microns_per_mm - tread

pub TireV1 is Json { entered_diameter as "diameter" }

pub fn TireV1.upgraded(self) -> Tire {
  exact_diameter = @entered_diameter * microns_per_mm - 2 * @tread_lost
  Tire { size: @size, kind: @kind, tread: @tread, exact_diameter, repairs: @repairs }
}

pub type WorkshopV1 {
  pub readonly day: time.Date,
  pub readonly rules: SiteRules,
  pub readonly trucks: Map<TruckId, Truck>,
  pub readonly tires: Map<Serial, TireV1>,
  pub readonly rotation: Rotation,
}
  claim every serial, _ in @tires { @rotation.has(serial) }
  claim every serial, place in @rotation.current.places {
    @tires.has(serial) and exists(place, @trucks)
  }
  claim every _, place in @rotation.planned.places { exists(place, @trucks) }
  claim every _, place in @rotation.issued.places { exists(place, @trucks) }
  claim every serial, place in @rotation.planned.places {
    place == @rotation.current.places[serial]
      or ban_at(place, @tires[serial].upgraded(), @trucks, @rules) is none
  }

pub WorkshopV1 is Json
