// The forms in which a board is saved, in the browser or as a backup: today's, and the one from
// before tires had readings.
part of workshop

// The calendar ends with 9999, and at the slowest wear a tire is projected to last 548 years.
const last_year = 9000

pub fn read_backup(text: Str) -> Workshop? {
  shop = try json.try_decode<Workshop>(text)
  if shop.day.year <= last_year { shop } else { none }
}

// A saved workshop that breaks any of its type's claims isn't loaded.
pub Workshop is Json {
  is_saved = true
  version = 2

  // Its figures count as a reading on its saved day.
  fn upgrade(take old: WorkshopV1) -> Workshop {
    var tires = Map<Serial, Tire>(), histories = Map<Serial, Frozen<History>>()
    for serial, saved in old.tires {
      invariant every other: Serial {
        tires.has(other) == (old.tires.has(other) and not _rest.has(other))
          and histories.has(other) == tires.has(other)
      }

      invariant every other, tire in tires {
        tire == old.tires[other].upgraded()
          and is_first_history(
            histories[other].value,
            tire,
            old.rotation.current.places[other],
            old.day,
          )
      }

      (tire, place) = (saved.upgraded(), old.rotation.current.places[serial])
      histories[serial] = Frozen.of(first_history(tire, place, old.trucks, old.rules, old.day))
      tires[serial] = tire
    }

    Workshop {
      day: old.day,
      rules: old.rules,
      trucks: old.trucks,
      tires,
      rotation: old.rotation,
      histories,
      deleted_trucks: Map(),
    }
  }
}

// These two are only read, to be upgraded.
pub data TireV1 {
  size: TireSize,
  kind: TireType,
  entered_diameter: Diameter,
  measured_on: time.Date,
  tread: Microns,
  tread_lost: Int = 0,  // Microns since the diameter was entered.
  repairs: List<Repair> = [],
} where -tread <= tread_lost <= 200 * microns_per_mm - tread

pub TireV1 is Json { entered_diameter as "diameter" }

pub fn TireV1.upgraded(self) -> Tire {
  exact_diameter = @entered_diameter * microns_per_mm - 2 * @tread_lost
  Tire { size: @size, kind: @kind, tread: @tread, exact_diameter, repairs: @repairs }
}

pub type WorkshopV1 {
  pub readonly day: time.Date,
  pub readonly rules: SiteRules,
  pub readonly trucks: Map<TruckId, Truck>,
  pub readonly tires: Map<Serial, TireV1>,
  pub readonly rotation: Rotation,
}
  claim every serial, _ in @tires { @rotation.has(serial) }
  claim every serial, place in @rotation.current.places {
    @tires.has(serial) and exists(place, @trucks)
  }
  claim every _, place in @rotation.planned.places { exists(place, @trucks) }
  claim every _, place in @rotation.issued.places { exists(place, @trucks) }
  claim every serial, place in @rotation.planned.places {
    place == @rotation.current.places[serial]
      or ban_at(place, @tires[serial].upgraded(), @trucks, @rules) is none
  }

pub WorkshopV1 is Json
