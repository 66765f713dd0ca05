// Calling off the planned moves that an edit has forbidden.
part of workshop

// A new repair or a stricter rule can ban a move that's already planned.
fn call_off_banned_moves(
  edit rotation: Rotation,
  tires: Map<Serial, Tire>,
  trucks: Map<TruckId, Truck>,
  rules: SiteRules,
) {
  proved require every serial, _ in rotation.current.places { tires.has(serial) }
  claim identical(rotation.current, old rotation.current)
  claim identical(rotation.issued, old rotation.issued)
    or identical(rotation.issued, rotation.current)
  claim every serial, place in rotation.planned.places {
    is_settled = place == rotation.current.places[serial] or place == :rack
    is_allowed = ban_at(place, tires[serial], trucks, rules) is none
    is_settled or (old rotation.planned.places.get(serial) == place and is_allowed)
  }

  claim only_calls_off(old rotation, rotation)

  // A move that's still allowed is never called off.
  claim every serial, place in old rotation.planned.places {
    if ban_at(place, tires[serial], trucks, rules) is none
        and not (old rotation).called_off_to_rack.has(serial) {
      rotation.planned.places.get(serial) == place
    }
  }

  for serial, tire in tires {
    invariant identical(rotation.current, old rotation.current)
    invariant only_calls_off(old rotation, rotation)
    invariant identical(rotation.issued, old rotation.issued)
      or identical(rotation.issued, rotation.current)
    invariant every other, place in rotation.planned.places {
      is_settled = place == rotation.current.places[other] or place == :rack
      is_allowed = _rest.has(other) or ban_at(place, tires[other], trucks, rules) is none
      is_settled or (old rotation.planned.places.get(other) == place and is_allowed)
    }

    invariant every other, place in old rotation.planned.places {
      if ban_at(place, tires[other], trucks, rules) is none
          and not (old rotation).called_off_to_rack.has(other) {
        rotation.planned.places.get(other) == place and not rotation.called_off_to_rack.has(other)
      }
    }

    (now, wanted) = (rotation.current.places[serial], rotation.planned.places[serial])
    if wanted != now and ban_at(wanted, tire, trucks, rules) is not none {
      rotation.call_off(serial)
    }
  }
}
