// Why Suggest swaps ends, and makes nothing worse. Each mend puts a wheel in order that wasn't, and
// leaves every wheel that it changes in order, so the count of those that aren't keeps falling.
part of suggest

spec fn is_on_rack(shop: Workshop, serial: Serial) -> Bool {
  shop.rotation.planned.places.get(serial) == Place.rack
}

spec fn are_mates(one: Wheel, other: Wheel) -> Bool {
  one.truck == other.truck and mate(one.position) == other.position
}

// The tire comes from another pair, which the one that it displaces suits.
spec fn is_trade(shop: Workshop, move: Move) -> Bool {
  shop.rotation.planned.places.get(move.serial) is some(:wheel(vacated))
    and vacated != move.wheel
    and not are_mates(vacated, move.wheel)
    and shop.rotation.planned.tire_on(move.wheel) is some(displaced)
    and suits(shop, displaced, vacated)
}

spec fn is_single_mend(shop: Workshop, move: Move) -> Bool {
  not is_in_order(shop, move.wheel)
    and suits(shop, move.serial, move.wheel)
    and (is_on_rack(shop, move.serial) or is_trade(shop, move))
}

spec fn is_double_mend(shop: Workshop, one: Move, other: Move) -> Bool {
  not (is_in_order(shop, one.wheel) and is_in_order(shop, other.wheel))
    and are_mates(one.wheel, other.wheel)
    and one.serial != other.serial
    and is_on_rack(shop, one.serial)
    and can_run(shop, one.serial, one.wheel)
    and is_on_rack(shop, other.serial)
    and can_run(shop, other.serial, other.wheel)
    and shop.rules.allows_pair(shop.tires[one.serial], shop.tires[other.serial])
}

spec fn is_mend(shop: Workshop, moves: [Move]) -> Bool {
  match moves {
    [move] => is_single_mend(shop, move)
    [one, other] => is_double_mend(shop, one, other)
    else => false
  }
}

// The tire is fit for the wheel. If it leaves another, the tire that it displaces is fit for that.
spec fn can_swap(shop: Workshop, move: Move) -> Bool {
  can_run(shop, move.serial, move.wheel) and every vacated: Wheel {
    if shop.rotation.planned.tire_on(vacated) == move.serial {
      shop.rotation.planned.tire_on(move.wheel) is some(displaced)
        and can_run(shop, displaced, vacated)
    }
  }
}

// The tire has changed places with whatever was on the wheel, and no other wheel has changed.
spec fn has_swapped(before: Layout, after: Layout, move: Move) -> Bool {
  every wheel: Wheel {
    after.tire_on(wheel)
      == if wheel == move.wheel {
        some(move.serial)
      } else if before.tire_on(wheel) == move.serial {
        before.tire_on(move.wheel)
      } else {
        before.tire_on(wheel)
      }
  }
}

proof fn places_make_a_swap(before: Layout, after: Layout, move: Move) {
  require before.places.has(move.serial)
  require after.places.get(move.serial) == Place.wheel(move.wheel)
  require every other: Serial {
    if other != move.serial {
      if before.places.get(other) == Place.wheel(move.wheel) {
        after.places.get(other) is some(place)
          and place.as_wheel() == before.places[move.serial].as_wheel()
      } else {
        after.places.get(other) == before.places.get(other)
      }
    }
  }

  claim has_swapped(before, after, move)
}

proof fn single_mends_help(before: Workshop, after: Workshop, move: Move) {
  require has_same_facts(before, after) and is_single_mend(before, move)
  require has_swapped(before.rotation.planned, after.rotation.planned, move)
  claim is_in_order(after, move.wheel)
  claim are_changes_in_order(before, after)
}

proof fn double_mends_help(
  before: Workshop,
  between: Layout,
  after: Workshop,
  one: Move,
  other: Move,
) {
  require has_same_facts(before, after) and is_double_mend(before, one, other)
  require has_swapped(before.rotation.planned, between, one)
  require has_swapped(between, after.rotation.planned, other)
  claim is_in_order(after, one.wheel) and is_in_order(after, other.wheel)
  claim are_changes_in_order(before, after)
}

spec fn fleet_wheels(trucks: Map<TruckId, Truck>) -> [Wheel] {
  opaque

  claim every wheel: Wheel { result.has(wheel) == trucks.has(wheel.truck) }

  trucks.keys().flat_map(truck => Position.all.map(position => Wheel { truck, position }))
}

spec fn count_out_of_order(shop: Workshop, wheels: [Wheel]) -> Int {
  opaque

  claim result >= 0

  wheels.count(wheel => not is_in_order(shop, wheel))
}

spec fn work_left(shop: Workshop) -> Int { count_out_of_order(shop, fleet_wheels(shop.trucks)) }

proof fn mends_lower_the_count(before: Workshop, after: Workshop, wheels: [Wheel]) {
  require every wheel: Wheel { is_in_order(after, wheel) or not is_in_order(before, wheel) }
  claim count_out_of_order(after, wheels) <= count_out_of_order(before, wheels)
  claim every wheel in wheels {
    if is_in_order(after, wheel) and not is_in_order(before, wheel) {
      count_out_of_order(after, wheels) < count_out_of_order(before, wheels)
    }
  }

  if wheels.size > 0 {
    mends_lower_the_count(before, after, wheels[..wheels.size - 1])
  }
}

proof fn changes_do_no_harm(before: Workshop, after: Workshop) {
  require has_same_facts(before, after) and are_changes_in_order(before, after)
  claim is_no_worse(before, after)
}

proof fn changes_add_up(start: Workshop, before: Workshop, after: Workshop) {
  require is_safe_change(start, before) and are_changes_in_order(start, before)
  require is_safe_change(before, after) and are_changes_in_order(before, after)
  claim is_safe_change(start, after)
  claim are_changes_in_order(start, after)

  changes_do_no_harm(before, after)
}
