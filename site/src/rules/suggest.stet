// Proposes moves that mend what's flagged. It takes the best move for one wheel or pair at a time,
// so a planner may be able to do better.
import ./findings {
  can_run, condition_of, condition_on, has_fit_tire, pairing, prospect, tire_beside,
}
import ./layout { Layout, Place }
import ./tire { Serial }
import ./truck { Position, Side, Truck, TruckId, Wheel, mate }
import ./workshop { Workshop }

part suggest_proof

// The harm that a suggestion must never do, written without the code's own `ban`.
spec fn is_repaired_on_front(shop: Workshop, serial: Serial, place: Place) -> Bool {
  is_front = place is :wheel(wheel) and wheel.position is :left_front | :right_front
  is_front and shop.rules.bans_repaired_fronts and shop.tires[serial].repairs.size > 0
}

// The tire is fit for the wheel, and matches any tire that's beside it.
spec fn suits(shop: Workshop, serial: Serial, wheel: Wheel) -> Bool {
  can_run(shop, serial, wheel)
    and if tire_beside(shop, wheel) is some(other) {
      shop.rules.allows_pair(shop.tires[serial], shop.tires[other])
    } else {
      true
    }
}

spec fn is_spare_for(shop: Workshop, serial: Serial, wheels: [Wheel]) -> Bool {
  shop.rotation.planned.places.get(serial) == Place.rack
    and condition_on(shop, serial, wheels[0]) == :sound
    and every wheel in wheels {
      shop.rotation.current.places.get(serial) != Place.wheel(wheel)
    }
}

// The spares that could go on a wheel without being flagged there, with the best first.
pub fn spares_for(shop: Workshop, wheel: Wheel) -> List<Serial> {
  claim every serial in result { not is_repaired_on_front(shop, serial, :wheel(wheel)) }

  // It has just the spares that would match the wheel's mate, by this workshop's own rules.
  claim every serial in result {
    is_spare_for(shop, serial, [wheel]) and suits(shop, serial, wheel)
  }

  claim every serial, _ in shop.tires {
    if is_spare_for(shop, serial, [wheel]) and suits(shop, serial, wheel) { result.has(serial) }
  }

  matching = sound_spares(shop, [wheel]).filter(serial => {
    if prospect(shop, serial, wheel) is :paired(pair) { pair.is_matched() } else { true }
  })

  matching.sorted_by(serial => preference(shop, serial, wheel))
}

// A tire that the plan takes off one of these wheels isn't offered back, since that would undo the
// planner's own move.
fn sound_spares(shop: Workshop, wheels: [Wheel]) -> List<Serial> {
  proved require wheels.size > 0
  claim every later, serial in result {
    every earlier in 0..later { result[earlier] != serial }
  }

  claim every serial in result { is_spare_for(shop, serial, wheels) }
  claim every serial, _ in shop.tires {
    if is_spare_for(shop, serial, wheels) { result.has(serial) }
  }

  shop.rotation.planned.tires_at(:rack).filter(serial => {
    is_coming_off = wheels.any(wheel => shop.current_place(serial) == :wheel(wheel))
    not is_coming_off and condition_on(shop, serial, wheels[0]) == :sound
  })
}

// The front gets the deepest tread. The rear gets the closest match, but uses a tire that's still
// good for the front only if it has to.
fn preference(shop: Workshop, serial: Serial, wheel: Wheel) -> (Bool, Int) {
  depth: Int = shop.tires[serial].tread
  closeness = if prospect(shop, serial, wheel) is :paired(pair) { pair.gap } else { -depth }
  (suits_front(shop, serial, wheel.truck), closeness)
}

fn suits_front(shop: Workshop, serial: Serial, truck: TruckId) -> Bool {
  condition_on(shop, serial, Wheel { truck, position: :left_front }) == :sound
}

data Move { serial: Serial, wheel: Wheel }

spec fn has_same_facts(before: Workshop, after: Workshop) -> Bool {
  identical(after.tires, before.tires)
    and identical(after.trucks, before.trucks)
    and identical(after.rotation.current, before.rotation.current)
    and after.rules == before.rules
}

spec fn is_safe_change(before: Workshop, after: Workshop) -> Bool {
  has_same_facts(before, after) and every serial, place in after.rotation.planned.places {
    before.rotation.planned.places.get(serial) == place
      or not is_repaired_on_front(after, serial, place)
  }
}

spec fn matches_mate(shop: Workshop, wheel: Wheel) -> Bool {
  one = shop.rotation.planned.tire_on(wheel) else return true
  other = tire_beside(shop, wheel) else return true
  shop.rules.allows_pair(shop.tires[one], shop.tires[other])
}

spec fn is_in_order(shop: Workshop, wheel: Wheel) -> Bool {
  has_fit_tire(shop, wheel) and matches_mate(shop, wheel)
}

// Each wheel that has changed has a tire that's fit for it, and that matches its mate.
spec fn are_changes_in_order(before: Workshop, after: Workshop) -> Bool {
  every wheel: Wheel {
    after.rotation.planned.tire_on(wheel) == before.rotation.planned.tire_on(wheel)
      or is_in_order(after, wheel)
  }
}

// No wheel has gained a fault, and no pair has become mismatched.
spec fn is_no_worse(before: Workshop, after: Workshop) -> Bool {
  every wheel: Wheel {
    (has_fit_tire(after, wheel) or not has_fit_tire(before, wheel))
      and (matches_mate(after, wheel) or not matches_mate(before, wheel))
  }
}

// Adds moves to the plan. A tire that one move frees may mend another truck, so it goes round until
// nothing changes. That ends, since each mend clears a fault and causes none.
pub fn suggest(edit shop: Workshop) {
  claim is_safe_change(old shop, shop)
  claim are_changes_in_order(old shop, shop)
  claim is_no_worse(old shop, shop)
  claim terminates

  var has_changed = true
  while has_changed {
    decreases work_left(shop) + Int(has_changed)

    spec work_at_start = work_left(shop)
    has_changed = false
    for wheel in shop.wheels().sorted_by(wheel => wheel.position.axle != :front) {
      // A round that changes anything leaves fewer wheels out of order than it found.
      invariant work_left(shop) + Int(has_changed) <= work_at_start

      spec before = shop
      if accept_all(edit shop, mend(shop, wheel)) { has_changed = true }
      proof changes_add_up(old shop, before, shop)
    }
  }

  proof changes_do_no_harm(old shop, shop)
}

fn accept_all(edit shop: Workshop, moves: [Move]) -> Bool {
  proved require moves.is_empty() or is_mend(shop, moves)
  claim is_safe_change(old shop, shop)
  claim are_changes_in_order(old shop, shop)
  claim work_left(shop) + Int(result) <= work_left(old shop)

  var has_changed = false
  spec var after_first = shop.rotation.planned
  for index, move in moves {
    invariant is_safe_change(old shop, shop)
    invariant if index == 0 { identical(shop, old shop) and not has_changed }
    invariant if index > 0 {
      has_swapped((old shop).rotation.planned, after_first, moves[0])
    }

    invariant if index == 1 { identical(after_first, shop.rotation.planned) }
    invariant if index == 2 { has_swapped(after_first, shop.rotation.planned, moves[1]) }

    if accept(edit shop, move) { has_changed = true }
    spec after_first = if index == 0 { shop.rotation.planned } else { after_first }
  }

  proof if moves.size == 1 { single_mends_help(old shop, shop, moves[0]) }
  proof if moves.size == 2 {
    double_mends_help(old shop, after_first, shop, moves[0], moves[1])
  }

  proof changes_do_no_harm(old shop, shop)
  proof mends_lower_the_count(old shop, shop, fleet_wheels(shop.trucks))
  has_changed
}

// Whatever the search proposes, only this changes the plan, and it passes over a banned move.
fn accept(edit shop: Workshop, move: Move) -> Bool {
  claim is_safe_change(old shop, shop)
  claim if can_swap(old shop, move) {
    has_swapped((old shop).rotation.planned, shop.rotation.planned, move)
  }

  if shop.ban(move.serial, :wheel(move.wheel)) is not none { return false }
  displaced = shop.rotation.planned.tire_on(move.wheel)
  {
    if displaced is some(old_tire) and shop.tires[old_tire].tread_mm() <= shop.rules.scrap_limit {
      shop.plan_move(old_tire, :scrap)
    }

    prove is_safe_change(old shop, shop)
    prove every other: Serial {
      other == displaced
        or shop.rotation.planned.places.get(other) == (old shop).rotation.planned.places.get(other)
    }

    shop.plan_move(move.serial, :wheel(move.wheel))
  } catch _ {
    panic("the tire and the wheel came from this workshop")
  }

  proof if can_swap(old shop, move) {
    places_make_a_swap((old shop).rotation.planned, shop.rotation.planned, move)
  }

  true
}

// The moves that would mend this wheel, or its pair. There are none if it's sound, or if nothing
// will do.
fn mend(shop: Workshop, wheel: Wheel) -> List<Move> {
  claim result.is_empty() or is_mend(shop, result)

  side = Side.all.first_where(side => wheel.position == side.first or wheel.position == side.second)
  if side is some(found) and mend_pair(shop, wheel.truck, found) is some(moves) { return moves }
  if not condition_of(shop, wheel).is_fault() { return [] }
  one_spare(shop, [wheel]) else []
}

fn wheels_of(truck: TruckId, side: Side) -> List<Wheel> {
  [Wheel { truck, position: side.first }, Wheel { truck, position: side.second }]
}

fn is_mismatched(shop: Workshop, truck: TruckId, side: Side) -> Bool {
  claim result == not matches_mate(shop, Wheel { truck, position: side.first })
  claim result == not matches_mate(shop, Wheel { truck, position: side.second })

  pairing(shop, truck, side) is some(pair) and not pair.is_matched()
}

// Tries the ways that take the least work first.
fn mend_pair(shop: Workshop, truck: TruckId, side: Side) -> List<Move>? {
  claim if result is some(moves) { is_mend(shop, moves) }

  wheels = wheels_of(truck, side)
  faulty = wheels.filter(wheel => condition_of(shop, wheel).is_fault())
  match faulty.size {
    0 if is_mismatched(shop, truck, side) =>
      one_spare(shop, wheels) else trade(shop, wheels) else two_spares(shop, wheels)
    0 => none
    1 => one_spare(shop, faulty) else two_spares(shop, wheels)
    else => two_spares(shop, wheels)
  }
}

// The best spare for any one of these wheels.
fn one_spare(shop: Workshop, wheels: [Wheel]) -> List<Move>? {
  claim if result is some(found) {
    found is [move]
      and wheels.has(move.wheel)
      and suits(shop, move.serial, move.wheel)
      and is_on_rack(shop, move.serial)
  }

  moves = wheels.flat_map(wheel => spares_for(shop, wheel).map(serial => Move { serial, wheel }))
  [try moves.min_by(move => preference(shop, move.serial, move.wheel))]
}

spec fn are_spare_pair(shop: Workshop, one: Serial, other: Serial, wheels: [Wheel]) -> Bool {
  one != other
    and is_spare_for(shop, one, wheels)
    and is_spare_for(shop, other, wheels)
    and shop.rules.allows_pair(shop.tires[one], shop.tires[other])
}

fn two_spares(shop: Workshop, wheels: [Wheel]) -> List<Move>? {
  proved require wheels.size == 2

  // It finds two that match by this workshop's own rules, if there are any.
  claim if result is some(moves) {
    moves is [one, other]
      and are_spare_pair(shop, one.serial, other.serial, wheels)
      and one.wheel == wheels[0]
      and other.wheel == wheels[1]
  } else {
    every one, _ in shop.tires {
      every other, _ in shop.tires { not are_spare_pair(shop, one, other, wheels) }
    }
  }

  spares =
    sound_spares(shop, wheels).sorted_by(serial => suits_front(shop, serial, wheels[0].truck))
  for index, serial in spares {
    invariant every later in 0..index {
      every earlier in 0..later {
        not shop.rules.allows_pair(shop.tires[spares[earlier]], shop.tires[spares[later]])
      }
    }

    partner = spares[..index].first_where(
      other => shop.rules.judge_pair(shop.tires[serial], shop.tires[other]).is_matched()
    )
    return [
      Move { serial: partner else continue, wheel: wheels[0] },
      Move { serial, wheel: wheels[1] },
    ]
  }

  none
}

// A swap with another mismatched pair that leaves both of them matched.
fn trade(shop: Workshop, wheels: [Wheel]) -> List<Move>? {
  proved require wheels.size == 2 and are_mates(wheels[0], wheels[1])
  claim if result is some(found) {
    found is [move]
      and wheels.has(move.wheel)
      and suits(shop, move.serial, move.wheel)
      and is_trade(shop, move)
  }

  others = shop.trucks.keys().flat_map(truck => {
    Side.all
      .filter(side => is_mismatched(shop, truck, side))
      .flat_map(side => wheels_of(truck, side))
  })

  for theirs in others.filter(wheel => not wheels.has(wheel)) {
    for ours in wheels {
      if would_match(shop, theirs, ours) and would_match(shop, ours, theirs) {
        return [Move { serial: try shop.rotation.planned.tire_on(theirs), wheel: ours }]
      }
    }
  }

  none
}

fn would_match(shop: Workshop, from: Wheel, to: Wheel) -> Bool {
  claim if not are_mates(from, to) {
    result
      == (shop.rotation.planned.tire_on(from) is some(moved)
        and suits(shop, moved, to)
        and tire_beside(shop, to) is not none)
  }

  serial = shop.rotation.planned.tire_on(from) else return false
  prospect(shop, serial, to) is :paired(pair) and pair.is_matched()
}
