// What's wrong with a truck, as it will be once the plan has been carried out.
import ./layout { Place }
import ./site_rules { Ban, Pairing }
import ./tire { Serial }
import ./truck { Position, Side, TruckId, Wheel, mate }
import ./wear { Outlook }
import ./workshop { Workshop }

// `due` is only a warning: the tire reaches its axle's limit in that many days.
pub type Condition = sound | due(days: Int) | past_front_limit | worn_out | banned(Ban) | empty

pub fn Condition.is_fault(self) -> Bool { self is not :sound | :due(_) }

// `drift` is only a warning: a matched pair will be out of tolerance in that many days.
pub type Finding = wheel(Position, Condition) | mismatch(Side, Pairing) | drift(Side, days: Int)

pub fn Finding.is_fault(self) -> Bool { self is not :wheel(_, :due(_)) | :drift(_, _) }

pub fn outlook_on(shop: Workshop, serial: Serial, wheel: Wheel) -> Outlook {
  rate = shop.rate_on(serial, wheel)
  wear.outlook(shop.tires[serial], shop.rules, shop.trucks[wheel.truck], wheel.position.axle, rate)
}

// What the claims mean by a tire that's fit for a wheel, written without the code's own helpers.
pub spec fn can_run(shop: Workshop, serial: Serial, wheel: Wheel) -> Bool {
  tire = shop.tires.get(serial) else return false
  truck = shop.trucks.get(wheel.truck) else return false
  tire.size == truck.size
    and if wheel.position is :left_front | :right_front {
      tire.tread > shop.rules.front_limit * 1000
        and (tire.repairs.size == 0 or not shop.rules.bans_repaired_fronts)
    } else {
      tire.tread > shop.rules.scrap_limit * 1000
    }
}

pub spec fn has_fit_tire(shop: Workshop, wheel: Wheel) -> Bool {
  shop.rotation.planned.tire_on(wheel) is some(serial) and can_run(shop, serial, wheel)
}

pub spec fn tire_beside(shop: Workshop, wheel: Wheel) -> Serial? {
  shop.rotation.planned.tire_on(Wheel { ..wheel, position: try mate(wheel.position) })
}

// How a tire would do on this wheel, leaving its mate aside.
pub fn condition_on(shop: Workshop, serial: Serial, wheel: Wheel) -> Condition {
  claim result.is_fault() == not can_run(shop, serial, wheel)

  outlook = outlook_on(shop, serial, wheel)
  if shop.ban(serial, :wheel(wheel)) is some(ban) { return :banned(ban) }
  if outlook.days_left == 0 { return :worn_out }
  if outlook.days_here == 0 { return :past_front_limit }
  if outlook.days_here <= shop.rules.notice_days { :due(outlook.days_here) } else { :sound }
}

pub fn condition_of(shop: Workshop, wheel: Wheel) -> Condition {
  claim result.is_fault() == not has_fit_tire(shop, wheel)

  condition_on(shop, shop.rotation.planned.tire_on(wheel) else return :empty, wheel)
}

// It's none unless both of the pair's wheels have tires.
pub fn pairing(shop: Workshop, truck: TruckId, side: Side) -> Pairing? {
  claim (result is none) == any position in [side.first, side.second] {
    shop.rotation.planned.tire_on(Wheel { truck, position }) is none
  }

  first = try shop.rotation.planned.tire_on(Wheel { truck, position: side.first })
  second = try shop.rotation.planned.tire_on(Wheel { truck, position: side.second })
  shop.rules.judge_pair(shop.tires[first], shop.tires[second])
}

// Any two tires that are planned side by side are judged, and by this workshop's own rules.
pub proof fn pairs_are_judged(
  shop: Workshop,
  truck: TruckId,
  side: Side,
  one: Serial,
  other: Serial,
) {
  require shop.rotation.planned.places.get(one)
    == Place.wheel(Wheel { truck, position: side.first })
  require shop.rotation.planned.places.get(other)
    == Place.wheel(Wheel { truck, position: side.second })

  spec gap = shop.tires[one].gap_to(shop.tires[other])
  claim pairing(shop, truck, side) is some(verdict)
    and verdict.gap == gap
    and verdict.is_over_tolerance == (gap > shop.rules.tolerance)
    and verdict.is_matched() == shop.rules.allows_pair(shop.tires[one], shop.tires[other])
    and findings_for(shop, truck).has(:mismatch(side, verdict)) == not verdict.is_matched()
}

// A tire that's fit for a rear wheel is `paired` if it would have a mate there.
pub type Prospect = alone(Condition) | paired(Pairing)

// A tire that crosses its own pair ends up beside the one that it displaces, if that's fit to stay.
pub spec fn new_mate(shop: Workshop, serial: Serial, wheel: Wheel) -> Serial? {
  if tire_beside(shop, wheel) != serial { return tire_beside(shop, wheel) }
  if has_fit_tire(shop, wheel) { shop.rotation.planned.tire_on(wheel) } else { none }
}

// How a tire would do if it were moved to this wheel.
pub fn prospect(shop: Workshop, serial: Serial, wheel: Wheel) -> Prospect {
  // A tire that's fit for the wheel is judged with its new mate, by this workshop's own rules.
  claim if can_run(shop, serial, wheel) and new_mate(shop, serial, wheel) is some(other) {
    result == :paired(shop.rules.judge_pair(shop.tires[serial], shop.tires[other]))
  } else {
    result is :alone(condition) and condition.is_fault() == not can_run(shop, serial, wheel)
  }

  condition = condition_on(shop, serial, wheel)
  if condition.is_fault() { return :alone(condition) }
  other = mate_after_move(shop, serial, wheel) else return :alone(condition)
  :paired(shop.rules.judge_pair(shop.tires[serial], shop.tires[other]))
}

fn mate_after_move(shop: Workshop, serial: Serial, wheel: Wheel) -> Serial? {
  beside = Wheel { ..wheel, position: try mate(wheel.position) }
  neighbor = try shop.rotation.planned.tire_on(beside)
  if neighbor != serial { return neighbor }

  // The tire is moving across its own pair, so its mate is the one that it displaces, if that
  // stays.
  displaced = try shop.rotation.planned.tire_on(wheel)
  if shop.landing(displaced, :wheel(beside)) == :rack { none } else { displaced }
}

// A wheel is listed as a fault exactly when it has no tire that's fit for it.
spec fn lists_faults(found: [Finding], shop: Workshop, truck: TruckId) -> Bool {
  every position: Position {
    is_listed = any finding in found {
      finding is :wheel(at, condition) and at == position and condition.is_fault()
    }

    is_listed == not has_fit_tire(shop, Wheel { truck, position })
  }
}

pub fn findings_for(shop: Workshop, truck: TruckId) -> List<Finding> {
  claim never panics
  claim lists_faults(result, shop, truck)
  claim every finding in result {
    if finding is :mismatch(side, pair) { pairing(shop, truck, side) == pair }
  }

  claim every side: Side {
    if pairing(shop, truck, side) is some(pair) {
      result.has(:mismatch(side, pair)) == not pair.is_matched()
    }
  }

  pair_findings(shop, truck, :left)
    + pair_findings(shop, truck, :right)
    + wheel_findings(shop, truck)
}

fn pair_findings(shop: Workshop, truck: TruckId, side: Side) -> List<Finding> {
  claim if pairing(shop, truck, side) is some(pair) and not pair.is_matched() {
    result == [Finding.mismatch(side, pair)]
  } else {
    every finding in result { finding is :drift(_, _) }
  }

  pair = pairing(shop, truck, side) else return []
  if not pair.is_matched() { return [:mismatch(side, pair)] }
  [:drift(side, drift(shop, truck, side) else return [])]
}

// When a matched pair will be out of tolerance, if that's within the notice days, and before either
// tire wears out.
fn drift(shop: Workshop, truck: TruckId, side: Side) -> Int? {
  (left, right) = (Wheel { truck, position: side.first }, Wheel { truck, position: side.second })
  (one, other) = (try shop.rotation.planned.tire_on(left), try shop.rotation.planned.tire_on(right))
  days = try wear.days_to_drift(
    shop.tires[one],
    shop.rate_on(one, left),
    shop.tires[other],
    shop.rate_on(other, right),
    shop.trucks[truck],
    shop.rules.tolerance,
  )

  life = min(outlook_on(shop, one, left).days_left, outlook_on(shop, other, right).days_left)
  if days <= shop.rules.notice_days and days < life { days } else { none }
}

fn wheel_findings(shop: Workshop, truck: TruckId) -> List<Finding> {
  claim every finding in result { finding is :wheel(_, _) }
  claim lists_faults(result, shop, truck)

  var found = List<Finding>()
  for position in Position.all {
    condition = condition_of(shop, Wheel { truck, position })
    if condition != :sound { found.push(:wheel(position, condition)) }
  }

  found
}

// Counts for the whole fleet. `faults` doesn't include the mismatches.
pub data Tally { mismatches: Int = 0, faults: Int = 0, due: Int = 0 }

pub fn Tally.problems(self) -> Int { @mismatches + @faults }

pub fn tally(shop: Workshop) -> Tally {
  var total = Tally {}
  for finding in shop.trucks.keys().flat_map(truck => findings_for(shop, truck)) {
    match finding {
      :mismatch(_, _) => total.mismatches += 1
      :wheel(_, :due(_)) | :drift(_, _) => total.due += 1
      :wheel(_, _) => total.faults += 1
    }
  }

  total
}
