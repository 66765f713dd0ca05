import csv
import ./drawn { Dice }
import ./example { example_workshop }
import ./findings { pairing }
import ./samples { a_tire, a_workshop, march, on }
import ./site_rules { Pairing, SiteRules }
import ./spreadsheet { export_tires, with_imported }
import ./suggest { suggest }
import ./workshop { Workshop }

// What a tape and a gauge would read, in microns. These tests keep it apart from the workshop.
data RealTire { diameter: Int, tread: Int, is_taped_today: Bool = true }

fn run_for_a_day(edit real: RealTire, shop: Workshop, serial: Serial) {
  real.is_taped_today = false
  wheel = shop.current_place(serial).as_wheel() else return
  rate = if wheel.position.number <= 2 { shop.rules.front_wear } else { shop.rules.rear_wear }
  lost = min(real.tread, rate * shop.trucks[wheel.truck].daily_hours)
  real.tread -= lost
  real.diameter -= 2 * lost
}

fn nearest(microns: Int) -> Int {
  microns.floor_div(1000) + Int(microns.floor_mod(1000) >= 500)
}

// Types a new diameter, a new depth or both into some of an export's rows, and imports it.
fn measure_some(edit shop: Workshop, edit fleet: Map<Serial, RealTire>, edit dice: Dice) {
  var rows = csv.rows(export_tires(shop), ',')
  for edit row in rows[1..] {
    edit real = fleet[row[0]]
    diameter = dice.pick([1000, 3480, 4940]) + dice.below(61)
    if dice.one_in(4) and row[3] != "{diameter}" {
      (real.diameter, real.is_taped_today) = (1000 * diameter, true)
      row[3] = "{diameter}"
    }

    depth = dice.below(201)
    if dice.one_in(3) and row[4] != "{depth}" {
      if not real.is_taped_today { real.diameter -= 2 * (real.tread - 1000 * depth) }
      real.tread = 1000 * depth
      row[4] = "{depth}"
    }
  }

  shop = with_imported(shop, rows.map(row => row.join(",")).join("\n")).shop
}

test "diameters and gaps are what a tape would read, after any wear and measuring" (seed: u32) {
  var dice = Dice(seed)
  var shop = dice.workshop()
  var fleet = Map<Serial, RealTire>()
  for serial, tire in shop.tires {
    fleet[serial] = RealTire { diameter: 1000 * tire.entered_diameter, tread: tire.tread }
  }

  for _ in 0..6 {
    days = dice.pick([0, 1, dice.below(200)])
    for serial, edit real in fleet {
      for _ in 0..days { run_for_a_day(edit real, shop, serial) }
    }

    shop.catch_up(shop.date_in(days))
    if dice.one_in(2) { measure_some(edit shop, edit fleet, edit dice) }
    if dice.one_in(2) {
      suggest(edit shop)
      if dice.one_in(2) { shop.sign_off_all() }
    }

    for row in csv.rows(export_tires(shop), ',')[1..] {
      real = fleet[row[0]]
      expect row[3] == "{nearest(real.diameter).clamp(1000, 5000)}"
      other = dice.pick(shop.tires.keys())
      gap = nearest((real.diameter - fleet[other].diameter).abs())
      verdict = shop.rules.judge_pair(shop.tires[row[0]], shop.tires[other])
      expect verdict.gap == gap and verdict.is_over_tolerance == (gap > shop.rules.tolerance)
    }
  }
}

test "a diameter and a gap round halves up" {
  (tread_lost, diameter, gap) =
    each((249, 3500, 0), (250, 3500, 1), (251, 3499, 1), (-250, 3501, 1))
  tire = Tire { ..a_tire(), tread_lost }
  expect tire.diameter() == diameter and tire.gap_to(a_tire()) == gap
}

test "a diameter stops at its limits, but the gap doesn't, so wear can't hide a mismatch" {
  shop =
    a_workshop([("A", on(1, 3), a_tire(diameter: 1000)), ("B", on(1, 4), a_tire(diameter: 1030))])
  later = shop.as_of(shop.date_in(90))
  expect later.tires.values().map(tire => Int(tire.diameter())) == [1000, 1000]
  expect later.tires["A"].gap_to(later.tires["B"]) == 30

  var tall = a_tire(diameter: 4990)
  tall.enter_depth(100, march(2))
  expect tall.diameter() == 5000
  tall.enter_depth(80, march(2))
  expect tall.diameter() == 4990
}

test "a pair that wears together is flagged on every day or on none" {
  tolerance = each(6, 7)
  var shop = example_workshop(march(1)).as_of(march(2))
  shop.set_rules(SiteRules { tolerance })
  shop.plan_move("R6G5064", on(5, 4))
  shop.sign_off_all()

  var tile_gaps = Set<Int>()
  for days in 0..=30 {
    later = shop.as_of(shop.date_in(days))
    expect pairing(later, 5, :left)
      == Pairing { gap: 7, is_over_tolerance: tolerance == 6, has_mixed_types: false }
    tile_gaps.add(later.tires["R6H5102"].diameter() - later.tires["R6G5064"].diameter())
  }

  expect tile_gaps == Set.of([6, 7])
}
