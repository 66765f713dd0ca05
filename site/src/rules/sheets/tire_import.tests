import ../drawn { Dice, make_change }
import ../sample_sheets { csv_text, exported_rows, tire_sheet }
import ../samples { a_reading, a_tire, a_truck, a_workshop, march, on }

test "a known tire takes new measurements, but keeps its place and its repairs" {
  shop = a_workshop([("A", on(1, 3), a_tire(repairs: [:bead, :tread]))])
  sheet = tire_sheet("a,40.00r57,standard,3470,66,tread tread,T2,1\n,,,,,,,")
  updated = import_tires(shop, each(sheet, sheet.lower_ascii())).shop
  expect updated.tires["A"] == a_tire(diameter: 3470, tread: 66, repairs: [:bead, :tread, :tread])
  expect updated.current_place("A") == on(1, 3)
}

test "a sheet's new repair calls off the tire's move to the front" {
  var shop = a_workshop([("A", :rack, a_tire())])
  shop.plan_move("A", on(1, 1))
  expect import_tires(shop, tire_sheet("A,40.00R57,Standard,3500,80,Bead,,")).shop
      .planned_place("A")
    == :rack
}

test "a bad row is named by its line" {
  (row, reason) = each(
    ("a,40.00R57,Standard,3500,80,,,", "A is listed twice"),
    ("B,40.00R57,Standard,3500,80,,t1,1", "that position is taken"),
    ("B,40.00R57,Standard,3500,80,,T1,7", "the position must be from 1 to 6"),
    ("B,40.00R57,Standard,3500,,,,", "the tread must be a whole number"),
    ("B,40.00R57,Standard,350,80,,,", "the diameter must be from 1,000 to 5,000 mm"),
    ("B,40.00R57,Standard,3500,80,yes,,", "a repair must be tread, shoulder, sidewall or bead"),
  )
  text = tire_sheet("A,40.00R57,Standard,3500,80,,T1,1\n{row}")
  shop = a_workshop([])
  _ = import_tires(shop, text) catch error {
    expect error.message == "Line 3: {reason}."
    return
  }

  panic("the sheet was accepted")
}

test "an export that comes back later changes just the figures that were edited in it" (seed: u32) {
  var dice = Dice(seed)
  var shop = dice.busy_workshop()
  var rows = exported_rows(shop)
  for _ in 0..20 { _ = make_change(edit shop, dice.change(shop)) }
  shop.catch_up(shop.date_in(dice.below(60)))

  var wanted = copy shop
  for edit row in rows[1..] {
    tire = shop.tires.get(row[0]) else continue

    // A size or a type that has since been corrected would refuse the sheet.
    (row[1], row[2]) = (tire.size.label, tire.kind.label)
    if dice.one_in(3) {
      diameter = 3000 + dice.below(100)
      wanted.measure_today(row[0], none, diameter)
      row[3] = "{diameter}"
    }

    if dice.one_in(3) {
      depth = 150 + dice.below(50)
      wanted.measure_today(row[0], depth, none)
      row[4] = "{depth}"
    }
  }

  // A deleted tire's row would add it again.
  rows.retain(row => row[0] == "Serial" or shop.tires.has(row[0]))
  imported = import_tires(shop, csv_text(rows)).shop
  expect imported.histories == wanted.histories
  for serial, tire in imported.tires {
    expect tire == Tire { ..wanted.tires[serial], repairs: tire.repairs }
  }
}

test "a truck's name is the same with a no-break space after it, or its accent typed apart" {
  var shop = a_workshop([])
  id = shop.add_truck(a_truck(name: "Camión 7"))
  name = each("Camión 7\u{a0}", "Camio\u{301}n 7")
  imported = import_tires(shop, tire_sheet("A,40.00R57,Standard,3500,80,,{name},1")).shop
  expect imported.current_place("A") == on(id, 1)
}

test "a sheet's diameter is taken as typed, even if it's the same as before and the depth isn't" {
  shop = a_workshop([("A", :rack, a_tire())]).as_of(march(9))
  diameter = each(3500, 3490)
  imported = import_tires(shop, tire_sheet("A,40.00R57,Standard,{diameter},75,,,")).shop
  expect imported.tires["A"] == a_tire(diameter: diameter, tread: 75)
  expect imported.histories["A"].readings[march(9)] == a_reading(depth: 75, diameter: diameter)
  unchanged = import_tires(shop, tire_sheet("A,40.00R57,Standard,3500,80,,,")).shop
  expect unchanged.tires == shop.tires
  expect unchanged.histories["A"].readings[march(9)] == a_reading(depth: 80, diameter: 3500)
}

test "a sheet is refused exactly when a row describes another tire than its serial's" (seed: u32) {
  var dice = Dice(seed)
  shop = dice.busy_workshop()
  var rows = exported_rows(shop)
  if rows.size == 1 { return }

  // The serial is mistyped as that of another tire, which the sheet doesn't list.
  index = 1 + dice.below(rows.size - 1)
  (meant, typed) = (shop.tires[rows[index][0]], dice.pick(shop.tires.keys()))
  for edit row in rows {
    if row[0] == typed { row = [""] }
  }

  rows[index] = [typed, meant.size.label, meant.kind.label, "3000", "150", "", "", "", "", ""]
  known = shop.tires[typed]
  _ = import_tires(shop, csv_text(rows)) catch error {
    expect known.size != meant.size or known.kind != meant.kind
    expect error.message.starts_with("Line {index + 1}: {typed} ")
    for tire in [known, meant] {
      expect error.message.contains(tire.size.label) == (known.size != meant.size)
      expect error.message.contains(tire.kind.label) == (known.kind != meant.kind)
    }

    return
  }

  expect known.size == meant.size and known.kind == meant.kind
}

test "a known tire is named if its row's place isn't where it really is, and is never moved" {
  places = [on(1, 3), Place.rack, Place.scrap]
  place = places[each(0..places.size)]
  var shop = a_workshop([("A", place, a_tire())])
  shop.plan_move("A", on(2, 3))
  (cells, meant): (Str, Place?) = each(
    (" t1 , 3", some(on(1, 3))),
    ("T1,4", some(on(1, 4))),
    ("T2,3", some(on(2, 3))),
    (",", some(Place.rack)),
    (",Rack", some(Place.rack)),
    (",scrap", some(Place.scrap)),
    ("T9,3", none),
    ("T1,7", none),
    ("T1,rack", none),
  )
  imported = import_tires(shop, tire_sheet("A,40.00R57,Standard,3470,66,,{cells}"))
  expect imported.listed_elsewhere.has("A") == (meant != place)
  expect imported.shop.tires["A"] == a_tire(diameter: 3470, tread: 66)
  expect imported.shop.rotation == shop.rotation and imported.shop.trucks == shop.trucks
}
