import ./drawn { Dice, make_change }
import ./example { example_workshop }
import ./samples { a_reading, a_tire, a_truck, a_workshop, march, on }
import ./sample_sheets { csv_text, exported_rows, tire_sheet }

test "an exported fleet reads back into an empty board" {
  shop = example_workshop(march(1))
  copied = with_imported(Workshop(march(1)), export_tires(shop)).shop
  expect copied.tires == shop.tires and copied.rotation == shop.rotation
}

test "a serial that a spreadsheet would take for a number reads back" {
  shop = a_workshop([(each("007", "-5", "1E5", "3-4"), :scrap, a_tire())])
  expect with_imported(Workshop(march(1)), export_tires(shop)).shop.rotation == shop.rotation
}

test "a known tire takes new measurements, but keeps its place and its repairs" {
  shop = a_workshop([("A", on(1, 3), a_tire(repairs: [:bead, :tread]))])
  sheet = tire_sheet("a,40.00r57,standard,3470,66,tread tread,T2,1\n,,,,,,,")
  updated = with_imported(shop, each(sheet, sheet.lower_ascii())).shop
  expect updated.tires["A"] == a_tire(diameter: 3470, tread: 66, repairs: [:bead, :tread, :tread])
  expect updated.current_place("A") == on(1, 3)
}

test "a sheet's new repair calls off the tire's move to the front" {
  var shop = a_workshop([("A", :rack, a_tire())])
  shop.plan_move("A", on(1, 1))
  expect with_imported(shop, tire_sheet("A,40.00R57,Standard,3500,80,Bead,,")).shop
      .planned_place("A")
    == :rack
}

test "importing a board's own export keeps its rules, its plan and its card" (seed: u32) {
  var dice = Dice(seed)
  shop = dice.busy_workshop()
  expect with_imported(shop, export_tires(shop)) == Imported { shop, listed_elsewhere: [] }
}

test "a bad row is named by its line" {
  (row, reason) = each(
    ("a,40.00R57,Standard,3500,80,,,", "A is listed twice"),
    ("B,40.00R57,Standard,3500,80,,t1,1", "that position is taken"),
    ("B,40.00R57,Standard,3500,80,,T1,7", "the position must be from 1 to 6"),
    ("B,40.00R57,Standard,3500,,,,", "the tread must be a whole number"),
    ("B,40.00R57,Standard,350,80,,,", "the diameter must be from 1,000 to 5,000 mm"),
    ("B,40.00R57,Standard,3500,80,yes,,", "a repair must be tread, shoulder, sidewall or bead"),
  )
  text = tire_sheet("A,40.00R57,Standard,3500,80,,T1,1\n{row}")
  shop = a_workshop([])
  _ = with_imported(shop, text) catch error {
    expect error.message == "Line 3: {reason}."
    return
  }

  panic("the sheet was accepted")
}

test "an export lists a tire where it really is" {
  var shop = a_workshop([("A", on(1, 3), a_tire())])
  shop.plan_move("A", on(2, 1))
  expect export_tires(shop).lines()[1] == "A,40.00R57,Standard,3500,80,,T1,3,3500,80"
}

test "an export that comes back later changes just the figures that were edited in it" (seed: u32) {
  var dice = Dice(seed)
  var shop = dice.busy_workshop()
  var rows = exported_rows(shop)
  for _ in 0..20 { _ = make_change(edit shop, dice.change(shop)) }
  shop.catch_up(shop.date_in(dice.below(60)))

  var wanted = copy shop
  for edit row in rows[1..] {
    tire = shop.tires.get(row[0]) else continue

    // A size or a type that has since been corrected would refuse the sheet.
    (row[1], row[2]) = (tire.size.label, tire.kind.label)
    if dice.one_in(3) {
      diameter = 3000 + dice.below(100)
      wanted.measure_today(row[0], none, diameter)
      row[3] = "{diameter}"
    }

    if dice.one_in(3) {
      depth = 150 + dice.below(50)
      wanted.measure_today(row[0], depth, none)
      row[4] = "{depth}"
    }
  }

  // A deleted tire's row would add it again.
  rows.retain(row => row[0] == "Serial" or shop.tires.has(row[0]))
  imported = with_imported(shop, csv_text(rows)).shop
  expect imported.histories == wanted.histories
  for serial, tire in imported.tires {
    expect tire == Tire { ..wanted.tires[serial], repairs: tire.repairs }
  }
}

test "a truck's name is the same with a no-break space after it, or its accent typed apart" {
  var shop = a_workshop([])
  id = shop.add_truck(a_truck(name: "Camión 7"))
  name = each("Camión 7\u{a0}", "Camio\u{301}n 7")
  imported = with_imported(shop, tire_sheet("A,40.00R57,Standard,3500,80,,{name},1")).shop
  expect imported.current_place("A") == on(id, 1)
}

test "a sheet's diameter is taken as typed, even if it's the same as before and the depth isn't" {
  shop = a_workshop([("A", :rack, a_tire())]).as_of(march(9))
  diameter = each(3500, 3490)
  imported = with_imported(shop, tire_sheet("A,40.00R57,Standard,{diameter},75,,,")).shop
  expect imported.tires["A"] == a_tire(diameter: diameter, tread: 75)
  expect imported.histories["A"].readings[march(9)] == a_reading(depth: 75, diameter: diameter)
  unchanged = with_imported(shop, tire_sheet("A,40.00R57,Standard,3500,80,,,")).shop
  expect unchanged.tires == shop.tires
  expect unchanged.histories["A"].readings[march(9)] == a_reading(depth: 80, diameter: 3500)
}

test "a sheet is refused exactly when a row describes another tire than its serial's" (seed: u32) {
  var dice = Dice(seed)
  shop = dice.busy_workshop()
  var rows = exported_rows(shop)
  if rows.size == 1 { return }

  // The serial is mistyped as that of another tire, which the sheet doesn't list.
  index = 1 + dice.below(rows.size - 1)
  (meant, typed) = (shop.tires[rows[index][0]], dice.pick(shop.tires.keys()))
  for edit row in rows {
    if row[0] == typed { row = [""] }
  }

  rows[index] = [typed, meant.size.label, meant.kind.label, "3000", "150", "", "", "", "", ""]
  known = shop.tires[typed]
  _ = with_imported(shop, csv_text(rows)) catch error {
    expect known.size != meant.size or known.kind != meant.kind
    expect error.message.starts_with("Line {index + 1}: {typed} ")
    for tire in [known, meant] {
      expect error.message.contains(tire.size.label) == (known.size != meant.size)
      expect error.message.contains(tire.kind.label) == (known.kind != meant.kind)
    }

    return
  }

  expect known.size == meant.size and known.kind == meant.kind
}

test "a known tire is named if its row's place isn't where it really is, and is never moved" {
  places = [on(1, 3), Place.rack, Place.scrap]
  place = places[each(0..places.size)]
  var shop = a_workshop([("A", place, a_tire())])
  shop.plan_move("A", on(2, 3))
  (cells, meant): (Str, Place?) = each(
    (" t1 , 3", some(on(1, 3))),
    ("T1,4", some(on(1, 4))),
    ("T2,3", some(on(2, 3))),
    (",", some(Place.rack)),
    (",Rack", some(Place.rack)),
    (",scrap", some(Place.scrap)),
    ("T9,3", none),
    ("T1,7", none),
    ("T1,rack", none),
  )
  imported = with_imported(shop, tire_sheet("A,40.00R57,Standard,3470,66,,{cells}"))
  expect imported.listed_elsewhere.has("A") == (meant != place)
  expect imported.shop.tires["A"] == a_tire(diameter: 3470, tread: 66)
  expect imported.shop.rotation == shop.rotation and imported.shop.trucks == shop.trucks
}

test "a sheet of readings needs no Diameter column, and a row replaces only what it gives" {
  shop = a_workshop([("A", :rack, a_tire())]).as_of(march(9))
  first = with_readings(shop, "Tread; DATE ;serial\n78;2027-03-01; a \n;;\n75;2027-03-05;A").shop
  second = with_readings(first, "Serial,Date,Tread,Diameter\nA,2027-03-05, ,3470").shop
  expect second.histories["A"].readings.into_list() == [
    (march(1), a_reading(depth: 78, diameter: 3500)),
    (march(5), a_reading(depth: 75, diameter: 3470)),
  ]
}

test "a bad reading is named by its line" {
  (row, message) = each(
    ("B,2027-03-01,70,", "Line 3: B isn't on the board."),
    (",2027-03-01,70,", "Line 3: a serial has 1 to 20 letters, digits or hyphens."),
    ("A,2027-02-30,70,", "Line 3: the date must be written like 2027-03-26."),
    ("A,2024-06-03,70,", "Line 3: the date must be today, or up to 1,000 days earlier."),
    ("a,2024-06-04,,3500", "Line 3: A is listed twice for 2024-06-04."),
    ("A,2027-03-01,70.5,", "Line 3: the tread must be a whole number."),
    ("A,2027-03-01,201,", "Line 3: the tread must be from 0 to 200 mm."),
    ("A,2027-03-01,70,999", "Line 3: the diameter must be from 1,000 to 5,000 mm."),
    ("A,2027-03-01,,", "Line 3: a reading needs a tread or a diameter."),
    ("A,2027-03-01", "Line 3 isn't valid CSV."),
  )
  shop = a_workshop([("A", :rack, a_tire())])
  _ = with_readings(shop, "Serial,Date,Tread,Diameter\nA,2024-06-04,90,\n{row}") catch error {
    expect error.message == message
    return
  }

  panic("the sheet was accepted")
}

const export_columns = "Serial,Date,Tread,Diameter,Tread when exported,Diameter when exported"

test "a row that has only exported figures is skipped, whatever its serial or date" {
  shop = a_workshop([("A", :rack, a_tire())])
  row = each(
    "A,2027-03-01,80,3500,80,3500",
    "GONE,2027-03-01,80,3500,80,3500",
    "A/1,soon,80,3500,80,3500",
    ",,80,,80,3500",
    `A,,,"3,500",80,"3,500"`,
  )
  imported = with_readings(shop, "{export_columns}\n{row}\nA,2027-03-01,70,,,\n{row}").shop
  expect imported.histories["A"].readings.values() == [a_reading(depth: 70, diameter: 3500)]
}

test "a row with no figure refuses the sheet, even if its copies are blank too" {
  shop = a_workshop([("A", :rack, a_tire())])
  copies = each("80,3500", ",")
  expect with_readings(shop, "{export_columns}\nA,2027-03-01,,,{copies}") fails BadSheet {
    message: "Line 2: a reading needs a tread or a diameter.",
  }
}

test "the tire sheet isn't taken for a sheet of readings" {
  shop = example_workshop(march(1))
  expect with_readings(shop, export_tires(shop)) fails BadSheet {
    message: "There's no Date column.",
  }
}

test "sheets with former serials do just what they would have before the corrections" (seed: u32) {
  var dice = Dice(seed)
  shop = dice.busy_workshop()
  var rows = exported_rows(shop), readings = "Serial,Date,Tread\n"
  for edit row in rows[1..] {
    if dice.one_in(2) { (row[4], row[5]) = ("{dice.below(200)}", "bead") }
    readings.add("{row[0]},{shop.date_in(-dice.below(90))},{dice.below(200)}\n")
  }

  tires = csv_text(rows)
  var early = copy shop, late = with_readings(with_imported(shop, tires).shop, readings).shop
  for serial in shop.tires.keys() {
    for count in 0..dice.below(3) {
      (from, to): (Serial, Serial) = (serial + "X".repeat(count), serial + "X".repeat(count + 1))
      early.correct_serial(from, to)
      late.correct_serial(from, to)
    }
  }

  with_tires = with_imported(early, tires)
  with_both = with_readings(with_tires.shop, readings)
  expect with_both.shop == late

  corrected = shop.tires.keys().filter(serial => not early.tires.has(serial))
  for imported in [with_tires, with_both] {
    expect imported.former_serials.keys() == corrected
    expect imported.former_serials.all((former, now) => early.tire_known_as(former) == now)
  }
}

// Its one tire is B, and was A.
fn a_corrected_workshop() -> Workshop {
  var shop = a_workshop([("A", :rack, a_tire())])
  shop.correct_serial("A", "B")
  shop
}

test "a tire that's listed under two of its serials is listed twice" {
  shop = a_corrected_workshop()
  (first, second) = each(("A", "B"), ("B", "A"))
  rest = "40.00R57,Standard,3500,70,,,"
  expect with_imported(shop, tire_sheet("{first},{rest}\n{second},{rest}")) fails BadSheet {
    message: "Line 3: {second} is listed twice, once as {first}.",
  }

  readings = "Serial,Date,Tread\n{first},2027-02-01,90\n{second},"
  expect with_readings(shop, "{readings}2027-02-02,89").shop.histories["B"].readings.size == 3
  expect with_readings(shop, "{readings}2027-02-01,89") fails BadSheet {
    message: "Line 3: {second} is listed twice for 2027-02-01, once as {first}.",
  }
}

test "a row with a former serial is checked against its tire's type and place" {
  shop = a_corrected_workshop()
  expect with_imported(shop, tire_sheet("A,40.00R57,Cut-resistant,3500,80,,,")) fails BadSheet {
    message: "Line 2: A (now B) is Cut-resistant in the sheet, but Standard on the board.",
  }

  imported = with_imported(shop, tire_sheet("A,40.00R57,Standard,3500,80,,T1,3"))
  expect imported.shop == shop and imported.listed_elsewhere == ["B"]
  expect imported.former_serials.into_list() == [("A", "B")]
}

test "a former serial is named once, and not for a row of readings that's skipped" {
  shop = a_corrected_workshop()
  twice = with_readings(shop, "Serial,Date,Tread\nA,2027-02-01,90\nA,2027-02-02,89")
  expect twice.former_serials.into_list() == [("A", "B")]
  expect with_readings(shop, "{export_columns}\nA,2027-03-01,80,3500,80,3500") == Imported { shop }
}
