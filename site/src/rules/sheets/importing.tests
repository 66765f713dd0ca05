// What holds of both imports: which figures become readings, and rows that have former serials.
import ../drawn { Dice }
import ../sample_sheets { csv_text, exported_rows, headings_with_copies, tire_sheet }
import ../samples { a_reading, a_tire, a_workshop }
import ./readings_import { import_readings }
import ./tire_import { import_tires }

// `reading` is the figure, if the owner's rule makes it one.
data Cells { figure: Text, exported: Text, reading: Int? }

// A figure is left alone or typed, perhaps as the day's estimate, and its copy is kept or cleared.
fn fill_in(edit dice: Dice, exported: Int, estimate: Int, other: Int, has_copies: Bool) -> Cells {
  figure = dice.pick([exported, exported, estimate, other])
  kept: Int? = if has_copies and not dice.one_in(5) { exported } else { none }
  Cells {
    figure: dice.pick<Text>(["{figure}", "{figure}", " {figure} ", "0{figure}"]),
    exported: kept.map(mm => "{mm}") else "",
    reading: if figure == kept { none } else { figure },
  }
}

// Returns the sheet, which is dated today, and gives `shop` the readings that it should bring.
fn filled_in(edit dice: Dice, take rows: List<List<Text>>, edit shop: Workshop) -> Text {
  has_copies = not dice.one_in(4)
  rows[0].push("Date")
  for edit row in rows[1..] {
    tire = copy shop.tires[row[0]]
    (some(taped), some(gauged)) = (row[3].to_int(), row[4].to_int()) else panic("it has figures")
    diameter = fill_in(edit dice, taped, tire.diameter(), 3400 + dice.below(200), has_copies)
    depth = fill_in(edit dice, gauged, tire.tread_mm(), dice.below(120), has_copies)
    (row[3], row[8]) = (diameter.figure, diameter.exported)
    (row[4], row[9]) = (depth.figure, depth.exported)

    if depth.reading is none and diameter.reading is none {
      row.push(dice.pick<Text>(["{shop.day}", "", "soon", "2099-01-01"]))
    } else {
      row.push("{shop.day}")
      reading = a_reading(depth: depth.reading, diameter: diameter.reading)
      shop.add_reading(row[0], copy shop.day, reading)
    }
  }

  if not has_copies {
    for edit row in rows { row.remove_range(8, 10) }
  }

  csv_text(rows)
}

test "in both imports, a figure becomes a reading exactly when it isn't its copy" (seed: u32) {
  var dice = Dice(seed)
  var shop = dice.busy_workshop()
  export = exported_rows(shop)
  shop.catch_up(shop.date_in(dice.pick([0, dice.below(90)])))
  dice.gauge(edit shop)

  var wanted = copy shop
  sheet = filled_in(edit dice, export, edit wanted)
  expect import_readings(shop, sheet).shop == wanted
  expect import_tires(shop, sheet).shop == wanted
}

test "sheets with former serials do just what they would have before the corrections" (seed: u32) {
  var dice = Dice(seed)
  shop = dice.busy_workshop()
  var rows = exported_rows(shop), readings = "Serial,Date,Tread\n"
  for edit row in rows[1..] {
    if dice.one_in(2) { (row[4], row[5]) = ("{dice.below(200)}", "bead") }
    readings.add("{row[0]},{shop.date_in(-dice.below(90))},{dice.below(200)}\n")
  }

  tires = csv_text(rows)
  var early = copy shop, late = import_readings(import_tires(shop, tires).shop, readings).shop
  for serial in shop.tires.keys() {
    for count in 0..dice.below(3) {
      (from, to): (Serial, Serial) = (serial + "X".repeat(count), serial + "X".repeat(count + 1))
      early.correct_serial(from, to)
      late.correct_serial(from, to)
    }
  }

  with_tires = import_tires(early, tires)
  with_both = import_readings(with_tires.shop, readings)
  expect with_both.shop == late

  corrected = shop.tires.keys().filter(serial => not early.tires.has(serial))
  for imported in [with_tires, with_both] {
    expect imported.former_serials.keys() == corrected
    expect imported.former_serials.all((former, now) => early.tire_known_as(former) == now)
  }
}

// Its one tire is B, and was A.
fn a_corrected_workshop() -> Workshop {
  var shop = a_workshop([("A", :rack, a_tire())])
  shop.correct_serial("A", "B")
  shop
}

test "a tire that's listed under two of its serials is listed twice" {
  shop = a_corrected_workshop()
  (first, second) = each(("A", "B"), ("B", "A"))
  rest = "40.00R57,Standard,3500,70,,,"
  expect import_tires(shop, tire_sheet("{first},{rest}\n{second},{rest}")) fails BadSheet {
    message: "Line 3: {second} is listed twice, once as {first}.",
  }

  readings = "Serial,Date,Tread\n{first},2027-02-01,90\n{second},"
  expect import_readings(shop, "{readings}2027-02-02,89").shop.histories["B"].readings.size == 3
  expect import_readings(shop, "{readings}2027-02-01,89") fails BadSheet {
    message: "Line 3: {second} is listed twice for 2027-02-01, once as {first}.",
  }
}

test "a row with a former serial is checked against its tire's type and place" {
  shop = a_corrected_workshop()
  expect import_tires(shop, tire_sheet("A,40.00R57,Cut-resistant,3500,80,,,")) fails BadSheet {
    message: "Line 2: A (now B) is Cut-resistant in the sheet, but Standard on the board.",
  }

  imported = import_tires(shop, tire_sheet("A,40.00R57,Standard,3500,80,,T1,3"))
  expect imported.shop == shop and imported.listed_elsewhere == ["B"]
  expect imported.former_serials.into_list() == [("A", "B")]
}

test "a former serial is named once, and not for a row of readings that's skipped" {
  shop = a_corrected_workshop()
  twice = import_readings(shop, "Serial,Date,Tread\nA,2027-02-01,90\nA,2027-02-02,89")
  expect twice.former_serials.into_list() == [("A", "B")]
  expect import_readings(shop, "{headings_with_copies}\nA,2027-03-01,80,3500,80,3500")
    == Imported { shop }
}
