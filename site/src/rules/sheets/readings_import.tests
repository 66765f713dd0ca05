import ../example { example_workshop }
import ../sample_sheets { headings_with_copies }
import ../samples { a_reading, a_tire, a_workshop, march }
import ./export { export_tires }

test "a sheet of readings needs no Diameter column, and a row replaces only what it gives" {
  shop = a_workshop([("A", :rack, a_tire())]).as_of(march(9))
  first = import_readings(shop, "Tread; DATE ;serial\n78;2027-03-01; a \n;;\n75;2027-03-05;A").shop
  second = import_readings(first, "Serial,Date,Tread,Diameter\nA,2027-03-05, ,3470").shop
  expect second.histories["A"].readings.into_list() == [
    (march(1), a_reading(depth: 78, diameter: 3500)),
    (march(5), a_reading(depth: 75, diameter: 3470)),
  ]
}

test "a bad reading is named by its line" {
  (row, message) = each(
    ("B,2027-03-01,70,", "Line 3: B isn't on the board."),
    (",2027-03-01,70,", "Line 3: a serial has 1 to 20 letters, digits or hyphens."),
    ("A,2027-02-30,70,", "Line 3: the date must be written like 2027-03-26."),
    ("A,2024-06-03,70,", "Line 3: the date must be today, or up to 1,000 days earlier."),
    ("a,2024-06-04,,3500", "Line 3: A is listed twice for 2024-06-04."),
    ("A,2027-03-01,70.5,", "Line 3: the tread must be a whole number."),
    ("A,2027-03-01,201,", "Line 3: the tread must be from 0 to 200 mm."),
    ("A,2027-03-01,70,999", "Line 3: the diameter must be from 1,000 to 5,000 mm."),
    ("A,2027-03-01,,", "Line 3: a reading needs a tread or a diameter."),
    ("A,2027-03-01", "Line 3 isn't valid CSV."),
  )
  shop = a_workshop([("A", :rack, a_tire())])
  _ = import_readings(shop, "Serial,Date,Tread,Diameter\nA,2024-06-04,90,\n{row}") catch error {
    expect error.message == message
    return
  }

  panic("the sheet was accepted")
}

test "a row that has only exported figures is skipped, whatever its serial or date" {
  shop = a_workshop([("A", :rack, a_tire())])
  row = each(
    "A,2027-03-01,80,3500,80,3500",
    "GONE,2027-03-01,80,3500,80,3500",
    "A/1,soon,80,3500,80,3500",
    ",,80,,80,3500",
    `A,,,"3,500",80,"3,500"`,
  )
  imported = import_readings(shop, "{headings_with_copies}\n{row}\nA,2027-03-01,70,,,\n{row}").shop
  expect imported.histories["A"].readings.values() == [a_reading(depth: 70, diameter: 3500)]
}

test "a row with no figure refuses the sheet, even if its copies are blank too" {
  shop = a_workshop([("A", :rack, a_tire())])
  copies = each("80,3500", ",")
  expect import_readings(shop, "{headings_with_copies}\nA,2027-03-01,,,{copies}") fails BadSheet {
    message: "Line 2: a reading needs a tread or a diameter.",
  }
}

test "the tire sheet isn't taken for a sheet of readings" {
  shop = example_workshop(march(1))
  expect import_readings(shop, export_tires(shop)) fails BadSheet {
    message: "There's no Date column.",
  }
}
