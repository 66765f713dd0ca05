// Import CSV takes a tire sheet, which adds new tires and updates the known ones.
import csv
import unicode
import ../layout { Place }
import ../tire { Repair, Serial, Tire, TireSize, TireType }
import ../truck { Position, Truck, TruckName, Wheel, usual_daily_hours }
import ../workshop { Workshop }
import ./cells { BadSheet, bad, cell, depth_in, diameter_in, is_new, serial_in, whole_number }
import ./export { headings }
import ./importing { Imported, for_each_row, once_as }

// Returns the workshop with every row taken in, or fails at the first row that can't be.
pub fn import_tires(take shop: Workshop, text: Str) -> Imported fails BadSheet {
  var imported = Imported { shop }, seen = Map<Serial, Serial>()
  for_each_row(text, headings, row => {
    listed = serial_in(row)
    serial = imported.shop.tire_known_as(listed) else listed
    if seen.put(serial, listed) is some(earlier) {
      fail bad(row, "{listed} is listed twice{once_as(earlier, listed)}")
    }

    if imported.shop.tires.has(serial) {
      update_known_tire(edit imported, row, listed, serial)
    } else {
      add_new_tire(edit imported.shop, row, serial)
    }
  })

  imported
}

fn add_new_tire(edit shop: Workshop, row: csv.Reader, serial: Serial) {
  tire = read_tire(row)
  place = read_place(row, edit shop, tire.size)
  shop.add_tire(serial, tire, place) catch _ { fail bad(row, "that position is taken") }
}

// The row has the tire as `listed`, which is `serial` or one of its former ones.
fn update_known_tire(edit imported: Imported, row: csv.Reader, listed: Serial, serial: Serial) {
  edit shop = imported.shop
  tire = read_tire(row)
  if clash(tire, shop.tires[serial]) is some(reason) {
    now: Text = if serial == listed { "" } else { " (now {serial})" }
    fail bad(row, "{listed}{now} is {reason}")
  }

  repairs = with_repairs(shop.tires[serial], tire.repairs).repairs
  {
    shop.measure_today(
      serial,
      if is_new(row, "tread") { tire.tread_mm() } else { none },
      if is_new(row, "diameter") { tire.diameter() } else { none },
    )
    shop.update_tire(serial, tire.size, tire.kind, repairs)
  } catch _ {
    panic("the tire was just found")
  }

  if listed != serial { imported.former_serials[listed] = serial }
  if not is_listed_at(row, shop, shop.current_place(serial)) {
    imported.listed_elsewhere.push(serial)
  }
}

// Another size or type most likely means that the serial was mistyped.
fn clash(listed: Tire, known: Tire) -> Text? {
  claim (result is none) == (listed.size == known.size and listed.kind == known.kind)

  differing = [(listed.size.label, known.size.label), (listed.kind.label, known.kind.label)].filter(
    ((theirs, ours)) => theirs != ours
  )
  if differing.is_empty() { return none }
  in_sheet = differing.map(labels => Text(labels.0)).join(" ")
  on_board = differing.map(labels => Text(labels.1)).join(" ")
  "{in_sheet} in the sheet, but {on_board} on the board"
}

// A sheet can add repairs, but never erases one, since an old sheet could then clear a tire for the
// front.
fn with_repairs(take tire: Tire, listed: [Repair]) -> Tire {
  claim result == Tire { ..old tire, repairs: result.repairs }
  claim every part: Repair {
    result.repairs.has(part) == ((old tire).repairs.has(part) or listed.has(part))
  }

  for part in listed {
    if tire.repairs.count(it => it == part) < listed.count(it => it == part) {
      tire.repairs.push(part)
    }
  }

  tire
}

fn read_tire(row: csv.Reader) -> Tire {
  size = TireSize.all.first_where(it => it.label.equals_no_case_ascii(cell(row, "size")))
    else fail bad(row, "the size must be one that the board lists, such as 40.00R57")
  kind = TireType.all.first_where(it => it.label.equals_no_case_ascii(cell(row, "type")))
    else fail bad(row, "the type must be Standard, Cut-resistant or Heat-resistant")
  (diameter, depth) = (diameter_in(row), depth_in(row))
  repairs = cell(row, "repairs").lower_ascii().replace(",", " ").words().list().map(word => {
    Repair.from_name(word) else fail bad(row, "a repair must be tread, shoulder, sidewall or bead")
  })

  Tire(size, kind, diameter, depth, repairs)
}

// A truck that the board doesn't have yet is added, and takes the size of its first tire.
fn read_place(row: csv.Reader, edit shop: Workshop, size: TireSize) -> Place {
  if place_off_trucks(row) is some(place) { return place }

  name =
    TruckName.of(cell(row, "truck")) else fail bad(row, "a truck's name has 1 to 20 characters")
  number = whole_number(row, "position")
  position = Position.all.first_where(it => it.number == number)
    else fail bad(row, "the position must be from 1 to 6")
  truck = shop.truck_named(name)
    else (shop.add_truck(Truck { name, size, daily_hours: usual_daily_hours }) catch _ {
      panic("the name is free")
    })

  :wheel(Wheel { truck, position })
}

fn place_off_trucks(row: csv.Reader) -> Place? {
  match (cell(row, "truck")[..], cell(row, "position").lower_ascii()[..]) {
    ("", "" | "rack") => :rack
    ("", "scrap") => :scrap
    else => none
  }
}

// A place that doesn't exist is just another place, since the tire won't be moved there.
fn is_listed_at(row: csv.Reader, shop: Workshop, place: Place) -> Bool {
  wheel = place.as_wheel() else return place_off_trucks(row) == place
  unicode.name_key(cell(row, "truck")) == unicode.name_key(shop.trucks[wheel.truck].name)
    and cell(row, "position").to_int() == wheel.position.number
}
