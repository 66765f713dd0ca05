// The tires and their readings as CSV files, for entering a whole fleet, or rounds of measurements,
// from a spreadsheet.
import csv
import time
import unicode
import ./layout { Place }
import ./reading { Reading }
import ./tire { Depth, Diameter, Repair, Serial, Tire, TireSize, TireType, read_serial }
import ./truck { Position, Truck, TruckName, Wheel, usual_daily_hours }
import ./workshop { Workshop }

const headings: List<Text> = [
  "Serial", "Size", "Type", "Diameter", "Tread", "Repairs", "Truck", "Position",
]

// An export repeats its figures in these, which tell an import which ones have been edited.
const export_headings: List<Text> = ["Diameter when exported", "Tread when exported"]

// Tires are listed where they really are, and not where they're planned to be.
pub fn export_tires(shop: Workshop) -> Text {
  var sheet =
    csv.Writer.for_people(',', columns: List.filled(headings.size, csv.ColumnFormat.words))
  sheet.write_row(headings + export_headings)
  for serial, tire in shop.tires {
    (truck, position): (Text, Text) = match shop.current_place(serial) {
      :wheel(wheel) => (shop.trucks[wheel.truck].name, "{wheel.position.number}")
      :rack => ("", "rack")
      :scrap => ("", "scrap")
    }

    repairs = tire.repairs.map(repair => Text(repair.name)).join(" ")
    sheet.write_row([
      serial,
      tire.size.label,
      tire.kind.label,
      "{tire.diameter()}",
      "{tire.tread_mm()}",
      repairs,
      truck,
      position,
      "{tire.diameter()}",
      "{tire.tread_mm()}",
    ])
  }

  sheet.take_text()
}

pub data BadSheet { message: Text }

pub data Imported {
  shop: Workshop,
  // The known tires whose rows give another place than where they really are.
  listed_elsewhere: List<Serial> = [],
  // Each former serial that a row was taken under, and the one that its tire has now.
  former_serials: Map<Serial, Serial> = Map(),
}

// Returns the workshop with every row taken in, or fails at the first row that can't be.
pub fn with_imported(take shop: Workshop, text: Str) -> Imported fails BadSheet {
  {
    var row = open_sheet(text, headings)
    import_rows(shop, edit row)
  } catch csv.ParseError(error) {
    fail not_csv(error)
  }
}

fn open_sheet(text: Str, needed: [Text]) -> csv.Reader {
  var row = csv.named_reader(text, csv.guess_separator(text))
  row.rename_columns(name => name.trim().lower_ascii())
  for heading in needed {
    if not row.names.has(heading.lower_ascii()) {
      fail BadSheet { message: "There's no {heading} column." }
    }
  }

  row
}

fn not_csv(error: csv.ParseError) -> BadSheet {
  BadSheet { message: "Line {error.line} isn't valid CSV." }
}

fn import_rows(take shop: Workshop, edit row: csv.Reader) -> Imported {
  var seen = Map<Serial, Serial>(), listed_elsewhere = List<Serial>()
  var former_serials = Map<Serial, Serial>()
  while row.next() {
    if row.row.all(text => text.is_blank()) { continue }
    listed = serial_in(row)
    serial = shop.tire_known_as(listed) else listed
    if seen.put(serial, listed) is some(earlier) {
      fail bad(row, "{listed} is listed twice{once_as(earlier, listed)}")
    }

    tire = read_tire(row)
    if shop.tires.get(serial) is some(known) {
      if clash(tire, known) is some(reason) {
        now: Text = if serial == listed { "" } else { " (now {serial})" }
        fail bad(row, "{listed}{now} is {reason}")
      }

      (depth, diameter) = new_figures(row)
      repairs = with_repairs(known, tire.repairs).repairs
      {
        shop.measure_today(serial, depth, diameter)
        shop.update_tire(serial, tire.size, tire.kind, repairs)
      } catch _ {
        panic("the tire was just found")
      }

      if listed != serial { former_serials[listed] = serial }
      if not is_listed_at(row, shop, shop.current_place(serial)) { listed_elsewhere.push(serial) }
    } else {
      place = read_place(row, edit shop, tire.size)
      shop.add_tire(serial, tire, place) catch _ { fail bad(row, "that position is taken") }
    }
  }

  Imported { shop, listed_elsewhere, former_serials }
}

// One of a tire's two rows may have a former serial.
fn once_as(earlier: Serial, listed: Serial) -> Text {
  if earlier == listed { "" } else { ", once as {earlier}" }
}

// Another size or type most likely means that the serial was mistyped.
fn clash(listed: Tire, known: Tire) -> Text? {
  claim (result is none) == (listed.size == known.size and listed.kind == known.kind)

  differing = [(listed.size.label, known.size.label), (listed.kind.label, known.kind.label)].filter(
    ((theirs, ours)) => theirs != ours
  )
  if differing.is_empty() { return none }
  in_sheet = differing.map(labels => Text(labels.0)).join(" ")
  on_board = differing.map(labels => Text(labels.1)).join(" ")
  "{in_sheet} in the sheet, but {on_board} on the board"
}

// What a row says has been measured of a known tire, in either kind of sheet.
fn new_figures(row: csv.Reader) -> (Depth?, Diameter?) {
  (
    if is_new(row, "tread") { depth_in(row) } else { none },
    if is_new(row, "diameter") { diameter_in(row) } else { none },
  )
}

// A figure that equals its copy wasn't measured, and the tire may have worn since the export.
fn is_new(row: csv.Reader, column: Str) -> Bool {
  if not is_given(row, column) { return false }
  if not is_given(row, "{column} when exported") { return true }
  (figure, exported) = (cell(row, column), cell(row, "{column} when exported"))
  if figure.to_int() is some(mm) { exported.to_int() != mm } else { exported != figure }
}

fn is_given(row: csv.Reader, column: Str) -> Bool {
  row.get(column) is not none and not cell(row, column).is_empty()
}

// A sheet can add repairs, but never erases one, since an old sheet could then clear a tire for the
// front.
fn with_repairs(take tire: Tire, listed: [Repair]) -> Tire {
  claim result == Tire { ..old tire, repairs: result.repairs }
  claim every part: Repair {
    result.repairs.has(part) == ((old tire).repairs.has(part) or listed.has(part))
  }

  for part in listed {
    if tire.repairs.count(it => it == part) < listed.count(it => it == part) {
      tire.repairs.push(part)
    }
  }

  tire
}

fn cell(row: csv.Reader, column: Str) -> Text {
  unicode.trim(csv.unescape_formula(row.get(column) else panic("the columns were checked")))
}

fn bad(row: csv.Reader, reason: Str) -> BadSheet {
  BadSheet { message: "Line {row.line}: {reason}." }
}

fn read_tire(row: csv.Reader) -> Tire {
  size = TireSize.all.first_where(it => it.label.equals_no_case_ascii(cell(row, "size")))
    else fail bad(row, "the size must be one that the board lists, such as 40.00R57")
  kind = TireType.all.first_where(it => it.label.equals_no_case_ascii(cell(row, "type")))
    else fail bad(row, "the type must be Standard, Cut-resistant or Heat-resistant")
  (diameter, depth) = (diameter_in(row), depth_in(row))
  repairs = cell(row, "repairs").lower_ascii().replace(",", " ").words().list().map(word => {
    Repair.from_name(word) else fail bad(row, "a repair must be tread, shoulder, sidewall or bead")
  })

  Tire(size, kind, diameter, depth, repairs)
}

fn serial_in(row: csv.Reader) -> Serial {
  read_serial(cell(row, "serial"))
    else fail bad(row, "a serial has 1 to 20 letters, digits or hyphens")
}

fn diameter_in(row: csv.Reader) -> Diameter {
  Diameter.of(whole_number(row, "diameter"))
    else fail bad(row, "the diameter must be from 1,000 to 5,000 mm")
}

fn depth_in(row: csv.Reader) -> Depth {
  Depth.of(whole_number(row, "tread")) else fail bad(row, "the tread must be from 0 to 200 mm")
}

fn whole_number(row: csv.Reader, column: Str) -> Int {
  cell(row, column).to_int() else fail bad(row, "the {column} must be a whole number")
}

fn place_off_trucks(row: csv.Reader) -> Place? {
  match (cell(row, "truck")[..], cell(row, "position").lower_ascii()[..]) {
    ("", "" | "rack") => :rack
    ("", "scrap") => :scrap
    else => none
  }
}

// A place that doesn't exist is just another place, since the tire won't be moved there.
fn is_listed_at(row: csv.Reader, shop: Workshop, place: Place) -> Bool {
  wheel = place.as_wheel() else return place_off_trucks(row) == place
  unicode.name_key(cell(row, "truck")) == unicode.name_key(shop.trucks[wheel.truck].name)
    and cell(row, "position").to_int() == wheel.position.number
}

// A truck that the board doesn't have yet is added, and takes the size of its first tire.
fn read_place(row: csv.Reader, edit shop: Workshop, size: TireSize) -> Place {
  if place_off_trucks(row) is some(place) { return place }

  name =
    TruckName.of(cell(row, "truck")) else fail bad(row, "a truck's name has 1 to 20 characters")
  number = whole_number(row, "position")
  position = Position.all.first_where(it => it.number == number)
    else fail bad(row, "the position must be from 1 to 6")
  truck = shop.truck_named(name)
    else (shop.add_truck(Truck { name, size, daily_hours: usual_daily_hours }) catch _ {
      panic("the name is free")
    })

  :wheel(Wheel { truck, position })
}

// Returns the workshop with every row's reading, or fails at the first row that can't be taken in.
pub fn with_readings(take shop: Workshop, text: Str) -> Imported fails BadSheet {
  {
    var row = open_sheet(text, ["Serial", "Date", "Tread"])
    import_readings(shop, edit row)
  } catch csv.ParseError(error) {
    fail not_csv(error)
  }
}

fn import_readings(take shop: Workshop, edit row: csv.Reader) -> Imported {
  var seen = Map<(Serial, time.Date), Serial>(), former_serials = Map<Serial, Serial>()
  while row.next() {
    if row.row.all(text => text.is_blank()) or has_only_exported_figures(row) { continue }
    listed = serial_in(row)
    serial = shop.tire_known_as(listed) else fail bad(row, "{listed} isn't on the board")
    date = time.Date.parse(cell(row, "date"))
      else fail bad(row, "the date must be written like 2027-03-26")
    if seen.put((serial, date), listed) is some(earlier) {
      fail bad(row, "{listed} is listed twice for {date}{once_as(earlier, listed)}")
    }

    (depth, diameter) = new_figures(row)
    reading =
      Reading.typed(depth, diameter) else fail bad(row, "a reading needs a tread or a diameter")
    shop.add_reading(serial, date, reading) catch _ {
      fail bad(row, "the date must be today, or up to 1,000 days earlier")
    }

    if listed != serial { former_serials[listed] = serial }
  }

  Imported { shop, former_serials }
}

fn has_only_exported_figures(row: csv.Reader) -> Bool {
  columns = ["tread", "diameter"]
  columns.any(column => is_given(row, column)) and not columns.any(column => is_new(row, column))
}
