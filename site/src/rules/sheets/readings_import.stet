// Import readings takes a sheet of dated figures, for tires that are already on the board.
import csv
import time
import ../reading { Reading }
import ../tire { Serial }
import ../workshop { Workshop }
import ./cells { BadSheet, bad, cell, depth_in, diameter_in, is_given, is_new, serial_in }
import ./importing { Imported, for_each_row, once_as }

// Returns the workshop with every row's reading, or fails at the first row that can't be taken in.
pub fn import_readings(take shop: Workshop, text: Str) -> Imported fails BadSheet {
  var imported = Imported { shop }, seen = Map<(Serial, time.Date), Serial>()
  for_each_row(text, ["Serial", "Date", "Tread"], row => {
    if has_only_exported_figures(row) { return }
    listed = serial_in(row)
    serial = imported.shop.tire_known_as(listed) else fail bad(row, "{listed} isn't on the board")
    date = time.Date.parse(cell(row, "date"))
      else fail bad(row, "the date must be written like 2027-03-26")
    if seen.put((serial, date), listed) is some(earlier) {
      fail bad(row, "{listed} is listed twice for {date}{once_as(earlier, listed)}")
    }

    reading = read_reading(row)
    imported.shop.add_reading(serial, date, reading) catch _ {
      fail bad(row, "the date must be today, or up to 1,000 days earlier")
    }

    if listed != serial { imported.former_serials[listed] = serial }
  })

  imported
}

fn read_reading(row: csv.Reader) -> Reading {
  Reading.typed(
    if is_new(row, "tread") { depth_in(row) } else { none },
    if is_new(row, "diameter") { diameter_in(row) } else { none },
  ) else fail bad(row, "a reading needs a tread or a diameter")
}

fn has_only_exported_figures(row: csv.Reader) -> Bool {
  columns = ["tread", "diameter"]
  columns.any(column => is_given(row, column)) and not columns.any(column => is_new(row, column))
}
