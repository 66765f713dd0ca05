// Reads the cells that both kinds of sheet have. A bad cell refuses the sheet, and names its line.
import csv
import unicode
import ../tire { Depth, Diameter, Serial, read_serial }

pub data BadSheet { message: Text }

internal fn bad(row: csv.Reader, reason: Str) -> BadSheet {
  BadSheet { message: "Line {row.line}: {reason}." }
}

internal fn cell(row: csv.Reader, column: Str) -> Text {
  unicode.trim(csv.unescape_formula(row.get(column) else panic("the columns were checked")))
}

internal fn is_given(row: csv.Reader, column: Str) -> Bool {
  row.get(column) is not none and not cell(row, column).is_empty()
}

// A figure that equals its copy wasn't measured, and the tire may have worn since the export.
internal fn is_new(row: csv.Reader, column: Str) -> Bool {
  if not is_given(row, column) { return false }
  if not is_given(row, "{column} when exported") { return true }
  (figure, exported) = (cell(row, column), cell(row, "{column} when exported"))
  if figure.to_int() is some(mm) { exported.to_int() != mm } else { exported != figure }
}

internal fn whole_number(row: csv.Reader, column: Str) -> Int {
  cell(row, column).to_int() else fail bad(row, "the {column} must be a whole number")
}

internal fn serial_in(row: csv.Reader) -> Serial {
  read_serial(cell(row, "serial"))
    else fail bad(row, "a serial has 1 to 20 letters, digits or hyphens")
}

internal fn diameter_in(row: csv.Reader) -> Diameter {
  Diameter.of(whole_number(row, "diameter"))
    else fail bad(row, "the diameter must be from 1,000 to 5,000 mm")
}

internal fn depth_in(row: csv.Reader) -> Depth {
  Depth.of(whole_number(row, "tread")) else fail bad(row, "the tread must be from 0 to 200 mm")
}
