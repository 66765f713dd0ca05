// Sheets for the tests of the rules and of the page.
import csv
import ./sheets/export { export_tires }
import ./workshop { Workshop }

pub const tire_headings = "Serial,Size,Type,Diameter,Tread,Repairs,Truck,Position"

pub fn tire_sheet(rows: Str) -> Text { "{tire_headings}\n{rows}" }

// The first row has the headings.
pub fn exported_rows(shop: Workshop) -> List<List<Text>> { csv.rows(export_tires(shop), ',') }

// No cell may have a comma or a quote.
pub fn csv_text(rows: [List<Text>]) -> Text { rows.map(row => row.join(",")).join("\n") }

// A sheet of readings that has an export's copies.
pub const headings_with_copies =
  "Serial,Date,Tread,Diameter,Tread when exported,Diameter when exported"
