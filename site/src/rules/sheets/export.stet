// Writes the tire sheet, which either import can take back once it's filled in.
import csv
import ../workshop { Workshop }

// These are the columns that a tire sheet needs.
internal const headings: List<Text> = [
  "Serial", "Size", "Type", "Diameter", "Tread", "Repairs", "Truck", "Position",
]

// An export repeats its figures in these, which tell an import which ones have been edited.
const export_headings: List<Text> = ["Diameter when exported", "Tread when exported"]

// Tires are listed where they really are, and not where they're planned to be.
pub fn export_tires(shop: Workshop) -> Text {
  var sheet =
    csv.Writer.for_people(',', columns: List.filled(headings.size, csv.ColumnFormat.words))
  sheet.write_row(headings + export_headings)
  for serial, tire in shop.tires {
    (truck, position): (Text, Text) = match shop.current_place(serial) {
      :wheel(wheel) => (shop.trucks[wheel.truck].name, "{wheel.position.number}")
      :rack => ("", "rack")
      :scrap => ("", "scrap")
    }

    repairs = tire.repairs.map(repair => Text(repair.name)).join(" ")
    sheet.write_row([
      serial,
      tire.size.label,
      tire.kind.label,
      "{tire.diameter()}",
      "{tire.tread_mm()}",
      repairs,
      truck,
      position,
      "{tire.diameter()}",
      "{tire.tread_mm()}",
    ])
  }

  sheet.take_text()
}
