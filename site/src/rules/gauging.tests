// Which of a sheet's figures become readings, for drawn exports that come back filled in.
import ./drawn { Dice }
import ./samples { a_reading }
import ./spreadsheet { with_imported, with_readings }
import ./workshop { Workshop }
import ./sample_sheets { csv_text, exported_rows }

// `reading` is the figure, if the owner's rule makes it one.
data Cells { figure: Text, exported: Text, reading: Int? }

// A figure is left alone or typed, perhaps as the day's estimate, and its copy is kept or cleared.
fn fill_in(edit dice: Dice, exported: Int, estimate: Int, other: Int, has_copies: Bool) -> Cells {
  figure = dice.pick([exported, exported, estimate, other])
  kept: Int? = if has_copies and not dice.one_in(5) { exported } else { none }
  Cells {
    figure: dice.pick<Text>(["{figure}", "{figure}", " {figure} ", "0{figure}"]),
    exported: kept.map(mm => "{mm}") else "",
    reading: if figure == kept { none } else { figure },
  }
}

// Returns the sheet, which is dated today, and gives `shop` the readings that it should bring.
fn filled_in(edit dice: Dice, take rows: List<List<Text>>, edit shop: Workshop) -> Text {
  has_copies = not dice.one_in(4)
  rows[0].push("Date")
  for edit row in rows[1..] {
    tire = copy shop.tires[row[0]]
    (some(taped), some(gauged)) = (row[3].to_int(), row[4].to_int()) else panic("it has figures")
    diameter = fill_in(edit dice, taped, tire.diameter(), 3400 + dice.below(200), has_copies)
    depth = fill_in(edit dice, gauged, tire.tread_mm(), dice.below(120), has_copies)
    (row[3], row[8]) = (diameter.figure, diameter.exported)
    (row[4], row[9]) = (depth.figure, depth.exported)

    if depth.reading is none and diameter.reading is none {
      row.push(dice.pick<Text>(["{shop.day}", "", "soon", "2099-01-01"]))
    } else {
      row.push("{shop.day}")
      reading = a_reading(depth: depth.reading, diameter: diameter.reading)
      shop.add_reading(row[0], copy shop.day, reading)
    }
  }

  if not has_copies {
    for edit row in rows { row.remove_range(8, 10) }
  }

  csv_text(rows)
}

test "in both imports, a figure becomes a reading exactly when it isn't its copy" (seed: u32) {
  var dice = Dice(seed)
  var shop = dice.busy_workshop()
  export = exported_rows(shop)
  shop.catch_up(shop.date_in(dice.pick([0, dice.below(90)])))
  dice.gauge(edit shop)

  var wanted = copy shop
  sheet = filled_in(edit dice, export, edit wanted)
  expect with_readings(shop, sheet).shop == wanted
  expect with_imported(shop, sheet).shop == wanted
}
