// Exports the tire sheet, imports either kind of sheet, and says what came of that.
import browser
import widgets/toasts
import ./rules/sheets/cells { BadSheet }
import ./rules/sheets/export { export_tires }
import ./rules/sheets/importing { Imported }
import ./rules/sheets/readings_import { import_readings }
import ./rules/sheets/tire_import { import_tires }
import ./rules/tire { Serial }
import ./rules/workshop { Workshop }
import ./screens
import ./store

// Excel needs the mark at the start to read the file as UTF-8.
pub fn export_sheet() {
  Files.download(File(["\u{feff}{export_tires(store.shop)}"], "tires-{store.shop.day}.csv"))
}

pub action import_tire_sheet(file: File) {
  skip if running

  text = await read_sheet(file) else return
  take_in(shop => import_tires(shop, text), tires_summary)
}

pub action import_readings_sheet(file: File) {
  skip if running

  text = await read_sheet(file) else return
  take_in(shop => import_readings(shop, text), readings_summary)
}

fn read_sheet(file: File) -> Text? {
  text = await Files.read_text(file)
  if text is none {
    toasts.show("Nothing was imported. Save the sheet as CSV in UTF-8 first.", kind: :error)
  }

  text
}

// Saves a sheet as one step, and says what came of it.
fn take_in(
  read_rows: fn(Workshop) -> Imported fails BadSheet,
  summary: fn(Workshop, Workshop) -> Text,
) {
  var outcome = "", warnings = List<Text>()
  problem = screens.submit(shop => {
    imported = read_rows(shop)
    (outcome, warnings) = (summary(shop, imported.shop), warnings_for(imported))
    shop = imported.shop
  }) catch error {
    toasts.show("Nothing was imported. {error.message}", kind: :error, duration: 0s)
    return
  }

  if problem is not none { return }
  toasts.show(outcome, kind: :success)
  for warning in warnings { toasts.show(warning, kind: :warning, duration: 0s) }
}

fn tires_summary(before: Workshop, after: Workshop) -> Text {
  added = after.tires.size - before.tires.size
  updated = before.tires.count((serial, tire) => {
    after.tires[serial] != tire or after.histories[serial] != before.histories[serial]
  })

  "Added {added.with_noun("tire", "tires")}, and updated {updated}."
}

fn readings_summary(before: Workshop, after: Workshop) -> Text {
  var added = 0, updated = 0
  for serial, history in before.histories {
    now = after.histories[serial].readings
    added += now.size - history.readings.size
    updated += history.readings.count((date, reading) => now[date] != reading)
  }

  "Added {added.with_noun("reading", "readings")}, and updated {updated}."
}

fn warnings_for(imported: Imported) -> List<Text> {
  var warnings = List<Text>()
  if not imported.listed_elsewhere.is_empty() {
    warnings.push(elsewhere_text(imported.listed_elsewhere))
  }

  corrected = imported.former_serials.map((former, now) => "{former} (now {now})")
  if not corrected.is_empty() {
    warnings.push("Taken as former serials: {first_ten(corrected)}.")
  }

  warnings
}

fn elsewhere_text(serials: [Serial]) -> Text {
  "Listed in another place in the sheet, and not moved: {first_ten(serials)}."
}

fn first_ten(names: [Text]) -> Text {
  shown = min(names.size, 10)
  more: Text = if names.size > shown { " and {names.size - shown} more" } else { "" }
  names[..shown].join(", ") + more
}
