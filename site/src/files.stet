// Moves the board into and out of files, and replaces it as a whole.
import browser
import json
import widgets/dialog
import widgets/toasts
import ./rules/example { example_workshop }
import ./rules/spreadsheet { export_tires, with_imported, with_readings }
import ./rules/tire { Serial }
import ./rules/workshop { Workshop, read_backup }
import ./screens
import ./store

pub fn save_backup() {
  Files.download(File([json.encode(store.shop)], "tire-bay-{store.shop.day}.json"))
}

pub action open_backup(file: File) {
  skip if running

  text = await Files.read_text(file) else ""
  shop = read_backup(text) else {
    toasts.show("That file isn't a backup of this board, so nothing has changed.", kind: :error)
    return
  }

  await replace_board("Open this backup?", shop)
}

pub fn save_unreadable(text: Str) { Files.download(File([text], "tire-bay-unreadable.txt")) }

// Excel needs the mark at the start to read the file as UTF-8.
pub fn export_sheet() {
  Files.download(File(["\u{feff}{export_tires(store.shop)}"], "tires-{store.shop.day}.csv"))
}

fn read_sheet(file: File) -> Text? {
  text = await Files.read_text(file)
  if text is none {
    toasts.show("Nothing was imported. Save the sheet as CSV in UTF-8 first.", kind: :error)
  }

  text
}

pub action import_sheet(file: File) {
  skip if running

  text = await read_sheet(file) else return
  var outcome = "", listed_elsewhere = List<Serial>()
  problem = screens.save_and_close(shop => {
    imported = with_imported(shop, text)
    outcome = import_summary(shop, imported.shop)
    (shop, listed_elsewhere) = (imported.shop, imported.listed_elsewhere)
  }) catch error {
    toasts.show("Nothing was imported. {error.message}", kind: :error, duration: 0s)
    return
  }

  if problem is not none { return }
  toasts.show(outcome, kind: :success)
  if not listed_elsewhere.is_empty() {
    toasts.show(elsewhere_text(listed_elsewhere), kind: :warning, duration: 0s)
  }
}

fn elsewhere_text(serials: [Serial]) -> Text {
  named = min(serials.size, 10)
  more: Text = if serials.size > named { " and {serials.size - named} more" } else { "" }
  "Listed in another place in the sheet, and not moved: {serials[..named].join(", ")}{more}."
}

fn import_summary(before: Workshop, after: Workshop) -> Text {
  added = after.tires.size - before.tires.size
  updated = before.tires.count((serial, tire) => {
    after.tires[serial] != tire or after.histories[serial] != before.histories[serial]
  })

  "Added {added.with_noun("tire", "tires")}, and updated {updated}."
}

pub action import_readings(file: File) {
  skip if running

  text = await read_sheet(file) else return
  var outcome = ""
  problem = screens.save_and_close(shop => {
    imported = with_readings(shop, text)
    outcome = readings_summary(shop, imported)
    shop = imported
  }) catch error {
    toasts.show("Nothing was imported. {error.message}", kind: :error, duration: 0s)
    return
  }

  if problem is none { toasts.show(outcome, kind: :success) }
}

fn readings_summary(before: Workshop, after: Workshop) -> Text {
  var added = 0, updated = 0
  for serial, history in before.histories {
    now = after.histories[serial].readings
    added += now.size - history.readings.size
    updated += history.readings.count((date, reading) => now[date] != reading)
  }

  "Added {added.with_noun("reading", "readings")}, and updated {updated}."
}

pub action start_empty() {
  skip if running

  await replace_board("Start an empty board?", Workshop(store.today))
}

pub action load_example() {
  skip if running

  await replace_board("Load the example fleet?", example_workshop(store.today))
}

fn replace_board(question: Str, replacement: Workshop) {
  detail =
    "This replaces every truck, tire and site rule. You can undo it until you leave the page."
  if await dialog.confirm(question, detail: detail, accept: "Replace", is_destructive: true) {
    store.change(shop => shop = copy replacement)
    screens.close()
    screens.show(:board)
  }
}
