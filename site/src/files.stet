// Saves the board as a file, and replaces it as a whole.
import browser
import json
import widgets/dialog
import widgets/toasts
import ./rules/example { example_workshop }
import ./rules/workshop { Workshop, read_backup }
import ./screens
import ./store

pub fn save_backup() {
  Files.download(File([json.encode(store.shop)], "tire-bay-{store.shop.day}.json"))
}

pub action open_backup(file: File) {
  skip if running

  text = await Files.read_text(file) else ""
  shop = read_backup(text) else {
    toasts.show("That file isn't a backup of this board, so nothing has changed.", kind: :error)
    return
  }

  await replace_board("Open this backup?", shop)
}

pub fn save_unreadable(text: Str) { Files.download(File([text], "tire-bay-unreadable.txt")) }

pub action start_empty() {
  skip if running

  await replace_board("Start an empty board?", Workshop(store.today))
}

pub action load_example() {
  skip if running

  await replace_board("Load the example fleet?", example_workshop(store.today))
}

fn replace_board(question: Str, replacement: Workshop) {
  detail =
    "This replaces every truck, tire and site rule. You can undo it until you leave the page."
  if await dialog.confirm(question, detail: detail, accept: "Replace", is_destructive: true) {
    store.change(shop => shop = copy replacement)
    screens.close()
    screens.show(:board)
  }
}
