// A job card's number, and the warning that a printout is out of date.
import json
import test_tabs { BrowserTab, css, open_tab, wait }
import ../rules/samples { on }
import ./driving { correct, go_to, move, open_editor, restore_backup, saved_board, take_backup }
import ./edits { Edit, begin, finish }

with test_tabs

const first_warning = "Card 1 is out of date. Take it back from the fitters."

fn heading(tab: BrowserTab) -> Text {
  go_to(tab, "Job card")
  tab.texts(css(".job-card :is(h2, .replaces)")).join(". ")
}

fn warning(tab: BrowserTab) -> Text { tab.texts(css("main > .alert > span")).join(" ") }

// Returns the heading that was printed.
fn print(tab: BrowserTab) -> Text {
  go_to(tab, "Job card")
  tab.click("Print")
  wait(100ms)
  heading(tab)
}

fn plan(tab: BrowserTab, serial: Str, truck: Int, number: Int) {
  go_to(tab, "Board")
  move(tab, serial, truck, number)
}

fn with_first_card() -> BrowserTab {
  tab = open_tab("/")
  plan(tab, "K7G2603", 1, 1)
  expect print(tab) == "Card 1"
  tab
}

test "a card keeps its number until a repair calls it off, and the next one replaces it" {
  set_time_limit(120s)
  tab = open_tab("/")
  plan(tab, "K7G2603", 1, 1)
  expect heading(tab) == "Draft" and tab.count(css(".line")) == 2
  expect print(tab) == "Card 1"
  tab.click("Sign off step 1")
  tab.reload()
  expect heading(tab) == "Card 1" and print(tab) == "Card 1" and warning(tab) == ""

  go_to(tab, "Board")
  open_editor(tab, "K7G2603")
  for button in ["Add a tread repair", "Save"] { tab.click(button) }
  for _ in 0..2 {
    for screen in ["Board", "Tire life", "Job card"] {
      go_to(tab, screen)
      expect warning(tab) == first_warning
    }

    tab.reload()
  }

  plan(tab, "K7A2041", 1, 1)
  expect heading(tab) == "Draft" and warning(tab) == first_warning
  expect print(tab) == "Card 2. Replaces card 1" and warning(tab) == ""
}

test "Undo gives no number out again, and a card that was finished isn't replaced" {
  set_time_limit(120s)
  tab = with_first_card()
  go_to(tab, "Board")
  open_editor(tab, "R5M4590")
  tab.type("Tread depth (mm)", "25")
  tab.click("Save")
  expect heading(tab) == "Card 1" and warning(tab) == ""
  for _ in 0..2 { tab.click("Undo") }
  expect warning(tab) == first_warning

  plan(tab, "M7G3580", 2, 1)
  expect print(tab) == "Card 2. Replaces card 1"
  for button in ["Sign off all", "Close the card"] { tab.click(button) }
  expect warning(tab) == ""
  plan(tab, "K7G2603", 1, 1)
  expect print(tab) == "Card 3"
}

test "Undo or Redo gives the last card its number back, but planning its steps again doesn't" {
  set_time_limit(120s)
  tab = with_first_card()
  tab.click("Undo")
  tab.click("Redo")
  expect heading(tab) == "Card 1" and warning(tab) == ""
  plan(tab, "M7G3580", 2, 1)
  expect heading(tab) == "Draft" and warning(tab) == first_warning
  tab.click("Undo")
  expect heading(tab) == "Card 1" and warning(tab) == ""

  tab.click("Undo")
  plan(tab, "K7G2603", 1, 1)
  expect heading(tab) == "Draft" and warning(tab) == first_warning
}

test "correcting a serial in a printed card's steps puts it out of date, until that's undone" {
  set_time_limit(120s)
  tab = with_first_card()
  go_to(tab, "Board")
  correct(tab, "K7G2603", "K7G2630")
  expect heading(tab) == "Draft" and warning(tab) == first_warning
  tab.click("Undo")
  expect heading(tab) == "Card 1" and warning(tab) == ""
}

test "a warning that's dismissed stays away in every tab, and the next card still replaces it" {
  set_time_limit(120s)
  (tab, other) = (with_first_card(), open_tab("/"))
  plan(other, "M7G3580", 2, 1)
  expect warning(tab) == first_warning
  tab.click(css("main > .alert button"))
  tab.reload()
  expect warning(tab) == "" and warning(other) == ""
  expect print(other) == "Card 2. Replaces card 1" and heading(tab) == "Card 2. Replaces card 1"
}

test "opening a backup gives no number out again" {
  set_time_limit(120s)
  tab = with_first_card()
  backup = take_backup(tab)
  plan(tab, "M7G3580", 2, 1)
  expect print(tab) == "Card 2. Replaces card 1"
  restore_backup(tab, backup)
  expect warning(tab) == "Card 2 is out of date. Take it back from the fitters."
  expect print(tab) == "Card 3. Replaces card 2"
}

test "a tab that missed another's printing doesn't give out its number" {
  set_time_limit(120s)
  tab = with_first_card()
  plan(tab, "M7G3580", 2, 1)
  theirs = tab.stored(:unsent, "cards")?.replace(`"number":1`, `"number":2`)
  tab.store(:unsent, "cards", theirs, is_heard: false)
  expect print(tab) == "Card 3. Replaces card 2"
}

test "a tab that missed another's save doesn't number the card that it was showing" {
  set_time_limit(120s)
  tab = open_tab("/")
  plan(tab, "K7G2603", 1, 1)
  var theirs = saved_board(tab)
  theirs.plan_move("R7F5701", on(5, 1))
  tab.store(:unsent, "workshop", json.encode(theirs), is_heard: false)
  expect print(tab) == "Draft" and tab.count(css(".line")) == 4
  expect tab.is_visible("Another tab has changed the board. Check it, and try again.")
  expect print(tab) == "Card 1"
}

test "a full browser gives out no number that it can't keep, and still warns" {
  set_time_limit(120s)
  tab = with_first_card()
  tab.set_storage_full(true)
  expect print(tab) == "Card 1"
  plan(tab, "M7G3580", 2, 1)
  expect print(tab) == "Draft" and warning(tab) == first_warning
  expect tab.count(css(".line")) == 4
  expect tab.is_visible("This browser couldn't save a number for the card, so it stays a draft.")
  tab.set_storage_full(false)
  expect print(tab) == "Card 2. Replaces card 1"
}

test "a card is warned of when its board is lost, and its number isn't used again" {
  set_time_limit(120s)
  tab = with_first_card()
  tab.store(:unsent, "workshop", "damaged")
  tab.reload()
  expect tab.is_visible(first_warning)
  plan(tab, "K7G2603", 1, 1)
  expect print(tab) == "Card 2. Replaces card 1"
}

test "the paper has the card's heading" {
  set_time_limit(120s)
  tab = with_first_card()
  plan(tab, "M7G3580", 2, 1)
  for wanted in ["Draft", "Card 2 Replaces card 1"] {
    go_to(tab, "Job card")
    tab.set_printing(true)
    expect tab.texts(css(".job-card :is(h2, .replaces)")).join(" ") == wanted
    tab.set_printing(false)
    _ = print(tab)
  }
}

test "every kind of edit keeps a printed card's number, or else warns that its steps changed" {
  set_time_limit(5m)
  kind = Edit.all[each(0..Edit.all.size)]
  tab = with_first_card()
  printed = tab.texts(css(".job-card :is(h3, .order)"))

  // The move that every edit begins with is already planned, and Undo takes it back.
  go_to(tab, "Board")
  begin(tab, kind)
  finish(tab, kind)
  is_numbered = heading(tab) == "Card 1"
  expect is_numbered == (tab.texts(css(".job-card :is(h3, .order)")) == printed)
  expect is_numbered == (kind is not :move | :suggest | :clear_plan | :empty_board | :undo)
  expect warning(tab) == if is_numbered { "" } else { first_warning }
}
