// The workshop that the page shows, which is saved in the browser. Every change to it goes through
// `change`, and is one step for Undo.
import locale
import storage
import time
import extra/undo { History }
import ./rules/example { example_workshop }
import ./rules/workshop { Workshop }

pub var today = local_day()
var history = History<Workshop>.new(max_steps: 100)

// Undo would erase another tab's work, so the history goes when that saves.
live saved = storage.slot(
  "workshop",
  example_workshop(@today),
  area: :unsent,
  on.outside_change: @history.clear(),
)

pub live shop = @saved.value.as_of(@today)
pub live card = @shop.rotation.card()
pub live steps_left = @card.count(step => @shop.rotation.progress(step) != :done)
pub live is_untouched = @saved.found is none
pub live is_unreadable = @saved.is_unreadable
pub live can_undo = @history.can_undo()
pub live can_redo = @history.can_redo()

fn local_day() -> time.Date { locale.local_date(Clock.now()) else time.date(Clock.now()) }

// A workshop's screen is often left on for days.
task follow_the_calendar {
  loop {
    await sleep(1m)
    @today = local_day()
  }
}

// If the change fails, none of it is kept.
pub fn change<E>(make_change: fn(edit Workshop) fails E) fails E {
  @today = local_day()
  var next = copy @shop
  make_change(edit next)
  if next == @shop { return }

  @history.record(@shop)
  @saved.set(next)
}

pub fn undo() {
  var earlier = copy @shop
  if @history.undo(edit earlier) { @saved.set(earlier) }
}

pub fn redo() {
  var later = copy @shop
  if @history.redo(edit later) { @saved.set(later) }
}
