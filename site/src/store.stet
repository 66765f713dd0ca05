// The workshop that the page shows, which is saved in the browser. Every change to it goes through
// `change`, and is one step for Undo.
import locale
import storage
import time
import extra/undo { History }
import widgets/toasts
import ./rules/example { example_workshop }
import ./rules/workshop { Workshop }

pub var today = local_day()
var first_day = example_day()
var history = History<Workshop>.new(max_steps: 100)

live saved = storage.slot(
  "workshop",
  example_workshop(min(@first_day, @today)),
  area: :unsent,
  on.outside_change: follow_other_tab(),
)

pub live shop = @saved.value.as_of(@today)
pub live card = @shop.rotation.card()
pub live steps_left = @card.count(step => @shop.rotation.progress(step) != :done)
pub live is_untouched = @saved.found is none
pub live is_unreadable = @saved.is_unreadable
pub live is_dated_ahead = @shop.day > @today
pub live can_undo = @history.can_undo()
pub live can_redo = @history.can_redo()

fn local_day() -> time.Date { locale.local_date(Clock.now()) else time.date(Clock.now()) }

// The example isn't saved until it's edited, but it wears from the first visit all the same.
fn example_day() -> time.Date {
  if Storage.get(:unsent, "workshop") is not none { return local_day() }
  day = time.Date.parse(Storage.get(:unsent, "example_day") else "") else local_day()
  _ = Storage.set(:unsent, "example_day", "{day}")
  day
}

// Undo would erase the other tab's work. That tab may also have been the first to pass midnight.
fn follow_other_tab() {
  @history.clear()
  @today = local_day()
}

// A workshop's screen is often left on for days.
task follow_the_calendar {
  loop {
    await sleep(1m)
    @today = local_day()
  }
}

// Work the change out from the workshop that `make_change` is given, since `shop` may still be on
// an earlier day. Returns false, and says why, if another tab has got in first. Nothing is changed
// then, or if the change fails.
pub fn change<E>(make_change: fn(edit Workshop) fails E) -> ignorable Bool fails E {
  @today = local_day()
  before = copy @shop
  var next = copy before
  make_change(edit next)
  if next == before { return true }
  if not save(next) { return false }
  @history.record(before)
  true
}

pub fn undo() {
  var earlier = copy @shop
  if @history.undo(edit earlier) { _ = save(earlier) }
}

pub fn redo() {
  var later = copy @shop
  if @history.redo(edit later) { _ = save(later) }
}

// A tab that was frozen can have missed another's save. It mustn't write over that, nor apply an
// edit such as Sign off all to a plan that nobody here has seen.
fn save(next: Workshop) -> Bool {
  shown = copy @saved.value
  is_saved = @saved.change(newest => {
    if newest != shown { return false }
    newest = copy next
    true
  })

  if not is_saved {
    @history.clear()
    toasts.show("Another tab has changed the board. Check it, and try again.", kind: :warning)
  }

  is_saved
}
