// The workshop that the page shows, which is saved in the browser. Every change to it goes through
// `change`, and is one step for Undo. The log of printed cards is saved beside it, and is never
// undone.
import locale
import storage
import time
import extra/undo
import widgets/toasts
import ./rules/card_log { CardLog, card_for }
import ./rules/example { example_workshop }
import ./rules/workshop { Workshop }

pub var today = local_day()
var first_day = example_day()
var undo_steps = undo.History<Workshop>.new(max_steps: 100)

live saved = storage.slot(
  "workshop",
  example_workshop(min(@first_day, @today)),
  area: :unsent,
  on.outside_change: follow_other_tab(),
)

live card_log = storage.slot("cards", CardLog(), area: :unsent)

pub live shop = @saved.value.as_of(@today)
pub live card = @shop.rotation.card()
pub live steps_left = @card.count(step => @shop.rotation.progress(step) != :done)
live named_card = card_for(@shop, @card)
pub live printout = @card_log.value.printout_of(@named_card)
pub live outdated_number = @card_log.value.warning(@named_card)
pub live is_untouched = @saved.found is none
pub live is_unreadable = @saved.is_unreadable
pub live is_dated_ahead = @shop.day > @today
pub live can_undo = @undo_steps.can_undo()
pub live can_redo = @undo_steps.can_redo()

fn local_day() -> time.Date { locale.local_date(Clock.now()) else time.date(Clock.now()) }

pub fn check_the_date() { @today = local_day() }

// The example isn't saved until it's edited, but it wears from the first visit all the same.
fn example_day() -> time.Date {
  if Storage.get(:unsent, "workshop") is not none { return local_day() }
  day = time.Date.parse(Storage.get(:unsent, "example_day") else "") else local_day()
  _ = Storage.set(:unsent, "example_day", "{day}")
  day
}

// It's none once a save has replaced it, even one that this tab had missed.
pub fn unreadable_text() -> Text? {
  @saved.read_again()
  if @is_unreadable { Storage.get(:unsent, "workshop") } else { none }
}

// The slot keeps each unreadable text that it replaces, as workshop.unread, workshop.unread.2 and
// so on.
pub fn replaced_texts() -> List<Text> {
  Storage.keys(:unsent)
    .filter(key => key.starts_with("workshop.unread"))
    .filter_map(key => Storage.get(:unsent, key))
}

// Undo would erase the other tab's work. That tab may also have been the first to pass midnight.
fn follow_other_tab() {
  @undo_steps.clear()
  check_the_date()
}

// A workshop's screen is often left on for days.
task follow_the_calendar {
  loop {
    await sleep(1m)
    check_the_date()
  }
}

// Work the change out from the workshop that `make_change` is given, since `shop` may still be on
// an earlier day. Returns false, and says why, if another tab has got in first. Nothing is changed
// then, or if the change fails.
pub fn change<E>(make_change: fn(edit Workshop) fails E) -> ignorable Bool fails E {
  check_the_date()
  before = copy @shop
  var next = copy before
  make_change(edit next)
  if next == before { return true }
  if not save(next) { return false }
  @undo_steps.record(before)
  true
}

pub fn undo() {
  var earlier = copy @shop
  if @undo_steps.undo(edit earlier) { _ = save(earlier, is_undo_or_redo: true) }
}

pub fn redo() {
  var later = copy @shop
  if @undo_steps.redo(edit later) { _ = save(later, is_undo_or_redo: true) }
}

// A tab that was frozen can have missed another's save. It mustn't write over that, nor apply an
// edit such as Sign off all to a plan that nobody here has seen.
fn save(next: Workshop, is_undo_or_redo: Bool = false) -> Bool {
  (shown, before) = (copy @saved.value, copy @named_card)
  is_saved = @saved.change(newest => {
    if newest != shown { return false }
    newest = copy next
    true
  })

  if not is_saved {
    report_missed_save()
    return false
  }

  after = copy @named_card
  @card_log.change(log => {
    // The log can be behind, as when the board couldn't be read.
    log.follow(before)
    if is_undo_or_redo and after.steps != before.steps { log.restore(after) }
    log.follow(after)
  })

  true
}

fn report_missed_save() {
  @undo_steps.clear()
  toasts.show("Another tab has changed the board. Check it, and try again.", kind: :warning)
}

// Numbers the card, unless it has a number. Returns false, and says why, if another tab has changed
// the board, since the card that this one showed may have been called off.
pub fn number_card() -> Bool {
  (shown, wanted) = (copy @saved.value, copy @named_card)
  @saved.read_again()
  if @saved.value != shown {
    report_missed_save()
    return false
  }

  earlier = @card_log.change(log => {
    was = copy log
    log.print(wanted)
    was
  })

  // A number that isn't saved could be given out again after a reload.
  if @card_log.has_failed and earlier.printout_of(wanted) is none {
    @card_log.set(earlier)
    toasts.show(
      "This browser couldn't save a number for the card, so it stays a draft.",
      kind: :warning,
    )
  }

  true
}

pub fn dismiss_warning(number: Int) { @card_log.change(log => log.dismiss(number)) }
