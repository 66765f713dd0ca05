// Which part of the page is showing, and what happens when a form is sent.
import widgets/dialog
import widgets/toasts
import ./carrying
import ./rules/followed_tire { FollowedTire }
import ./rules/layout { Layout, Place }
import ./rules/tire { Serial }
import ./rules/truck { TruckId }
import ./rules/workshop { Refusal, Workshop }
import ./store
import ./wording { refusal_text }

pub table Screen | label: Str {
  board          | "Board"
  tire_life      | "Tire life"
  job_card       | "Job card"
}

// What can be open over a screen.
pub type Overlay =
  | details(Serial)
  | new_tire(Place)
  | edit_tire(Serial)
  | new_truck
  | edit_truck(TruckId)
  | inspection(TruckId)
  | site_rules
  | files

pub var screen = Screen.board
var opened: Overlay? = none

// The tire whose details or Edit form is open.
var opened_tire: FollowedTire? = none

// Another tab may delete the tire or the truck that an overlay is about, or correct its serial.
pub live overlay = if @opened is some(wanted) { as_it_is_now(wanted, store.shop) } else { none }

task follow_opened_tire {
  restart on @opened_tire?.seen_in(store.shop)

  @opened_tire = @opened_tire?.seen_in(store.shop)
}

// Without this, an overlay would open again by itself if the other tab undid the deletion.
task close_when_subject_goes {
  run while @opened is not none and @overlay is none

  close()
}

fn as_it_is_now(wanted: Overlay, shop: Workshop) -> Overlay? {
  match wanted {
    :details(_) => :details(try (try @opened_tire).serial_in(shop))
    :edit_tire(_) => :edit_tire(try (try @opened_tire).serial_in(shop))
    :new_tire(place) => if shop.all_places().has(place) { wanted } else { none }
    :edit_truck(id) | :inspection(id) => if shop.trucks.has(id) { wanted } else { none }
    :new_truck | :site_rules | :files => wanted
  }
}

pub fn show(next: Screen) {
  carrying.let_go()
  @screen = next
}

// After a laptop has slept, the page can be days behind until its next look at the calendar.
pub fn open(next: Overlay) {
  store.check_the_date()
  carrying.let_go()
  @opened = next
  @opened_tire = match next {
    :details(serial) | :edit_tire(serial) => FollowedTire(serial, store.shop)
    else => none
  }
}

pub fn close() { (@opened, @opened_tire) = (none, none) }

// Saves a dialog's change, closes the dialog, and announces any moves that the change called off.
// If the change is refused, it returns why, and the dialog stays open.
pub fn submit<E>(make_change: fn(edit Workshop) fails Refusal | E) -> Text? fails E {
  earlier_plan = copy store.shop.rotation.planned
  is_saved = store.change(make_change) catch Refusal(refusal) { return refusal_text(refusal) }
  if not is_saved { return "Nothing was saved, since the board had changed." }
  close()
  announce_called_off_moves(earlier_plan)
  none
}

// No dialog moves a tire, so one whose plan has changed was called off.
fn announce_called_off_moves(earlier_plan: Layout) {
  called_off = earlier_plan.places.filter_map((was, place) => {
    serial = store.shop.tire_known_as(was) else panic("saving a form deletes no tire")
    if store.shop.planned_place(serial) != place { some(serial) } else { none }
  })

  if called_off.is_empty() { return }
  toasts.show(
    "Called off, since the rules now forbid it: moving {called_off.join(", ")}.",
    kind: :warning,
  )
}

// The serial that the Edit form's tire has now. It's none if that form isn't open.
fn edited_serial() -> Serial? {
  if @overlay is some(:edit_tire(serial)) { serial } else { none }
}

pub action delete_edited_tire() {
  skip if running

  serial = edited_serial() else return
  detail = "Its record is erased. To have fitters take it off a truck, scrap it instead."
  if await dialog.confirm(
    "Delete {serial}?",
    detail: detail,
    accept: "Delete",
    is_destructive: true,
  ) {
    // While the question was open, another tab may have corrected or deleted the tire.
    now = edited_serial() else return
    close()
    store.change(shop => shop.delete_tire(now))
  }
}

pub action delete_truck(id: TruckId) {
  skip if running

  name = copy store.shop.trucks[id].name
  detail = "Its tires are recorded as being on the spare rack."
  if await dialog.confirm(
    "Delete {name}?",
    detail: detail,
    accept: "Delete",
    is_destructive: true,
  ) {
    close()

    // Deleting a truck doesn't free its id. But while the question was open, another tab may have
    // replaced the board, or undone this truck's adding, and so given the id to another.
    store.change(shop => if shop.trucks.get(id)?.name == name { shop.delete_truck(id) })
  }
}
