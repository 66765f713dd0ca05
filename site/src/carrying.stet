// The tire that the planner has picked up. Nothing changes until it's put down, so a drag that's
// interrupted leaves nothing to undo.
import browser
import extra/sortable/dragging
import widgets/toasts
import ./rules/followed_tire { FollowedTire }
import ./rules/layout { Place }
import ./rules/tire { Serial }
import ./store
import ./wording { place_name, refusal_text }

var picked: FollowedTire? = none

pub live held = @picked.map(tire => tire.serial_in(store.shop) else tire.first_serial)

task follow_picked {
  restart on @picked?.seen_in(store.shop)

  @picked = @picked?.seen_in(store.shop)
}

// The place that's under the pointer during a drag.
pub var target: Place? = none

live drag = dragging.drag<Serial>(
  on.lift: lift(value),
  on.follow: aim(),
  on.drop: drop(),
  on.cancel: let_go(),
)

pub live is_dragging = @drag.is_lifted
pub live is_choosing = @held is not none and not @is_dragging
pub live pointer = @drag.pointer

pub fn press(serial: Serial, event: PointerEvent) { @drag.begin(serial, event.handle) }

// The element that stands for a place has this id, and the class "place".
pub fn place_id(place: Place) -> HtmlName {
  match place {
    :rack => "rack"
    :scrap => "scrap"
    :wheel(wheel) => "wheel-{wheel.truck}-{wheel.position.number}"
  }
}

// Picks a tire up without a drag, so that a click or a key can choose its place.
pub fn pick_up(serial: Serial) {
  @picked = FollowedTire(serial, store.shop)
  Window.focus("cancel-move")
}

fn lift(serial: Serial) {
  @picked = FollowedTire(serial, store.shop)
  @drag.capture_in(document.body)
}

fn under_pointer(selector: Str) -> HTMLElement? {
  document.element_from_point(@pointer.x, @pointer.y)?.closest(selector)?.as<HTMLElement>()
}

fn aim() {
  id = under_pointer(".place")?.id else ""
  @target = store.shop.all_places().first_where(place => "{place_id(place)}" == id)
}

fn drop() {
  aim()
  if @target is some(place) { put_down(place) } else { let_go() }
}

pub fn let_go() {
  @drag.stop()
  (@picked, @target) = (none, none)
}

pub fn put_down(place: Place) {
  serial = @held else return

  // The button that was pressed is about to go, so the focus follows the tire.
  if not @is_dragging { Window.focus_match(".tire[aria-label^='{serial},']", 0) }
  let_go()
  plan_move(serial, place)
}

pub fn plan_move(serial: Serial, to: Place) {
  displaced = store.shop.rotation.planned.occupant(to)
  is_saved = store.change(shop => shop.plan_move(serial, to)) catch refusal {
    toasts.show(refusal_text(refusal), kind: :warning)
    return
  }

  // The planner was watching the tire in hand, and may not have seen where the other one went.
  if is_saved and displaced is some(other) and other != serial {
    toasts.show(
      "{other} makes way, and goes to {place_name(store.shop, store.shop.planned_place(other))}."
    )
  }
}

task scroll_while_dragging {
  run while @is_dragging

  var last_frame = await Window.next_frame()
  loop {
    now = await Window.next_frame()
    if under_pointer(".racks, body") is some(box) { @drag.scroll_near_edges(box, now - last_frame) }
    last_frame = now
    aim()
  }
}
