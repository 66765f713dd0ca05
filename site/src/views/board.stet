// The whole fleet beside the spare rack, as the plan has them.
import icons { Icon }
import locale
import widgets/toasts
import ../carrying
import ../files
import ../rules/findings { tally }
import ../rules/suggest { suggest }
import ../screens
import ../store
import ./rack { Racks }
import ./tire_tile { DraggedTire }
import ./truck_card { TruckCard }

pub view Board() {
  live trucks = {
    var ids = store.shop.trucks.keys()
    locale.sort_by(edit ids, id => store.shop.trucks[id].name)
    ids
  }

  <div class="board" on.touchmove={if carrying.is_dragging { event.prevent_default() }}>
    <section class="fleet" aria-label="Fleet">
      <header>
        <Summary/>
        <div class="row">
          <button
            class="on-floor"
            disabled={store.steps_left == 0}
            on.click={store.change(shop => shop.clear_plan())}
          >
            "Clear plan"
          </button>
          <button class="primary" on.click={suggest_swaps()}>
            <Icon name={icons.arrow_left_right}/>"Suggest swaps"
          </button>
        </div>
      </header>
      <HowTo/>
      <div class="trucks">
        for id in @trucks key id { <TruckCard id={id}/> }
        <button class="add-truck" on.click={screens.open(:new_truck)}>
          <Icon name={icons.plus}/>"Add truck"
        </button>
      </div>
    </section>
    <Racks/>
    if carrying.is_dragging { <DraggedTire/> }
    if carrying.is_choosing { <MovePrompt/> }
  </div>
}

fn suggest_swaps() {
  before = tally(store.shop).problems()
  if not store.change(shop => suggest(edit shop)) { return }
  left = tally(store.shop).problems()
  toasts.show(outcome_text(before - left, left), kind: if left == 0 { :success } else { :warning })
}

fn outcome_text(mended: Int, left: Int) -> Text {
  done = "The plan now mends {mended.with_noun("more problem", "more problems")}."
  stuck = "No suitable tire was found for {left.with_noun("problem", "problems")}."
  match (mended, left) {
    (0, 0) => "There's nothing to mend."
    (0, _) => stuck
    (_, 0) => "{done} The job card has the steps."
    else => "{done} {stuck}"
  }
}

view HowTo() {
  <p class="how-to muted">
    if store.shop.trucks.is_empty() {
      "Add a truck, and then click each of its wheels to enter the tire that's on it."
    } else if store.is_untouched {
      "Drag a tire to plan a move, or click it for details. This fleet is an example. "
      <button class="link" on.click={files.start_empty()}>"Start your own"</button>
    } else {
      "Drag a tire to plan a move, or click it for details. Blue tires are waiting for the fitters."
    }
  </p>
}

view MovePrompt() {
  <div class="prompt dark" role="status">
    <span>"Choose a place for {carrying.held else ""}."</span>
    <button id="cancel-move" class="small" on.click={carrying.let_go()}>"Cancel"</button>
  </div>
}

view Summary() {
  live counts = tally(store.shop)
  live moving = store.shop.tires.count((serial, _) => store.shop.is_moving(serial))

  <ul class="summary">
    <li class.is-bad={@counts.mismatches > 0}>
      <b>"{@counts.mismatches}"</b>
      if @counts.mismatches == 1 { " mismatched pair" } else { " mismatched pairs" }
    </li>
    <li class.is-bad={@counts.faults > 0}>
      <b>"{@counts.faults}"</b>
      if @counts.faults == 1 { " wheel fault" } else { " wheel faults" }
    </li>
    <li class.is-due={@counts.due > 0}><b>"{@counts.due}"</b>" due soon"</li>
    <li class.is-planned={@moving > 0}><b>"{@moving}"</b>" to move"</li>
  </ul>
}
