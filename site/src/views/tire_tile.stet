// A tire as it looks from above, with its figures written on the tread.
import icons { Icon }
import ../carrying
import ../rules/tire { Serial, Tire }
import ../screens
import ../store
import ../wording { mm, place_name, repairs_text }

// The tread bar is full at about the depth of a new tire.
const full_tread = 100

pub view TireTile(serial: Serial) {
  tire = store.shop.tires.get(serial) else return

  <button
    class="tire"
    aria-label={description(serial, tire)}
    tabindex={if carrying.held is none { 0 } else { -1 }}
    on.click={screens.open(:details(serial))}
    class.is-moving={store.shop.is_moving(serial)}
    class.is-held={carrying.held == serial}
    on.pointerdown={carrying.press(serial, event)}
  >
    <TireFace serial={serial} tire={tire}/>
  </button>
}

fn description(serial: Serial, tire: Tire) -> Text {
  place = place_name(store.shop, store.shop.planned_place(serial))
  figures = "diameter {mm(tire.diameter())}, tread {mm(tire.tread_mm())}"
  "{serial}, {place}, {figures}, {tire.kind.label}, repairs: {repairs_text(tire)}"
}

// The copy of a tire that follows the pointer.
pub view DraggedTire() {
  serial = carrying.held else return
  tire = store.shop.tires.get(serial) else return

  <div
    class="tire dragged"
    aria-hidden="true"
    style.left="{carrying.pointer.x}px"
    style.top="{carrying.pointer.y}px"
  >
    <TireFace serial={serial} tire={tire}/>
  </div>
}

view TireFace(serial: Serial, tire: Tire) {
  <span class="serial">{serial}</span>
  <span class="diameter"><small>"Ø"</small>"{tire.diameter()}"</span>
  <span class="tread-bar">
    <span style.width="{min(100, tire.tread_mm() * 100 / full_tread)}%"></span>
  </span>
  <span>"{tire.tread_mm()} mm"</span>
  <span class="marks">
    {tire.kind.code}
    if tire.is_repaired() { <span class="patch"><Icon name={icons.wrench}/></span> }
  </span>
}
