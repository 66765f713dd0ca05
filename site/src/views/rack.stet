// The tires that the plan has on no truck.
import icons { Icon }
import ../carrying
import ../rules/layout { Place }
import ../rules/tire { TireSize }
import ../screens
import ../store
import ./tire_tile { TireTile }

pub view Racks() {
  <aside class="racks" aria-label="Tires off the trucks">
    <Rack place={:rack} title="Spare rack" empty="No spares."/>
    <Rack place={:scrap} title="Scrap bay" empty="Drop a finished tire here."/>
  </aside>
}

// Each size has a shelf, with the largest diameter first, so that likely pairs stand together.
view Rack(place: Place, title: Str, empty: Str) {
  live serials = store.shop.rotation.planned.tires_at(place)
    .sorted_by(serial => -store.shop.tires[serial].diameter())

  <section
    class="panel place"
    id={carrying.place_id(place)}
    class.is-target={carrying.target == place}
    aria-label={title}
  >
    <header>
      <h2>{title}</h2>
      <span class="badge">"{@serials.size}"</span>
      if carrying.is_choosing {
        <button
          class="small end"
          aria-label="Put here: {title}"
          on.click={carrying.put_down(place)}
        >
          "Put here"
        </button>
      } else if place == :rack {
        <button class="small end" on.click={screens.open(:new_tire(:rack))}>
          <Icon name={icons.plus}/>"Add tire"
        </button>
      }
    </header>
    if @serials.is_empty() { <p class="muted">{empty}</p> }
    for size in TireSize.all.reversed() {
      shelf = @serials.filter(serial => store.shop.tires[serial].size == size)
      if shelf.is_empty() { continue }
      <h3>{size.label}</h3>
      <div class="shelf">
        for serial in shelf key serial { <TireTile serial={serial}/> }
      </div>
    }
  </section>
}
