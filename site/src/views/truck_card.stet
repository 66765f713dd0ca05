// One truck from above, with its six wheels and what's wrong with them.
import icons { Icon }
import ../carrying
import ../rules/findings { condition_of, findings_for, pairing }
import ../rules/truck { Position, Side, TruckId, Wheel }
import ../screens
import ../store
import ../wording { finding_text, mm, place_name }
import ./drop_hint { DropHint }
import ./tire_tile { TireTile }

pub view TruckCard(id: TruckId) {
  truck = store.shop.trucks.get(id) else return
  findings = findings_for(store.shop, id)

  <article class="panel truck" id="truck-{id}" aria-label={truck.name}>
    <header>
      <div>
        <h2>{truck.name}</h2>
        <small class="muted">"{truck.size.label} · {truck.daily_hours} h a day"</small>
      </div>
      <button
        class="small end"
        aria-label="Inspect {truck.name}"
        on.click={screens.open(:inspection(id))}
      >
        "Inspect"
      </button>
      <button
        class="ghost icon small"
        aria-label="Edit {truck.name}"
        on.click={screens.open(:edit_truck(id))}
      >
        <Icon name={icons.pencil}/>
      </button>
    </header>
    <div class="rig">
      <Chassis/>
      for position in Position.all { <WheelSlot wheel={Wheel { truck: id, position }}/> }
      for side in Side.all { <PairGauge truck={id} side={side}/> }
    </div>
    <ul class="findings">
      for index, finding in findings key index {
        <li class={if finding.is_fault() { "is-bad" } else { "is-due" }}>
          if finding.is_fault() {
            <Icon name={icons.triangle_alert}/>
          } else {
            <Icon name={icons.clock}/>
          }
          {finding_text(finding, store.shop.rules)}
        </li>
      }
      if findings.is_empty() {
        <li class="is-good"><Icon name={icons.check}/>"Nothing to flag"</li>
      }
    </ul>
  </article>
}

view WheelSlot(wheel: Wheel) {
  condition = condition_of(store.shop, wheel)

  <div
    class="place slot at-{wheel.position.number}"
    id={carrying.place_id(:wheel(wheel))}
    class.has-fault={condition.is_fault()}
    class.has-warning={condition is :due(_)}
  >
    <span class="position" aria-hidden="true">"{wheel.position.number}"</span>
    if store.shop.rotation.planned.tire_on(wheel) is some(serial) {
      <TireTile key={serial} serial={serial}/>
    } else {
      <BareWheel wheel={wheel}/>
    }
    if carrying.held is some(serial) { <DropHint serial={serial} wheel={wheel}/> }
  </div>
}

// A tire can be entered straight onto a wheel that's really bare, which is how a fleet is first
// entered.
view BareWheel(wheel: Wheel) {
  if store.shop.rotation.has_room(:wheel(wheel)) and carrying.held is none {
    <button
      class="bare"
      aria-label="Add a tire to {place_name(store.shop, :wheel(wheel))}"
      on.click={screens.open(:new_tire(:wheel(wheel)))}
    >
      <Icon name={icons.plus}/>"Add"
    </button>
  } else {
    <span class="bare">"No tire"</span>
  }
}

// A bracket under a rear pair, with the difference between their diameters.
view PairGauge(truck: TruckId, side: Side) {
  pair = pairing(store.shop, truck, side) else return

  <p
    class="gauge gauge-{side.name}"
    class.is-good={pair.is_matched()}
    class.is-bad={not pair.is_matched()}
  >
    if pair.is_matched() { <Icon name={icons.check}/> } else { <Icon name={icons.x}/> }
    if pair.has_mixed_types and not pair.is_over_tolerance {
      "Mixed types"
    } else {
      "{mm(pair.gap)} apart"
    }
  </p>
}

view Chassis() {
  <svg viewBox="0 0 300 250" aria-hidden="true">
    <path class="steel" d="M80 56h140v12H80z M120 162h60v24h-60z M147 84h6v80h-6z"/>
    <path
      class="frame"
      d="M118 80h13l11 52v84h-9v-82z M169 80h13l-15 54v82h-9v-84z M134 120h32v7h-32z M133 209h34v7h-34z"
    />
    <circle class="steel" cx="150" cy="174" r="14"/>
    <rect class="frame" x="94" y="2" width="112" height="10" rx="3"/>
    <rect class="deck" x="100" y="9" width="100" height="82" rx="6"/>
    <rect class="cab" x="106" y="30" width="36" height="44" rx="4"/>
    <path class="steel" d="M109 33h30l-3 10h-24z"/>
    <path class="grille" d="M110 16h80 M110 21h80 M152 60h40 M152 66h40 M152 72h40 M152 78h40"/>
    <circle class="frame" cx="161" cy="41" r="8"/>
    <circle class="frame" cx="183" cy="41" r="8"/>
  </svg>
}
