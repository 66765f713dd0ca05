// All that's known about one tire, and what can be done with it.
import icons { Icon }
import locale
import widgets/dialog
import ../carrying
import ../rules/findings { condition_on, outlook_on, prospect }
import ../rules/layout { Place }
import ../rules/suggest { spares_for }
import ../rules/tire { Serial, Tire, shown_diameter }
import ../rules/truck { Wheel }
import ../rules/wear { hours_left }
import ../screens
import ../store
import ../wording { condition_text, date_in, mm, place_name, repairs_text }
import ./tire_history { ReadingList, StayList }

pub view TireDetails(serial: Serial) {
  tire = store.shop.tires.get(serial) else return
  former = store.shop.former_serials(serial)

  <dialog.Sheet side={:right} aria-label="Tire {serial}" on.close={screens.close()}>
    <div class="details">
      <header>
        <hgroup>
          <h2>{serial}</h2>
          <p>"{tire.size.label} · {tire.kind.label}"</p>
          if not former.is_empty() { <p class="former">"Formerly {former.join(", ")}"</p> }
        </hgroup>
        <button class="ghost icon" aria-label="Close" on.click={screens.close()}>
          <Icon name={icons.x}/>
        </button>
      </header>
      <Facts serial={serial} tire={tire}/>
      <Actions serial={serial}/>
      if store.shop.planned_place(serial) is :wheel(wheel) { <Spares wheel={wheel}/> }
      if not former.is_empty() { <FormerSerials serials={former}/> }
      <StayList serial={serial}/>
      <ReadingList key={serial} serial={serial}/>
    </div>
  </dialog.Sheet>
}

view Facts(serial: Serial, tire: Tire) {
  planned = store.shop.planned_place(serial)
  taped = store.shop.histories[serial].last(:diameter)

  <dl>
    <Fact name="Now at" text={place_name(store.shop, store.shop.current_place(serial))}/>
    if store.shop.is_moving(serial) {
      <Fact name="Planned for" class="is-planned" text={place_name(store.shop, planned)}/>
    }
    <Fact name="Diameter today" text={mm(tire.diameter())}/>
    <Fact
      name="Last entered"
      text="{mm(shown_diameter(taped.microns))} on {locale.date(taped.date)}"
    />
    <Fact name="Tread today" text={mm(tire.tread_mm())}/>
    <Fact name="Repairs" text={repairs_text(tire)}/>
    match planned {
      :wheel(wheel) => <Projection serial={serial} wheel={wheel}/>
      :rack => <Fact
        name="Life at the rear"
        text="{hours_left(tire, store.shop.rules).with_commas()} hours"
      />
      :scrap => {}
    }
  </dl>
}

view Projection(serial: Serial, wheel: Wheel) {
  outlook = outlook_on(store.shop, serial, wheel)
  condition = condition_on(store.shop, serial, wheel)

  if wheel.position.axle == :front {
    <Fact name="Front limit" text={date_in(store.shop, outlook.days_here)}/>
  }
  <Fact name="Wears out" text={date_in(store.shop, outlook.days_left)}/>
  if condition != :sound {
    <Fact
      name="Flag"
      class={if condition.is_fault() { "is-bad" } else { "is-due" }}
      text={condition_text(condition, store.shop.rules)}
    />
  }
}

view Fact(name: Str, text: Str, ...dd) {<div class="fact"><dt>{name}</dt><dd ...>{text}</dd></div>}

view Actions(serial: Serial) {
  fn pick_up() {
    screens.close()
    screens.show(:board)
    carrying.pick_up(serial)
  }

  fn send(place: Place) {
    screens.close()
    carrying.plan_move(serial, place)
  }

  planned = store.shop.planned_place(serial)

  <div class="row">
    <button class="primary" on.click={pick_up()}>"Move…"</button>
    if planned != :rack { <button on.click={send(:rack)}>"To rack"</button> }
    if planned != :scrap { <button on.click={send(:scrap)}>"Scrap"</button> }
    <button on.click={screens.open(:edit_tire(serial))}>"Edit"</button>
  </div>
}

view Spares(wheel: Wheel) {
  live spares = spares_for(store.shop, wheel)

  fn swap_in(serial: Serial) {
    screens.close()
    carrying.plan_move(serial, :wheel(wheel))
  }

  <section>
    <h3>"Spares that suit this position"</h3>
    if @spares.is_empty() { <p class="muted">"There are none on the rack."</p> }
    <ul class="list spares">
      for serial in @spares key serial {
        tire = store.shop.tires[serial]
        <li>
          <div>
            <b>{serial}</b>
            <small>
              "{tire.kind.label}, {mm(tire.tread_mm())} of tread"
              if prospect(store.shop, serial, wheel) is :paired(pair) {
                ", {mm(pair.gap)} from its mate"
              }
              if tire.is_repaired() { ", repaired" }
            </small>
          </div>
          <button class="small" aria-label="Swap in {serial}" on.click={swap_in(serial)}>
            "Swap in"
          </button>
        </li>
      }
    </ul>
  </section>
}

view FormerSerials(serials: [Serial]) {
  <section aria-label="Former serials">
    <h3>"Former serials"</h3>
    <p class="muted">
      "A sheet's row with a former serial counts for this tire. Drop one to free it for another."
    </p>
    <ul class="list">
      for former in serials key former {
        <li>
          <div><b>{former}</b></div>
          <button
            class="small"
            aria-label="Drop the former serial {former}"
            on.click={store.change(shop => shop.drop_former_serial(former))}
          >
            "Drop"
          </button>
        </li>
      }
    </ul>
  </section>
}
