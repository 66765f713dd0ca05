// The forms for entering a tire, and for correcting one.
import icons { Icon }
import ../rules/layout { Place }
import ../rules/tire { Depth, Diameter, Repair, Serial, Tire, TireSize, TireType, read_serial }
import ../rules/workshop { Workshop }
import ../screens
import ../store
import ../wording { place_name }
import ./form_parts { FormDialog, SizeField }

const serial_rule = "A serial number has 1 to 20 letters, digits or hyphens."

data Entry {
  size: TireSize,
  kind: TireType = :standard,
  diameter: Diameter? = none,
  tread: Depth? = none,
  repairs: List<Repair> = [],
}

fn entry_for(tire: Tire) -> Entry {
  Entry {
    size: tire.size,
    kind: tire.kind,
    diameter: tire.diameter(),
    tread: tire.tread_mm(),
    repairs: tire.repairs,
  }
}

// Only the fields that the planner changed are stored. That keeps the fraction of a millimeter that
// the form doesn't show, and whatever another tab has saved since it opened.
fn save_changes(edit shop: Workshop, serial: Serial, opened: Entry, entry: Entry) {
  var tire = copy shop.tires[serial]
  if entry.size != opened.size { tire.size = entry.size }
  if entry.kind != opened.kind { tire.kind = entry.kind }
  if entry.repairs != opened.repairs {
    tire.repairs = entry.repairs + repairs_since(opened, tire.repairs)
  }

  shop.update_tire(serial, tire.size, tire.kind, tire.repairs)
  shop.measure_today(
    serial,
    if entry.tread != opened.tread { entry.tread } else { none },
    if entry.diameter != opened.diameter { entry.diameter } else { none },
  )
}

// The repairs that another tab has recorded since the form opened.
fn repairs_since(opened: Entry, take repairs: List<Repair>) -> List<Repair> {
  for part in opened.repairs {
    if repairs.find(part) is some(index) { _ = repairs.remove(index) }
  }

  repairs
}

// A spare is most likely the size of the last tire that was entered.
fn likely_size(place: Place) -> TireSize {
  if place is :wheel(wheel) {
    store.shop.trucks[wheel.truck].size
  } else {
    store.shop.tires.values().last()?.size else :r57_40
  }
}

pub view NewTireForm(place: Place) {
  var typed_serial = ""
  var entry = Entry { size: likely_size(place) }
  var problem: Text? = none

  fn save() {
    (some(diameter), some(depth)) = (@entry.diameter, @entry.tread) else return
    serial = read_serial(@typed_serial) else {
      @problem = serial_rule
      return
    }

    tire = Tire(@entry.size, @entry.kind, diameter, depth, @entry.repairs)
    @problem = screens.submit(shop => shop.add_tire(serial, tire, place))
  }

  <FormDialog
    title="Add a tire to {place_name(store.shop, place)}"
    problem={@problem}
    on.save={save()}
  >
    <SerialField typed={edit @typed_serial}/>
    <EntryFields entry={edit @entry}/>
  </FormDialog>
}

// `serial` changes if another tab corrects it.
pub view EditTireForm(serial: Serial) {
  var opened_serial = serial
  var typed_serial: Text = serial
  var opened = entry_for(store.shop.tires[serial])
  var entry = @opened
  var problem: Text? = none

  fn save() {
    wanted = read_serial(@typed_serial) else {
      @problem = serial_rule
      return
    }

    @problem = screens.submit(shop => {
      save_changes(edit shop, serial, @opened, @entry)
      if wanted != @opened_serial { shop.correct_serial(serial, wanted) }
    })
  }

  <FormDialog title="Edit {serial}" problem={@problem} on.save={save()}>
    view extra() {
      <button type="button" class="ghost danger" on.click={screens.delete_edited_tire()}>
        "Delete tire"
      </button>
    }
    <SerialField typed={edit @typed_serial}/>
    <EntryFields entry={edit @entry}/>
  </FormDialog>
}

view SerialField(edit typed: Text) {
  <label class="whole-row">
    "Serial number"
    <input required autocomplete="off" autocapitalize="characters" value={edit @typed}/>
  </label>
}

view EntryFields(edit entry: Entry) {
  <label>"Diameter (mm)" <input required inputmode="numeric" value={edit @entry.diameter}/></label>
  <label>"Tread depth (mm)" <input required inputmode="numeric" value={edit @entry.tread}/></label>
  <SizeField size={edit @entry.size}/>
  <label>
    "Type"
    <select value={edit @entry.kind}>
      for kind in TireType.all { <option value={kind.name}>{kind.label}</option> }
    </select>
  </label>
  <RepairsField repairs={edit @entry.repairs}/>
}

view RepairsField(edit repairs: List<Repair>) {
  <fieldset class="whole-row">
    <legend>"Repairs"</legend>
    <div class="fields">
      for part in Repair.all {
        <div class="row">
          {part.label}
          <button
            type="button"
            class="icon small end"
            aria-label="Remove a {part.name} repair"
            disabled={not @repairs.has(part)}
            on.click={if @repairs.find(part) is some(index) { _ = @repairs.remove(index) }}
          >
            <Icon name={icons.minus}/>
          </button>
          <output class="number">"{@repairs.count(repair => repair == part)}"</output>
          <button
            type="button"
            class="icon small"
            aria-label="Add a {part.name} repair"
            on.click={@repairs.push(part)}
          >
            <Icon name={icons.plus}/>
          </button>
        </div>
      }
    </div>
  </fieldset>
}
