// The form for adding a truck, or for changing the one that has this id.
import unicode
import ../rules/truck { DailyHours, Truck, TruckId, TruckName, usual_daily_hours }
import ../screens
import ../store
import ./form_parts { FormDialog, SizeField }

// A new truck is most likely the same model as the last one that was entered.
fn starting_point(id: TruckId?) -> Truck {
  if id is some(known) { return store.shop.trucks[known] }
  store.shop.trucks.values().last()
    else Truck { name: "Truck", size: :r57_40, daily_hours: usual_daily_hours }
}

pub view TruckForm(id: TruckId?) {
  var typed_name: Text = if id is none { "" } else { starting_point(id).name }
  var size = starting_point(id).size
  var hours: DailyHours = starting_point(id).daily_hours
  var problem: Text? = none

  fn save() {
    name = TruckName.of(unicode.trim(@typed_name)) else {
      @problem = "A truck's name has 1 to 20 characters."
      return
    }

    truck = Truck { name, size: @size, daily_hours: @hours }
    @problem = screens.submit(shop => {
      if id is some(known) { shop.update_truck(known, truck) } else { _ = shop.add_truck(truck) }
    })
  }

  <FormDialog
    title={if id is none { "Add a truck" } else { "Edit truck" }}
    problem={@problem}
    on.save={save()}
  >
    view extra() {
      if id is some(known) {
        <button type="button" class="ghost danger" on.click={screens.delete_truck(known)}>
          "Delete truck"
        </button>
      }
    }
    <label class="whole-row">
      "Name or fleet number" <input required autocomplete="off" value={edit @typed_name}/>
    </label>
    <SizeField size={edit @size}/>
    <label>"Hours worked a day" <input required inputmode="numeric" value={edit @hours}/></label>
  </FormDialog>
}
