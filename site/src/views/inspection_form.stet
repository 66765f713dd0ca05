// The form for a round of readings on one truck.
import time
import ../rules/followed_tire { FollowedTire }
import ../rules/reading { Reading }
import ../rules/tire { Depth, Diameter }
import ../rules/truck { Position, TruckId, Wheel }
import ../rules/workshop { Refusal }
import ../screens
import ../store
import ./form_parts { DateField, FormDialog }

data Line {
  tire: FollowedTire,
  position: Position,
  depth: Depth? = none,
  diameter: Diameter? = none,
}

// These are the tires that are really on it, whatever the plan says.
fn blank_lines(truck: TruckId) -> List<Line> {
  Position.all.filter_map(position => {
    serial = try store.shop.rotation.current.tire_on(Wheel { truck, position })
    Line { tire: FollowedTire(serial, store.shop), position }
  })
}

// The lines stay as they opened, so a move in another tab can't put a figure on the wrong tire.
pub view InspectionForm(truck: TruckId) {
  var date: time.Date? = none
  var lines = blank_lines(truck)
  var problem: Text? = none

  task follow_tires {
    restart on @lines.map(line => line.tire.seen_in(store.shop))

    for edit line in @lines { line.tire = line.tire.seen_in(store.shop) }
  }

  fn save() {
    @problem = screens.submit(shop => {
      for line in @lines {
        reading = Reading.typed(line.depth, line.diameter) else continue
        serial = line.tire.serial_in(shop) else fail Refusal.gone
        shop.add_reading(serial, @date else copy shop.day, reading)
      }
    })
  }

  <FormDialog title="Inspect {store.shop.trucks[truck].name}" problem={@problem} on.save={save()}>
    <DateField typed={edit @date}/>
    if @lines.is_empty() {
      <p class="whole-row muted">"There are no tires on this truck."</p>
    } else {
      <div class="whole-row lines">
        <small class="muted">"Blanks are skipped."</small>
        <span aria-hidden="true">"Tread (mm)"</span>
        <span aria-hidden="true">"Diameter (mm)"</span>
        for index, line in @lines key index {
          serial = line.tire.first_serial
          <div>
            <b>{serial}</b>
            <small class="muted">"{line.position.number}, {line.position.label}"</small>
          </div>
          <input
            aria-label="Tread of {serial}"
            inputmode="numeric"
            value={edit @lines[index].depth}
          />
          <input
            aria-label="Diameter of {serial}"
            inputmode="numeric"
            value={edit @lines[index].diameter}
          />
        }
      </div>
    }
  </FormDialog>
}
