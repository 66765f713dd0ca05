// Every tire in a table, with when it will wear out in the place that's planned for it.
import fields
import locale
import time
import extra/data_table { DataTable, column }
import ../rules/findings { outlook_on }
import ../rules/tire { Serial, Tire }
import ../rules/workshop { Workshop }
import ../screens
import ../store
import ../wording { date_in, days, mm }
import ./wear_chart { WearChart }

data Row {
  serial: Serial,
  location: Text,
  position: Int? = none,
  size: Text,
  kind: Text,
  diameter: Int,
  tread: Int,
  gauged_on: time.Date,
  rate: Int? = none,
  is_measured: Bool = false,
  repairs: Int,
  days_on_front: Int? = none,
  days_left: Int? = none,
}

pub Row is fields.Fields

fn row_for(shop: Workshop, serial: Serial, tire: Tire) -> Row {
  place = shop.planned_place(serial)
  loose = Row {
    serial,
    location: if place == :scrap { "Scrap bay" } else { "Spare rack" },
    size: tire.size.label,
    kind: tire.kind.label,
    diameter: tire.diameter(),
    tread: tire.tread_mm(),
    gauged_on: shop.histories[serial].last(:depth).date,
    repairs: tire.repairs.size,
  }

  wheel = place.as_wheel() else return loose
  outlook = outlook_on(shop, serial, wheel)
  Row {
    ..loose,
    location: shop.trucks[wheel.truck].name,
    position: wheel.position.number,
    rate: shop.rate_on(serial, wheel),
    is_measured: shop.measured_rate(serial, wheel) is not none,
    days_on_front: if wheel.position.axle == :front { outlook.days_here } else { none },
    days_left: outlook.days_left,
  }
}

const columns = [
  column("serial", "Serial"),
  column("location", "Location", filter: true),
  column("position", "Position"),
  column("size", "Size", filter: true),
  column("kind", "Type", filter: true),
  column("diameter", "Diameter"),
  column("tread", "Tread"),
  column("gauged_on", "Last gauged", searchable: false),
  column("rate", "Rate", searchable: false),
  column("repairs", "Repairs"),
  column("days_on_front", "Front limit", searchable: false),
  column("days_left", "Wears out", searchable: false),
  column("life", "Life left", cell_class: "wide-only", has_data: false),
]

pub view TireLife() {
  live rows = store.shop.tires.map((serial, tire) => row_for(store.shop, serial, tire))
  live table = data_table.table(@rows, row => row.serial, columns, default_sort: "days_left")
  live dates = @table.matching_rows().filter_map(row => store.shop.date_in(try row.days_left))
  live longest = max(1, @rows.filter_map(row => row.days_left).max() else 0)

  <div class="stack">
    <section class="panel">
      <h2>"Tires wearing out each month"</h2>
      <p class="muted">
        "This follows the plan, and expects each front tire to move to the rear at {mm(store.shop.rules.front_limit)}. "
        "Rates are in mm per 1,000 hours, and are the site's unless they're marked as measured. "
        "Filter the table by size to see what to order."
      </p>
      <WearChart dates={@dates} today={store.shop.day}/>
    </section>
    <section class="panel">
      <DataTable
        table={@table}
        label="Tires"
        empty="There are no tires yet. Add them on the board."
      >
        view buttons() {
          <p class="legend wide-only">
            <span class="on-front"></span>"Front"<span class="on-rear"></span>"Rear"
          </p>
        }
        view cell(row, field) {
          match field {
            "serial" => <button class="link" on.click={screens.open(:details(row.serial))}>
              {row.serial}
            </button>
            "diameter" => "{mm(row.diameter)}"
            "tread" => "{mm(row.tread)}"
            "gauged_on" => "{locale.date(row.gauged_on)}"
            "rate" => <Rate row={row}/>
            "days_on_front" => <Deadline days_away={row.days_on_front}/>
            "days_left" => <Deadline days_away={row.days_left}/>
            "life" => <LifeBar row={row} longest={@longest}/>
            else => "{@table.cell_text(row, field)}"
          }
        }
      </DataTable>
    </section>
  </div>
}

view Rate(row: Row) {
  rate = row.rate else return

  <span>
    if row.is_measured { <span class="badge">"measured"</span>" " }
    "{rate}"
  </span>
}

view Deadline(days_away: Int?) {
  count = days_away else return

  <span class.is-bad={count == 0} class.is-due={0 < count <= store.shop.rules.notice_days}>
    {date_in(store.shop, count)}
  </span>
}

view LifeBar(row: Row, longest: Int) {
  total = row.days_left else return
  front = row.days_on_front else 0

  <div class="life" role="img" aria-label="{days(total)} left">
    <span class="on-front" style.width="{100 * front / longest}%"></span>
    <span class="on-rear" style.width="{100 * (total - front) / longest}%"></span>
  </div>
}
