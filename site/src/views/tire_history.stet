// A tire's stays and its readings, as its details list them.
import icons { Icon }
import locale
import time
import widgets/toasts
import ../rules/reading { Reading }
import ../rules/tire { Depth, Diameter, Serial }
import ../store
import ../wording { reading_text, refusal_text, stay_dates, stay_rate }
import ./form_parts { DateField }

pub view StayList(serial: Serial) {
  history = store.shop.histories.get(serial) else return
  is_fitted = store.shop.current_place(serial) is :wheel(_)

  <section aria-label="Stays">
    <h3>"Stays"</h3>
    if history.stays.is_empty() { <p class="muted">"It hasn't been on a wheel."</p> }
    <ul class="list stays">
      for index, stay in history.stays.reversed() key index {
        is_open = is_fitted and index == 0
        <li>
          <div>
            <b>"{store.shop.truck_name(stay.wheel.truck)} position {stay.wheel.position.number}"</b>
            <small>{stay_dates(stay, is_open)}</small>
            <small>{stay_rate(stay, is_open, history.readings, store.shop.rules)}</small>
          </div>
        </li>
      }
    </ul>
  </section>
}

pub view ReadingList(serial: Serial) {
  fn delete(date: time.Date) {
    _ = store.change(shop => shop.delete_reading(serial, date)) catch refusal {
      toasts.show(refusal_text(refusal), kind: :warning)
    }
  }

  history = store.shop.histories.get(serial) else return

  <section aria-label="Readings">
    <h3>"Readings"</h3>
    <NewReading serial={serial}/>
    <ul class="list readings">
      for date in history.readings.keys().sorted_by(date => -date.day_number()) key date {
        <li>
          <div><b>{locale.date(date)}</b><small>{reading_text(history.readings[date])}</small></div>
          if history.can_delete(date) {
            <button
              class="ghost icon small"
              aria-label="Delete the reading of {locale.date(date)}"
              on.click={delete(date)}
            >
              <Icon name={icons.trash_2}/>
            </button>
          } else {
            <small class="muted">"Can't be deleted"</small>
          }
        </li>
      }
    </ul>
  </section>
}

view NewReading(serial: Serial) {
  var date: time.Date? = none
  var depth: Depth? = none
  var diameter: Diameter? = none
  var problem: Text? = none

  fn add() {
    reading = Reading.typed(@depth, @diameter) else {
      @problem = "Enter a tread depth, a diameter or both."
      return
    }

    is_saved = store.change(shop => {
      shop.add_reading(serial, @date else copy shop.day, reading)
    }) catch refusal {
      @problem = refusal_text(refusal)
      return
    }

    if is_saved { (@depth, @diameter, @problem) = (none, none, none) }
  }

  <form on.submit={add()}>
    <label>"Tread (mm)" <input inputmode="numeric" value={edit @depth}/></label>
    <label>"Diameter (mm)" <input inputmode="numeric" value={edit @diameter}/></label>
    <DateField typed={edit @date}/>
    <button>"Add reading"</button>
    if @problem is some(message) {
      <p class="alert danger whole-row" role="alert">{message}</p>
    }
  </form>
}
