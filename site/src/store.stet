// The workshop that the page shows. Every change to it goes through `change`.
import locale
import time
import ./rules/example { example_workshop }
import ./rules/workshop { Workshop }

pub var shop = example_workshop(local_day())

fn local_day() -> time.Date { locale.local_date(Clock.now()) else time.date(Clock.now()) }

pub fn change<E>(make_change: fn(edit Workshop) fails E) fails E {
  var next = @shop
  make_change(edit next)
  @shop = next
}
