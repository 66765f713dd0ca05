// The workshop that the page shows.
import locale
import time
import ./rules/example { example_workshop }

var today = local_day()

pub live shop = example_workshop(@today)

fn local_day() -> time.Date { locale.local_date(Clock.now()) else time.date(Clock.now()) }
