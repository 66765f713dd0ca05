// A stack for each month, with a layer for each tire that wears out in it.
import locale
import time
import ../rules/forecast { count_by_month, months_ahead }

pub view WearChart(dates: [time.Date], today: time.Date) {
  counts = count_by_month(dates, today)

  // A few tires shouldn't be stretched to fill the chart.
  tallest = max(6, counts.max() else 0)

  <ol class="chart" aria-label="Tires that wear out in each month">
    for month, count in counts key month {
      <li>
        <b class.muted={count == 0}>"{count}"</b>
        if count > 0 {
          <div class="pile" style.height="{120 * count / tallest}px">
            for layer in 0..count key layer { <div></div> }
          </div>
        }
        <small>{month_label(today, month)}</small>
      </li>
    }
  </ol>
}

fn month_label(today: time.Date, month: Int) -> Text {
  if month == months_ahead { return "Later" }
  locale.date(
    today.plus_months(month) else panic("next year is on the calendar"),
    style: :short_month,
  )
}
