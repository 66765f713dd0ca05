// When the fleet's tires wear out, month by month, so that new ones can be ordered in time.
import time

pub const months_ahead = 12

fn months_between(from: time.Date, to: time.Date) -> Int {
  (Int(to.year) - from.year) * 12 + Int(to.month) - from.month
}

// How many of the dates fall in each calendar month, starting with today's. The last count is for
// all those that are later than `months_ahead`.
pub fn count_by_month(dates: [time.Date], today: time.Date) -> List<Int> {
  List.filled_by(months_ahead + 1, month => {
    Int(dates.count(date => min(months_between(today, date), months_ahead) == month))
  })
}

test "dates are counted by calendar month, across the new year" {
  dates = [
    "2027-11-30", "2027-12-01", "2028-01-31", "2028-01-01", "2028-10-31", "2028-11-01",
    "2031-01-01",
  ].filter_map(text => time.Date.parse(text))
  expect count_by_month(dates, dates[0]) == [1, 1, 2, 0, 0, 0, 0, 0, 0, 0, 0, 1, 2]
}
