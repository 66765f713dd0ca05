// How tread will wear away. It goes at a steady rate for each hour worked.
import ./site_rules { SiteRules, Tolerance, WearRate }
import ./tire { Depth, Microns, Tire, microns_per_mm }
import ./truck { Axle, DailyHours, Truck }

// The tread that a day's work takes, which is counted when the date changes.
pub fn microns_a_night(rate: WearRate, daily_hours: DailyHours) -> Int {
  claim 1 <= result <= 24 * 200

  Int(daily_hours) * rate
}

fn tread_after(days: Size, tread: Microns, rate: WearRate, truck: Truck) -> Microns {
  max(0, tread - days * microns_a_night(rate, truck.daily_hours))
}

fn days_to_limit(tread: Microns, limit: Depth, rate: WearRate, truck: Truck) -> Size {
  // It's the first day on which the tread is down to the limit.
  claim tread_after(result, tread, rate, truck) <= limit * 1000
  claim result == 0 or tread_after(result - 1, tread, rate, truck) > limit * 1000

  max(0, tread - limit * microns_per_mm).ceil_div(microns_a_night(rate, truck.daily_hours))
}

// `days_here` is how long a tire can stay on its axle, and `days_left` how long until it's scrap.
pub data Outlook { days_here: Int, days_left: Int }

// `rate` is the tire's on this axle. A front tire is expected to move to the rear of the same truck
// when it reaches the front limit, and to wear there at the site's rate.
pub fn outlook(tire: Tire, rules: SiteRules, truck: Truck, axle: Axle, rate: WearRate) -> Outlook {
  days_here = days_to_limit(tire.tread, rules.limit(axle), rate, truck)
  tread_then = tread_after(days_here, tire.tread, rate, truck)
  days_later = days_to_limit(tread_then, rules.scrap_limit, rules.rear_wear, truck)
  Outlook { days_here, days_left: days_here + days_later }
}

// How long a spare would last at the rear.
pub fn hours_left(tire: Tire, rules: SiteRules) -> Int {
  max(0, tire.tread - rules.scrap_limit * microns_per_mm) / rules.rear_wear
}

spec fn diameter_after(days: Int, tire: Tire, rate: WearRate, truck: Truck) -> Int {
  tire.exact_diameter - 2 * days * rate * truck.daily_hours
}

// How long a pair that's within the tolerance stays so, if both tires keep some tread. It's none if
// they wear alike.
pub fn days_to_drift(
  one: Tire,
  one_rate: WearRate,
  other: Tire,
  other_rate: WearRate,
  truck: Truck,
  tolerance: Tolerance,
) -> Int? {
  spec is_matched = one.gap_to(other) <= tolerance
  claim (result is none) == (one_rate == other_rate)
  claim if is_matched and result is some(days) {
    days > 0 and every day in 0..=days {
      gap = diameter_after(day, one, one_rate, truck)
        - diameter_after(day, other, other_rate, truck)
      (gap.abs() >= tolerance * 1000 + 500) == (day == days)
    }
  }

  // The faster tire may be the larger, and then the gap closes before it opens.
  lead = one.exact_diameter - other.exact_diameter
  hours = truck.daily_hours
  gain = 2 * (microns_a_night(other_rate, hours) - microns_a_night(one_rate, hours))
  if gain == 0 { return none }

  // A gap is rounded before it's judged.
  too_far = Int(tolerance) * microns_per_mm + microns_per_mm / 2
  (too_far - if gain > 0 { lead } else { -lead }).ceil_div(gain.abs())
}
