// How tread wears away. It goes at a steady rate for each hour worked, which differs by axle.
import ./site_rules { SiteRules }
import ./tire { Microns, Tire, microns_per_mm }
import ./truck { Axle, Truck }

fn microns_a_day(rules: SiteRules, truck: Truck, axle: Axle) -> Int {
  Int(rules.rate(axle)) * truck.daily_hours
}

fn tread_after(days: Size, tread: Microns, rules: SiteRules, truck: Truck, axle: Axle) -> Microns {
  max(0, tread - days * microns_a_day(rules, truck, axle))
}

fn days_to_limit(tread: Microns, rules: SiteRules, truck: Truck, axle: Axle) -> Size {
  // It's the first day on which the tread is down to the axle's limit.
  spec limit = rules.limit(axle) * microns_per_mm
  claim tread_after(result, tread, rules, truck, axle) <= limit
  claim result == 0 or tread_after(result - 1, tread, rules, truck, axle) > limit

  usable = max(0, tread - rules.limit(axle) * microns_per_mm)
  usable.ceil_div(microns_a_day(rules, truck, axle))
}

// `days_here` is how long a tire can stay on its axle, and `days_left` how long until it's scrap.
pub data Outlook { days_here: Int, days_left: Int }

// A front tire is expected to move to the rear of the same truck when it reaches the front limit.
pub fn outlook(tire: Tire, rules: SiteRules, truck: Truck, axle: Axle) -> Outlook {
  days_here = days_to_limit(tire.tread, rules, truck, axle)
  tread_then = tread_after(days_here, tire.tread, rules, truck, axle)
  Outlook { days_here, days_left: days_here + days_to_limit(tread_then, rules, truck, :rear) }
}

// How long a spare would last at the rear.
pub fn hours_left(tire: Tire, rules: SiteRules) -> Int {
  max(0, tire.tread - rules.scrap_limit * microns_per_mm) / rules.rear_wear
}
