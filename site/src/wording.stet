// The words that the page uses for places, readings, findings and refusals.
import locale
import ./rules/findings { Condition, Finding }
import ./rules/layout { Place }
import ./rules/reading { Reading, Readings }
import ./rules/site_rules { Pairing, SiteRules, WearRate }
import ./rules/stay { Stay }
import ./rules/tire { Tire, shown_depth, shown_diameter }
import ./rules/workshop { Refusal, Workshop }

pub fn mm(length: Int) -> Text { "{length.with_commas()} mm" }

pub fn days(count: Int) -> Text { count.with_noun("day", "days") }

pub fn date_in(shop: Workshop, day_count: Int) -> Text {
  if day_count == 0 { "Now" } else { locale.date(shop.date_in(day_count)) }
}

pub fn repairs_text(tire: Tire) -> Text {
  if tire.is_repaired() {
    tire.repairs.map(repair => Text(repair.label)).join(", ")
  } else {
    "None"
  }
}

pub fn place_name(shop: Workshop, place: Place) -> Text {
  match place {
    :rack => "the spare rack"
    :scrap => "the scrap bay"
    :wheel(wheel) => "{shop.trucks[wheel.truck].name} position {wheel.position.number}"
  }
}

pub fn reading_text(reading: Reading) -> Text {
  diameter = reading.diameter.map(microns => mm(shown_diameter(microns)))
  depth = reading.depth else return "Diameter {diameter else panic("a reading has a figure")}"
  "Tread {mm(shown_depth(depth))}" + (diameter.map(text => ", diameter {text}") else "")
}

// A stay is open while the tire is still on that wheel.
pub fn stay_dates(stay: Stay, is_open: Bool) -> Text {
  from = stay.from().map(date => locale.date(date)) else "before the board knew it"
  until: Text = if is_open { "now" } else { locale.date(stay.until()) }
  "From {from}, until {until}"
}

pub fn stay_rate(stay: Stay, is_open: Bool, readings: Readings, rules: SiteRules) -> Text {
  if stay.measured_rate(readings) is some(rate) { return "Measured rate {rate} mm/1,000 h" }
  next: WearRate? = if is_open { rules.rate(stay.wheel.position.axle) } else { none }
  "Site's rate {stay.site_rates(next).map(rate => "{rate}").join(", then ")} mm/1,000 h"
}

pub fn condition_text(condition: Condition, rules: SiteRules) -> Text {
  match condition {
    :sound => "in good order"
    :due(count) => "due off in {days(count)}"
    :past_front_limit => "has reached the {mm(rules.front_limit)} front limit"
    :worn_out => "worn out"
    :banned(:wrong_size) => "wrong size for this truck"
    :banned(:repaired_on_front) => "repaired tire on the front"
    :empty => "no tire"
  }
}

pub fn pairing_text(pair: Pairing, rules: SiteRules) -> Text {
  apart = "{mm(pair.gap)} apart"
  size = if pair.is_over_tolerance { "{apart}, limit {mm(rules.tolerance)}" } else { apart }
  if pair.has_mixed_types { "mixed types, {size}" } else { size }
}

pub fn finding_text(finding: Finding, rules: SiteRules) -> Text {
  match finding {
    :wheel(position, condition) => "Position {position.number}: {condition_text(condition, rules)}"
    :mismatch(side, pair) => "{side.label}: {pairing_text(pair, rules)}"
    :drift(side, count) => "{side.label}: out of tolerance in {days(count)}"
  }
}

pub table refusal_text(refusal: Refusal) -> Text {
  :gone                       => "That tire or truck has been deleted."
  :serial_taken               => "There's already a tire with that serial number."
  :former_serial_of(serial)   => "That's a former serial number of {serial}, so no other tire can have it."
  :name_taken                 => "There's already a truck with that name."
  :wheel_taken                => "That position already has a tire, or one is planned for it."
  :banned(:wrong_size)        => "That tire is the wrong size for this truck."
  :banned(:repaired_on_front) => "Site rules keep repaired tires off the front."
  :bad_date                   => "A reading's date must be today, or up to 1,000 days earlier."
  :only_full_reading          => "A tire has to keep one reading with both a depth and a diameter."
}
