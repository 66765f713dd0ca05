// What the workshop knows about one tire. Where the tire is belongs to a Layout.
import json { Json }
import time

pub const microns_per_mm = 1000

// A serial has one spelling, so that "ab-1" and "AB-1" can't be entered as two tires.
pub type Serial = Text
  where 1 <= it.size <= 20 and it.bytes.all(byte => byte is 'A'..='Z' | '0'..='9' | '-'),
    "must be 1 to 20 letters, digits or hyphens"

pub type Diameter = Int where 1000 <= it <= 5000, "must be from 1,000 to 5,000 mm"
pub type Depth = Int where 0 <= it <= 200, "must be from 0 to 200 mm"

// A day's wear is a fraction of a millimeter, so tread is kept in microns.
pub type Microns = Int where 0 <= it <= 200 * microns_per_mm

pub table TireSize | label: Str {
  r33_18           | "18.00R33"
  r33_21           | "21.00R33"
  r35_24           | "24.00R35"
  r49_27           | "27.00R49"
  r51_30           | "30.00R51"
  r51_33           | "33.00R51"
  r51_36           | "36.00R51"
  r57_37           | "37.00R57"
  r57_40           | "40.00R57"
  r57_42           | "42/90R57"
  r57_46           | "46/90R57"
  r57_50           | "50/80R57"
  r63_53           | "53/80R63"
  r63_56           | "56/80R63"
  r63_59           | "59/80R63"
}

pub table TireType | label: Str       | code: Str {
  standard         | "Standard"       | "STD"
  cut_resistant    | "Cut-resistant"  | "CUT"
  heat_resistant   | "Heat-resistant" | "HEAT"
}

// The part of the tire that was repaired.
pub table Repair | label: Str {
  tread          | "Tread"
  shoulder       | "Shoulder"
  sidewall       | "Sidewall"
  bead           | "Bead"
}

pub data Tire {
  size: TireSize,
  kind: TireType,
  entered_diameter: Diameter,
  measured_on: time.Date,  // The day on which the diameter was entered.
  tread: Microns,
  // Microns since the diameter was entered, which a higher depth can make negative. A board that
  // was saved without this counts from its saved day.
  tread_lost: Int = 0,
  repairs: List<Repair> = [],
} where -tread <= tread_lost <= 200 * microns_per_mm - tread

pub Tire is Json { entered_diameter as "diameter" }

pub fn Tire.is_repaired(self) -> Bool { not @repairs.is_empty() }

// This rounds up, so a tire reads as being at a limit only once it has really reached it.
pub fn Tire.tread_mm(self) -> Depth { @tread.ceil_div(microns_per_mm) }

// Halves go up.
pub fn nearest_mm(microns: Int) -> Int {
  claim result * 1000 - 500 <= microns < result * 1000 + 500

  (microns + microns_per_mm / 2).floor_div(microns_per_mm)
}

// Tread goes from both the top and the bottom.
fn Tire.exact_diameter(self) -> Int { @entered_diameter * microns_per_mm - 2 * @tread_lost }

pub fn Tire.diameter(self) -> Diameter {
  spec exact = (@entered_diameter * 1000 - 2 * @tread_lost).clamp(1_000_000, 5_000_000)
  claim result * 1000 - 500 <= exact < result * 1000 + 500

  nearest_mm(@exact_diameter()).clamp(1000, 5000)
}

// This isn't the difference between the two `diameter`s. Those round on different days, and stop at
// their limits, so it would change for tires that wear together.
pub fn Tire.gap_to(self, other: Tire) -> Int {
  spec entered_gap = (@entered_diameter - other.entered_diameter) * 1000
  spec exact_gap = (entered_gap - 2 * @tread_lost + 2 * other.tread_lost).abs()
  claim result * 1000 - 500 <= exact_gap < result * 1000 + 500

  nearest_mm((@exact_diameter() - other.exact_diameter()).abs())
}

pub fn Tire.wear_to(edit self, tread: Microns) {
  claim self == Tire { ..old self, tread, tread_lost: @tread_lost }
  claim @tread + @tread_lost == old @tread + old @tread_lost

  (@tread, @tread_lost) = (tread, @tread_lost + @tread - tread)
}

pub fn Tire.enter_diameter(edit self, diameter: Diameter, today: time.Date) {
  claim @diameter() == diameter
  claim self == Tire { ..old self, entered_diameter: diameter, measured_on: today, tread_lost: 0 }

  (@entered_diameter, @measured_on, @tread_lost) = (diameter, today, 0)
}

pub fn Tire.enter_depth(edit self, depth: Depth, today: time.Date) {
  claim self == Tire { ..old self, tread: depth * 1000, tread_lost: @tread_lost }

  // A diameter and a depth that are entered on one day both describe that day.
  claim if @measured_on == today {
    @diameter() == @entered_diameter
  } else {
    @exact_diameter() == old @exact_diameter() - 2 * (old @tread - @tread)
  }

  @wear_to(depth * microns_per_mm)
  if @measured_on == today { @tread_lost = 0 }
}

// Reads a serial as a person typed it, whatever its case and spaces.
pub fn read_serial(typed: Str) -> Serial? { Serial.of(typed.trim().replace(" ", "").upper_ascii()) }

test "a serial is the same however it's typed" {
  expect read_serial(" ab 12-c ") == "AB12-C"
  expect read_serial(each("", "  ", "A/1", "Ä1", "123456789012345678901")) is none
}
