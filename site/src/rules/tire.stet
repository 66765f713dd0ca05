// What the workshop knows about one tire. Where it is belongs to a Layout, and its past to a
// History.
import json { Json }

pub const microns_per_mm = 1000

// A serial has one spelling, so that "ab-1" and "AB-1" can't be entered as two tires.
pub type Serial = Text
  where 1 <= it.size <= 20 and it.bytes.all(byte => byte is 'A'..='Z' | '0'..='9' | '-'),
    "must be 1 to 20 letters, digits or hyphens"

pub type Diameter = Int where 1000 <= it <= 5000, "must be from 1,000 to 5,000 mm"
pub type Depth = Int where 0 <= it <= 200, "must be from 0 to 200 mm"

// A day's wear is a fraction of a millimeter, so tread is kept in microns.
pub type Microns = Int where 0 <= it <= 200 * microns_per_mm

// In microns. It doesn't stop at a Diameter's limits, and can be a whole tread past any reading.
pub type ExactDiameter = Int where 200 * microns_per_mm <= it <= 5800 * microns_per_mm

pub table TireSize | label: Str {
  r33_18           | "18.00R33"
  r33_21           | "21.00R33"
  r35_24           | "24.00R35"
  r49_27           | "27.00R49"
  r51_30           | "30.00R51"
  r51_33           | "33.00R51"
  r51_36           | "36.00R51"
  r57_37           | "37.00R57"
  r57_40           | "40.00R57"
  r57_42           | "42/90R57"
  r57_46           | "46/90R57"
  r57_50           | "50/80R57"
  r63_53           | "53/80R63"
  r63_56           | "56/80R63"
  r63_59           | "59/80R63"
}

pub table TireType | label: Str       | code: Str {
  standard         | "Standard"       | "STD"
  cut_resistant    | "Cut-resistant"  | "CUT"
  heat_resistant   | "Heat-resistant" | "HEAT"
}

// The part of the tire that was repaired.
pub table Repair | label: Str {
  tread          | "Tread"
  shoulder       | "Shoulder"
  sidewall       | "Sidewall"
  bead           | "Bead"
}

// The tread and the diameter are today's, as the tire's History gives them.
pub data Tire {
  size: TireSize,
  kind: TireType,
  tread: Microns,
  exact_diameter: ExactDiameter,
  repairs: List<Repair> = [],
}

pub Tire is Json

pub fn Tire.new(
  size: TireSize,
  kind: TireType,
  diameter: Diameter,
  depth: Depth,
  take repairs: List<Repair>,
) -> Tire {
  Tire {
    size,
    kind,
    tread: depth * microns_per_mm,
    exact_diameter: diameter * microns_per_mm,
    repairs,
  }
}

pub fn Tire.is_repaired(self) -> Bool { not @repairs.is_empty() }

// This rounds up, so a tire reads as being at a limit only once it has really reached it.
pub fn shown_depth(tread: Microns) -> Depth { tread.ceil_div(microns_per_mm) }

pub fn Tire.tread_mm(self) -> Depth { shown_depth(@tread) }

// Halves go up.
fn nearest_mm(microns: Int) -> Int {
  claim result * 1000 - 500 <= microns < result * 1000 + 500

  (microns + microns_per_mm / 2).floor_div(microns_per_mm)
}

pub fn shown_diameter(microns: Int) -> Diameter { nearest_mm(microns).clamp(1000, 5000) }

pub fn Tire.diameter(self) -> Diameter {
  spec exact = @exact_diameter.clamp(1_000_000, 5_000_000)
  claim result * 1000 - 500 <= exact < result * 1000 + 500

  shown_diameter(@exact_diameter)
}

// This isn't the difference between the two `diameter`s. Those round on different days, and stop at
// their limits, so it would change for tires that wear together.
pub fn Tire.gap_to(self, other: Tire) -> Int {
  spec exact_gap = (@exact_diameter - other.exact_diameter).abs()
  claim result * 1000 - 500 <= exact_gap < result * 1000 + 500

  nearest_mm((@exact_diameter - other.exact_diameter).abs())
}

// Reads a serial as a person typed it, whatever its case and spaces.
pub fn read_serial(typed: Str) -> Serial? { Serial.of(typed.trim().replace(" ", "").upper_ascii()) }

test "a serial is the same however it's typed" {
  expect read_serial(" ab 12-c ") == "AB12-C"
  expect read_serial(each("", "  ", "A/1", "Ä1", "123456789012345678901")) is none
}
