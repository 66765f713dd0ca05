// A haul truck has two front wheels, and a pair of wheels on each side at the rear.
import ./tire { TireSize }

pub type Axle = front | rear

// The numbers are the ones that fitters use: left to right, and the front axle first.
pub table Position | number: Int | axle: Axle | label: Str {
  left_front       | 1           | :front     | "left front"
  right_front      | 2           | :front     | "right front"
  left_outer       | 3           | :rear      | "left rear outer"
  left_inner       | 4           | :rear      | "left rear inner"
  right_inner      | 5           | :rear      | "right rear inner"
  right_outer      | 6           | :rear      | "right rear outer"
}

// A rear pair's positions, from left to right.
pub table Side | label: Str   | first: Position | second: Position {
  left         | "Left pair"  | :left_outer     | :left_inner
  right        | "Right pair" | :right_inner    | :right_outer
}

// The position that runs side by side with this one.
pub table mate(position: Position) -> Position? {
  :left_outer  => :left_inner
  :left_inner  => :left_outer
  :right_inner => :right_outer
  :right_outer => :right_inner
  _            => none
}

claim every side: Side {
  mate(side.first) == side.second and mate(side.second) == side.first
}

claim every position: Position { (mate(position) is none) == (position.axle == :front) }

pub type TruckId = Int
pub type TruckName = Text where 1 <= it.char_count() <= 20, "must be 1 to 20 characters"
pub type DailyHours = Int where 1 <= it <= 24, "must be from 1 to 24"

pub const usual_daily_hours = 18

pub data Truck { name: TruckName, size: TireSize, daily_hours: DailyHours }

pub data Wheel { truck: TruckId, position: Position }
