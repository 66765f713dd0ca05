// Plain tires and trucks for the tests of the rules.
import time
import ./layout { Place }
import ./reading { Reading }
import ./tire { Depth, Diameter, Repair, Tire, TireType }
import ./truck { Position, Truck, Wheel }
import ./workshop { Workshop }

pub fn march(day: Int) -> time.Date { time.Date.of(2027, 3, day) else panic("March has that day") }

pub fn a_tire(
  diameter: Diameter = 3500,
  tread: Depth = 80,
  kind: TireType = :standard,
  repairs: List<Repair> = [],
) -> Tire {
  Tire(:r57_40, kind, diameter, tread, repairs)
}

pub fn a_reading(depth: Depth? = none, diameter: Diameter? = none) -> Reading {
  Reading.typed(depth, diameter) else panic("a reading has a figure")
}

pub fn a_truck(name: Str = "T1") -> Truck { Truck { name, size: :r57_40, daily_hours: 20 } }

// A wheel, by its truck and the number that fitters give its position.
pub fn wheel(truck: Int, number: Int) -> Wheel {
  Wheel { truck, position: Position.all[number - 1] }
}

pub fn on(truck: Int, number: Int) -> Place { :wheel(wheel(truck, number)) }

// Two trucks, T1 and T2, and these tires.
pub fn a_workshop(tires: [(Str, Place, Tire)]) -> Workshop {
  var shop = Workshop(march(1))
  for name in ["T1", "T2"] { _ = shop.add_truck(a_truck(name: name)) }
  for (serial, place, tire) in tires { shop.add_tire(serial, tire, place) }
  shop
}
