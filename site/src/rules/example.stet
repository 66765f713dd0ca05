// The fleet that a first visit shows. It has one of each kind of trouble, and the spares to mend
// it.
import time
import ./layout { Place }
import ./tire { Depth, Diameter, Repair, Tire, TireSize, TireType }
import ./truck { Position, Truck, Wheel }
import ./workshop { Workshop }

type Row = (Str, Diameter, Depth, TireType, List<Repair>)

pub fn example_workshop(today: time.Date) -> Workshop {
  var shop = Workshop(today)
  {
    add_large_trucks(edit shop)
    add_small_trucks(edit shop)
    add_spares(edit shop)
  } catch _ {
    panic("the example breaks a rule")
  }

  shop
}

fn add_large_trucks(edit shop: Workshop) {
  add_truck(edit shop, Truck { name: "HT-101", size: :r63_59, daily_hours: 20 }, [
    ("K7A2041", 3952, 58, :standard, []),
    ("K7A2188", 3984, 74, :standard, []),
    ("K6C1730", 3922, 44, :standard, []),
    ("K6C1752", 3918, 42, :standard, [:tread]),
    ("K6F1904", 3950, 57, :standard, []),
    ("K6B1517", 3902, 33, :standard, []),
  ])
  add_truck(edit shop, Truck { name: "HT-102", size: :r63_59, daily_hours: 20 }, [
    ("M7D3310", 4012, 88, :heat_resistant, []),
    ("M7D3326", 4008, 86, :heat_resistant, []),
    ("M6E2875", 3938, 51, :heat_resistant, []),
    ("M6A2402", 3896, 30, :heat_resistant, []),
    ("M6D2761", 3930, 47, :heat_resistant, []),
    ("M6D2779", 3926, 46, :heat_resistant, []),
  ])
  add_truck(edit shop, Truck { name: "HT-103", size: :r63_59, daily_hours: 18 }, [
    ("M7B3154", 3994, 79, :heat_resistant, []),
    ("M7B3167", 3997, 81, :heat_resistant, [:sidewall]),
    ("M6E2890", 3940, 52, :heat_resistant, []),
    ("M6A2388", 3893, 29, :heat_resistant, []),
    ("M6B2533", 3911, 38, :heat_resistant, []),
    ("M6B2549", 3919, 39, :heat_resistant, []),
  ])
  add_truck(edit shop, Truck { name: "HT-104", size: :r63_59, daily_hours: 20 }, [
    ("K7A2096", 3968, 66, :standard, []),
    ("K7E2415", 4017, 91, :standard, []),
    ("K6F1881", 3946, 55, :standard, []),
    ("K6F1893", 3935, 54, :standard, []),
    ("K5M1260", 3873, 19, :standard, [:tread, :shoulder]),
    ("K5M1274", 3880, 22, :standard, []),
  ])
}

fn add_small_trucks(edit shop: Workshop) {
  add_truck(edit shop, Truck { name: "HT-201", size: :r57_46, daily_hours: 16 }, [
    ("R7C5520", 3556, 90, :cut_resistant, []),
    ("R7C5534", 3552, 88, :cut_resistant, []),
    ("R6H5102", 3488, 56, :cut_resistant, []),
    ("R6H5119", 3482, 53, :cut_resistant, []),
    ("R6D4847", 3450, 37, :cut_resistant, []),
    ("R6D4863", 3464, 41, :cut_resistant, []),
  ])
  add_truck(edit shop, Truck { name: "HT-202", size: :r57_46, daily_hours: 16 }, [
    ("R7B5411", 3542, 83, :cut_resistant, []),
    ("R7B5428", 3536, 80, :cut_resistant, []),
    ("R5K4306", 3406, 14, :cut_resistant, []),
    ("R5L4451", 3422, 23, :cut_resistant, []),
    ("R6G5037", 3476, 50, :cut_resistant, []),
    ("H6G7712", 3474, 49, :heat_resistant, []),
  ])
}

fn add_spares(edit shop: Workshop) {
  add_tire(edit shop, :r63_59, :rack, ("K7G2603", 4025, 95, :standard, []))
  add_tire(edit shop, :r63_59, :rack, ("M7G3580", 4024, 95, :heat_resistant, []))
  add_tire(edit shop, :r63_59, :rack, ("K7C2290", 4003, 84, :standard, [:shoulder]))
  add_tire(edit shop, :r57_46, :rack, ("R7F5701", 3570, 97, :cut_resistant, []))
  add_tire(edit shop, :r57_46, :rack, ("R6G5064", 3481, 52, :cut_resistant, []))
  add_tire(edit shop, :r57_46, :rack, ("R5M4590", 3430, 27, :cut_resistant, [:tread]))
}

// The rows are in the order of the positions' numbers.
fn add_truck(edit shop: Workshop, truck: Truck, rows: [Row]) {
  id = shop.add_truck(truck)
  for index, row in rows {
    add_tire(edit shop, truck.size, :wheel(Wheel { truck: id, position: Position.all[index] }), row)
  }
}

fn add_tire(edit shop: Workshop, size: TireSize, place: Place, row: Row) {
  (serial, diameter, depth, kind, repairs) = row
  shop.add_tire(serial, Tire(size, kind, diameter, depth, repairs), place)
}
