import ../drawn { Dice }
import ../example { example_workshop }
import ../samples { a_tire, a_workshop, march, on }
import ./importing { Imported }
import ./tire_import { import_tires }

test "an export lists a tire where it really is" {
  var shop = a_workshop([("A", on(1, 3), a_tire())])
  shop.plan_move("A", on(2, 1))
  expect export_tires(shop).lines()[1] == "A,40.00R57,Standard,3500,80,,T1,3,3500,80"
}

test "an exported fleet reads back into an empty board" {
  shop = example_workshop(march(1))
  copied = import_tires(Workshop(march(1)), export_tires(shop)).shop
  expect copied.tires == shop.tires and copied.rotation == shop.rotation
}

test "a serial that a spreadsheet would take for a number reads back" {
  shop = a_workshop([(each("007", "-5", "1E5", "3-4"), :scrap, a_tire())])
  expect import_tires(Workshop(march(1)), export_tires(shop)).shop.rotation == shop.rotation
}

test "importing a board's own export keeps its rules, its plan and its card" (seed: u32) {
  var dice = Dice(seed)
  shop = dice.busy_workshop()
  expect import_tires(shop, export_tires(shop)) == Imported { shop, listed_elsewhere: [] }
}
