// Boards that earlier releases saved. What the page shows of them is tested in
// page_tests/older_boards.tests.
import json { Json }
import time
import ./findings { outlook_on }
import ./reading { Reading }
import ./rotation { Rotation }
import ./samples { a_reading, a_tire, a_workshop, march, on, wheel }
import ./site_rules { SiteRules }
import ./tire { Serial, Tire }
import ./truck { Truck, TruckId }
import ./workshop { TireV1, Workshop, read_backup }

// Only the workshop can build a WorkshopV1, so this has the same fields.
data OlderBoard {
  day: time.Date,
  rules: SiteRules,
  trucks: Map<TruckId, Truck>,
  tires: Map<Serial, TireV1>,
  rotation: Rotation,
}

OlderBoard is Json

// What the page saved before there were readings, for a board whose tires haven't worn yet.
pub fn older_text(shop: Workshop) -> Text {
  var tires = Map<Serial, TireV1>()
  for serial, tire in shop.tires {
    tires[serial] = TireV1 {
      size: tire.size,
      kind: tire.kind,
      entered_diameter: tire.diameter(),
      measured_on: shop.day,
      tread: tire.tread,
      repairs: tire.repairs,
    }
  }

  json.encode(OlderBoard {
    day: shop.day,
    rules: shop.rules,
    trucks: shop.trucks,
    tires,
    rotation: shop.rotation,
  })
}

// The last release before readings wrote this, three days after A was entered as 3,500 / 80.
const before_readings = `{"day":"2027-03-04","rules":{"tolerance":20,"pairs_share_type":true,"bans_repaired_fronts":true,"front_limit":60,"scrap_limit":15,"front_wear":18,"rear_wear":14,"notice_days":21},"trucks":[[1,{"name":"T1","size":"r57_40","daily_hours":20}]],"tires":{"A":{"size":"r57_40","kind":"standard","diameter":3500,"measured_on":"2027-03-01","tread":79160,"tread_lost":840,"repairs":["bead"]}},"rotation":{"current":{"places":{"A":{"wheel":{"truck":1,"position":"left_outer"}}}},"planned":{"places":{"A":"rack"}},"issued":{"places":{"A":{"wheel":{"truck":1,"position":"left_outer"}}}}}}`

test "an older board keeps its figures to the micron, as a reading on its saved day" {
  shop = read_backup(before_readings) else panic("it wasn't read")
  expect shop.tires["A"] == Tire {
    size: :r57_40,
    kind: :standard,
    tread: 79_160,
    exact_diameter: 3_498_320,
    repairs: [:bead],
  }

  expect shop.histories["A"].readings.into_list()
    == [(march(4), Reading { depth: 79_160, diameter: 3_498_320 })]
  expect outlook_on(shop, "A", wheel(1, 3)).days_left == 230 and shop.planned_place("A") == :rack
  expect read_backup(json.encode(shop)) == shop
}

test "a tire on an older board counts as having always run on its wheel" {
  var shop = read_backup(before_readings) else panic("it wasn't read")

  // 10.84 mm in 600 hours.
  shop.add_reading("A", shop.date_in(-30), a_reading(depth: 90))
  expect shop.measured_rate("A", wheel(1, 3)) == 18
}

test "an older diameter that has worn past its limits still opens" {
  (diameter, tread, lost, exact) =
    each((1000, 0, 200_000, 600_000), (5000, 200_000, -200_000, 5_400_000))
  text = before_readings
    .replace(`"diameter":3500`, "\"diameter\":{diameter}")
    .replace(`"tread":79160,"tread_lost":840`, "\"tread\":{tread},\"tread_lost\":{lost}")
  expect read_backup(text)?.tires["A"].exact_diameter == exact
}

test "an older board that breaks a rule still isn't read" {
  (sound, edited) = each(
    (`[[1,`, `[[2,`),
    (`{"A":"rack"}`, `{}`),
    (`{"A":"rack"}`, `{"A":{"wheel":{"truck":1,"position":"left_front"}}}`),
  )
  expect read_backup(before_readings.replace(sound, edited)) is none
}

// The last release before corrections wrote this.
const before_corrections = `{"stet_version":2,"day":"2027-03-04","rules":{"tolerance":20,"pairs_share_type":true,"bans_repaired_fronts":true,"front_limit":60,"scrap_limit":15,"front_wear":18,"rear_wear":14,"notice_days":21},"trucks":[[1,{"name":"T1","size":"r57_40","daily_hours":20}],[2,{"name":"T2","size":"r57_40","daily_hours":20}]],"tires":{"A":{"size":"r57_40","kind":"standard","tread":79160,"exact_diameter":3498320,"repairs":["bead"]}},"rotation":{"current":{"places":{"A":{"wheel":{"truck":1,"position":"left_outer"}}}},"planned":{"places":{"A":"rack"}},"issued":{"places":{"A":{"wheel":{"truck":1,"position":"left_outer"}}}}},"histories":{"A":{"readings":{"2027-03-01":{"depth":80000,"diameter":3500000}},"stays":[{"wheel":{"truck":1,"position":"left_outer"},"spells":[{"until":"2027-03-04","duty":{"daily_hours":20,"site_rate":14}}]}]}},"deleted_trucks":[]}`

test "a board from before corrections opens as it was" {
  var shop = a_workshop([("A", on(1, 3), a_tire(repairs: [:bead]))]).as_of(march(4))
  shop.plan_move("A", :rack)
  expect read_backup(before_corrections) == shop
}
