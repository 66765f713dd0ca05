import ../findings { outlook_on }
import ../older_boards { older_text }
import ../samples { a_tire, a_truck, a_workshop, on, wheel }

test "saved text that has been edited to break a rule isn't read" {
  var shop = a_small_fleet()
  shop.plan_move("REAR", on(1, 2))
  text = json.encode(shop)
  (sound, edited) = each(
    (`,"SPARE":"rack"`, ""),
    (`"SPARE":"rack"`, `"SPARE":"rack","SPARE":"scrap"`),
    (`"repairs":[]`, `"repairs":["bead"]`),
    (`"depth":60000`, `"depth":61000`),
    (`"depth":60000,"diameter":3500000`, `"depth":60000`),
    (`"until":"2027-03-01"`, `"until":"2027-02-28"`),
  )
  expect json.try_decode<Workshop>(text) == shop
  expect json.try_decode<Workshop>(text.replace(sound, edited)) is none
}

test "any backup that is opened can be projected from, and added to" (day: time.Date, id: Int) {
  // No tire lasts longer than this one.
  var shop = a_workshop([("A", on(1, 1), a_tire(tread: 200))])
  shop.set_rules(SiteRules { scrap_limit: 0, front_wear: 1, rear_wear: 1 })
  shop.update_truck(1, Truck { ..a_truck(), daily_hours: 1 })
  saved = if each(true, false) { json.encode(shop) } else { older_text(shop) }
  text = saved.replace("2027-03-01", "{day}").replace("[2,", "[{id},")

  var loaded = read_backup(text) else {
    expect day.year > 9000 or id == 1
    return
  }

  life = outlook_on(loaded, "A", wheel(1, 1)).days_left
  expect time.days_between(day, loaded.date_in(life)) == 200_000
  _ = loaded.add_truck(a_truck(name: "T3"))
  expect loaded.trucks.size == 3
}

// This has a former serial, and a tire that was called off to the rack.
const saved_text = `{"stet_version":2,"day":"2027-03-01","rules":{"tolerance":20,"pairs_share_type":true,"bans_repaired_fronts":true,"front_limit":60,"scrap_limit":15,"front_wear":18,"rear_wear":14,"notice_days":21},"trucks":[[1,{"name":"T1","size":"r57_40","daily_hours":20}],[2,{"name":"T2","size":"r57_40","daily_hours":20}]],"tires":{"A2":{"size":"r57_40","kind":"standard","tread":80000,"exact_diameter":3500000,"repairs":["tread"]},"B":{"size":"r57_40","kind":"standard","tread":80000,"exact_diameter":3500000,"repairs":[]}},"rotation":{"current":{"places":{"A2":{"wheel":{"truck":1,"position":"left_front"}},"B":{"wheel":{"truck":2,"position":"left_front"}}}},"planned":{"places":{"A2":"rack","B":{"wheel":{"truck":1,"position":"left_front"}}}},"issued":{"places":{"A2":{"wheel":{"truck":1,"position":"left_front"}},"B":{"wheel":{"truck":2,"position":"left_front"}}}},"called_off":["A2"]},"histories":{"A2":{"readings":{"2027-03-01":{"depth":80000,"diameter":3500000}},"stays":[{"wheel":{"truck":1,"position":"left_front"},"spells":[{"until":"2027-03-01","duty":{"daily_hours":20,"site_rate":18}}]}]},"B":{"readings":{"2027-03-01":{"depth":80000,"diameter":3500000}},"stays":[{"wheel":{"truck":2,"position":"left_front"},"spells":[{"until":"2027-03-01","duty":{"daily_hours":20,"site_rate":18}}]}]}},"deleted_trucks":[],"corrections":{"A":"A2"}}`

test "a board is saved and read in the same form, whatever its fields are called" {
  var shop = half_a_swap()
  shop.correct_serial("A", "A2")
  expect json.encode(shop) == saved_text and read_backup(saved_text) == shop
}
