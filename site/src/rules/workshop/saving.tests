import ../findings { outlook_on }
import ../older_boards { older_text }
import ../samples { a_tire, a_truck, a_workshop, on, wheel }

test "saved text that has been edited to break a rule isn't read" {
  var shop = a_small_fleet()
  shop.plan_move("REAR", on(1, 2))
  text = json.encode(shop)
  (sound, edited) = each(
    (`,"SPARE":"rack"`, ""),
    (`"SPARE":"rack"`, `"SPARE":"rack","SPARE":"scrap"`),
    (`"repairs":[]`, `"repairs":["bead"]`),
    (`"depth":60000`, `"depth":61000`),
    (`"depth":60000,"diameter":3500000`, `"depth":60000`),
    (`"until":"2027-03-01"`, `"until":"2027-02-28"`),
  )
  expect json.try_decode<Workshop>(text) == shop
  expect json.try_decode<Workshop>(text.replace(sound, edited)) is none
}

test "any backup that is opened can be projected from, and added to" (day: time.Date, id: Int) {
  // No tire lasts longer than this one.
  var shop = a_workshop([("A", on(1, 1), a_tire(tread: 200))])
  shop.set_rules(SiteRules { scrap_limit: 0, front_wear: 1, rear_wear: 1 })
  shop.update_truck(1, Truck { ..a_truck(), daily_hours: 1 })
  saved = if each(true, false) { json.encode(shop) } else { older_text(shop) }
  text = saved.replace("2027-03-01", "{day}").replace("[2,", "[{id},")

  var loaded = read_backup(text) else {
    expect day.year > 9000 or id == 1
    return
  }

  life = outlook_on(loaded, "A", wheel(1, 1)).days_left
  expect time.days_between(day, loaded.date_in(life)) == 200_000
  _ = loaded.add_truck(a_truck(name: "T3"))
  expect loaded.trucks.size == 3
}
