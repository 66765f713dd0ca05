import json
import test_tabs { BrowserTab, css, open_tab, role }
import ../page_tests/driving { go_to, move, serial_on, tire }
import ../rules/samples { a_workshop }

with test_tabs

// A field that has a hint has too long a label to find it by.
fn field(name: Str) -> Text { css("[name={name}]") }

fn open_with_rules(limits: [(Str, Int)], mixes_types: Bool = false) -> BrowserTab {
  tab = open_tab("/")
  tab.click("Site rules")
  for (name, limit) in limits { tab.type(field(name), "{limit}") }
  if mixes_types { tab.click("Paired tires must be the same type") }
  tab.click("Save")
  tab
}

test "pairs are judged by the tolerance that the workshop sets" {
  tab = open_tab("/")
  tab.click("Site rules")
  tab.type(field("tolerance"), "47")
  tab.click("Paired tires must be the same type")
  tab.click("Save")
  expect tab.texts(css(".gauge.is-bad")) == ["48 mm apart"]
  expect tab.is_visible("Right pair: 48 mm apart, limit 47 mm")
    and tab.is_visible("1 mismatched pair")
}

test "the hints under a held tire follow the site's tolerance and its rule on types" {
  tab = open_with_rules([("tolerance", 30)], mixes_types: true)
  tab.click(tire("K7A2041"))
  tab.click("Move…")
  expect tab.texts(css("#truck-1 .hint-poor")) == ["Too worn", "Too worn", "✕ 34 mm", "✕ 50 mm"]
  expect tab.texts(css(":is(#truck-1, #wheel-2-4) .hint-good")) == ["✓ 30 mm", "✓ 2 mm", "✓ 14 mm"]
}

test "a wheel's list of spares follows the site's tolerance" {
  // These two spares are 20 mm and 31 mm from the wheel's mate.
  (tolerance, spares) = each((19, ""), (30, "R5M4590"), (31, "R5M4590 R6G5064"))
  tab = open_with_rules([("tolerance", tolerance)])
  tab.click(tire("R6D4863"))
  expect tab.texts(css(".spares b")).join(" ") == spares
}

test "Suggest swaps leaves alone the pairs that the site allows, even after a reload" {
  tab = open_with_rules([("tolerance", 47)], mixes_types: true)
  tab.reload()
  tab.click("Suggest swaps")
  expect tab.texts(css(":is(#truck-2, #truck-3) .gauge-left")) == ["42 mm apart", "47 mm apart"]
  expect serial_on(tab, 6, 6) == "H6G7712" and serial_on(tab, 1, 6) == "K7A2041"
}

test "the job card gives the fitters the site's own limits" {
  tab = open_with_rules([("tolerance", 3), ("front_limit", 75)])
  move(tab, "K7G2603", 1, 1)
  go_to(tab, "Job card")
  expect tab.texts(css(".reminder")) == [
    "Diameters are estimated from wear. Check that each new pair is within 3 mm before the truck leaves.",
  ]
  expect tab.texts(css(".leftovers li")) == [
    "HT-101 · Left pair: 4 mm apart, limit 3 mm",
    "HT-101 · Right pair: 48 mm apart, limit 3 mm",
    "HT-101 · Position 2: has reached the 75 mm front limit",
  ]
}

test "a tire's details and the Tire life screen use the site's own limits" {
  tab = open_with_rules([("front_limit", 58), ("scrap_limit", 13), ("notice_days", 5)])
  tab.click(tire("K7A2041"))
  expect tab.texts(css("dd.is-bad")) == ["has reached the 58 mm front limit"]
  tab.click("Close")

  // It has 14 mm to lose, at 14 mm in 1,000 hours.
  tab.click(tire("R5M4590"))
  expect tab.is_visible("1,000 hours")
  tab.click("Close")

  // R5K4306 loses its last millimeter in 5 days.
  go_to(tab, "Tire life")
  expect tab.has_text(css("main"), "move to the rear at 58 mm")
  expect tab.texts(css("tbody .is-due")) == ["Mar 6, 2027"]
  tab.click("Site rules")
  tab.type(field("notice_days"), "4")
  tab.click("Save")
  expect tab.count(css("tbody .is-due")) == 0
}

test "the front's hint and its list of spares follow the site's rule on repairs" {
  tab = open_tab("/")
  is_allowed = each(false, true)
  if is_allowed {
    for button in ["Site rules", "Keep repaired tires off the front", "Save"] { tab.click(button) }
  }

  tab.click(tire("K7A2041"))
  expect tab.texts(css(".spares b")).has("K7C2290") == is_allowed
  tab.click("Close")
  tab.click(tire("K7C2290"))
  tab.click("Move…")
  expect tab.texts(css("#wheel-1-1 .hint")) == [if is_allowed { "✓ Fits" } else { "No repairs" }]
}

test "a site may allow repaired tires on the front" {
  tab = open_tab("/")
  tab.click("Site rules")
  tab.click("Keep repaired tires off the front")
  tab.click("Save")
  move(tab, "K7C2290", 1, 1)
  expect serial_on(tab, 1, 1) == "K7C2290" and tab.is_visible("1 wheel fault")
}

test "each limit and rate reaches the projection" {
  tab = open_tab("/")
  tab.click("Site rules")
  tab.type(field("front_limit"), "56")
  tab.type(field("scrap_limit"), "14")
  tab.type("Front wear (mm/1,000 h)", "25")
  tab.type("Rear wear (mm/1,000 h)", "10")
  tab.type(field("notice_days"), "25")
  tab.click("Save")
  expect tab.texts(css("#truck-4 .findings li"))
    == ["Position 1: due off in 20 days", "Position 5: due off in 25 days"]
}

test "saving the form as it opened leaves each of the site's rules as it was" {
  var shop = a_workshop([])
  shop.set_rules(SiteRules {
    tolerance: 7,
    pairs_share_type: false,
    bans_repaired_fronts: false,
    front_limit: 50,
    scrap_limit: 10,
    front_wear: 25,
    rear_wear: 9,
    notice_days: 30,
  })

  tab = open_tab("/")
  tab.store(:unsent, "workshop", json.encode(shop))
  for button in ["Site rules", "Save"] { tab.click(button) }
  expect tab.count(css(".truck")) == 2 and tab.count(css("dialog")) == 0 and tab.is_disabled("Undo")
}

test "limits that cross, or a blank one, aren't saved" {
  tab = open_tab("/")
  tab.click("Site rules")
  tab.type(field("front_limit"), each("14", ""))
  tab.click("Save")
  tab.click("Cancel")
  expect tab.is_disabled("Undo")
}

test "a front limit can be as low as the scrap limit, and is one step for Undo and Redo" {
  tab = open_with_rules([("front_limit", 14)])
  expect tab.texts(role(:alert)) == ["The front limit can't be below the scrap limit."]
  tab.type(field("front_limit"), "15")
  tab.click("Save")
  expect tab.texts(css(".summary li"))[1..3] == ["2 wheel faults", "1 due soon"]
  tab.press("ctrl+z")
  expect tab.texts(css(".summary li"))[1..3] == ["3 wheel faults", "2 due soon"]
  tab.press("ctrl+shift+z")
  expect tab.texts(css(".summary li"))[1..3] == ["2 wheel faults", "1 due soon"]
}

test "an open form takes up another tab's rules" {
  (first, second) = (open_tab("/"), open_tab("/"))
  for tab in [first, second] { tab.click("Site rules") }
  second.type(field("tolerance"), "12")
  second.click("Save")
  expect first.value(field("tolerance")) == "12"
}
