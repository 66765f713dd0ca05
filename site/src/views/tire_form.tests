import test_tabs { BrowserTab, css, open_tab }
import ../page_tests/driving { open_editor, serial_on, tire }
import ../rules/samples { a_reading, a_tire, a_workshop, march, on }

with test_tabs

fn fill_new_tire(tab: BrowserTab, serial: Str, diameter: Str) {
  tab.click("Add tire")
  tab.type("Serial number", serial)
  tab.type("Diameter (mm)", diameter)
  tab.type("Tread depth (mm)", "70")
}

test "a tire is entered with its type and repairs" {
  tab = open_tab("/")
  fill_new_tire(tab, " zx 9 ", "3510")
  tab.type("Type", "Heat-resistant")
  for button in [
    "Add a bead repair",
    "Add a tread repair",
    "Add a bead repair",
    "Remove a bead repair",
  ] {
    tab.click(button)
  }

  tab.click("Save")
  expect tab.texts(css("#rack .tire", showing: "ZX9")) == ["ZX9 Ø3510 70 mm HEAT"]
  tab.click(tire("ZX9"))
  expect tab.is_visible("Tread, Bead") and tab.is_visible("46/90R57 · Heat-resistant")
}

test "a serial that's already on a truck is refused, in any spelling" {
  tab = open_tab("/")
  fill_new_tire(tab, "k7a 2041", "3510")
  tab.click("Save")
  expect tab.is_visible("There's already a tire with that serial number.")
  expect tab.value("Diameter (mm)") == "3510"
}

test "a form with a missing or impossible entry isn't saved" {
  tab = open_tab("/")
  (serial, diameter) = each(("A1", ""), ("A1", "351"), ("A1", "wide"), ("A/1", "3510"))
  fill_new_tire(tab, serial, diameter)
  tab.click("Save")
  tab.click("Cancel")
  expect tab.is_disabled("Undo")
  tab.click("Add tire")
  expect tab.value("Serial number") == ""
}

test "new measurements are judged at once" {
  tab = open_tab("/")
  open_editor(tab, "K6B1517")
  tab.type("Diameter (mm)", "3930")
  tab.type("Tread depth (mm)", "15")
  tab.click("Save")
  expect tab.texts(css("#truck-1 .gauge-right.is-good")) == ["20 mm apart"]
  expect tab.is_visible("Position 6: worn out")
}

test "an open form doesn't erase a repair that another tab records" {
  (first, second) = (open_tab("/"), open_tab("/"))
  for tab in [first, second] { open_editor(tab, "K7G2603") }
  first.type("Tread depth (mm)", "90")
  second.click("Add a bead repair")
  for tab in [second, first] { tab.click("Save") }
  first.click(tire("K7G2603"))
  expect first.is_visible(css("dd", text: "Bead")) and first.is_visible(css("dd", text: "90 mm"))
}

test "striking out one repair keeps another tab's new one, so the tire stays off the front" {
  (first, second) = (open_tab("/"), open_tab("/"))
  for tab in [first, second] { open_editor(tab, "K7C2290") }
  first.click("Remove a shoulder repair")
  second.click("Add a bead repair")
  for tab in [second, first] { tab.click("Save") }
  first.click(tire("K7A2041"))
  expect first.texts(css(".spares b")) == ["K7G2603", "M7G3580"]
  second.click(tire("K7C2290"))
  expect second.is_visible(css("dd", text: "Bead"))
}

test "a deleted tire leaves its wheel bare, and closes its form in other tabs" {
  (first, second) = (open_tab("/"), open_tab("/"))
  for tab in [first, second] { open_editor(tab, "K7A2041") }
  second.click("Delete tire")
  second.click("Delete")
  for tab in [first, second] {
    expect tab.count(css("dialog")) == 0 and serial_on(tab, 1, 1) == ""
  }

  second.click("Undo")
  expect serial_on(first, 1, 1) == "K7A2041" and first.count(css("dialog")) == 0
}

test "a new diameter is dated, and a tread that wasn't touched keeps its fraction" {
  var shop = a_workshop([("A", on(1, 1), a_tire(tread: 66))]).as_of(march(2))
  opened = entry_for(shop.tires["A"])
  save_changes(edit shop, "A", opened, Entry { ..opened, diameter: 3470 })
  expect shop.tires["A"] == Tire { ..a_tire(diameter: 3470), tread: 65_640 }
  expect shop.histories["A"].readings[march(2)] == a_reading(diameter: 3470)
}
