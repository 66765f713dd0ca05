import json
import test_tabs { BrowserTab, css, open_tab, role }
import ../page_tests/driving { moving_serials, serial_on }
import ../rules/samples { a_truck, march }
import ../rules/workshop { Workshop }

with test_tabs

fn fields(tab: BrowserTab) -> List<Text> {
  ["Name or fleet number", "Tire size", "Hours worked a day"].map(label => tab.value(label))
}

test "a new truck's tires are entered on its wheels, with no work for the fitters" {
  tab = open_tab("/")
  tab.click("Add truck")
  tab.type("Name or fleet number", "ht-101 ")
  tab.click("Save")
  expect tab.is_visible("There's already a truck with that name.")
  tab.type("Name or fleet number", "HT-300")
  tab.type("Tire size", "27.00R49")
  tab.click("Save")

  tab.click("Add a tire to HT-300 position 2")
  tab.type("Serial number", "N1")
  tab.type("Diameter (mm)", "2700")
  tab.type("Tread depth (mm)", "80")
  tab.click("Save")
  expect serial_on(tab, 7, 2) == "N1" and moving_serials(tab).is_empty()
  expect tab.count(css("#truck-7 .findings li")) == 5
}

test "shorter shifts put a tire's date back" {
  tab = open_tab("/")
  tab.click("Edit HT-104")
  tab.type("Hours worked a day", "16")
  tab.click("Save")
  expect tab.texts(css("#truck-4 .findings li"))
    == ["Position 1: due off in 21 days", "Position 5: due off in 18 days"]
}

test "a deleted truck's tires go to the rack" {
  tab = open_tab("/")
  tab.click("Edit HT-104")
  tab.click("Delete truck")
  tab.click("Delete")
  expect tab.count(css(".truck")) == 5 and tab.count(css("#rack .tire")) == 12
}

// The new truck gets an id of its own, since deleting one doesn't free its id.
test "a yes to deleting a truck that another tab has deleted leaves that tab's new truck alone" {
  (first, second) = (open_tab("/"), open_tab("/"))
  for tab in [first, second] {
    tab.click("Edit HT-202")
    tab.click("Delete truck")
  }

  for button in ["Delete", "Add truck"] { second.click(button) }
  second.type("Name or fleet number", "HT-300")
  second.click("Save")
  first.click("Delete")
  expect second.is_visible("HT-300")
}

test "whatever the board has become, a yes deletes just the truck that the question named" {
  tab = open_tab("/")
  for button in ["Edit HT-102", "Delete truck"] { tab.click(button) }

  // Another tab starts over, which frees every id, and adds these one at a time. The second gets
  // HT-102's id.
  names = each("A HT-102 C", "A B C", "A").words().list()
  var theirs = Workshop(march(1))
  for name in names {
    _ = theirs.add_truck(a_truck(name: name))
    tab.store(:unsent, "workshop", json.encode(theirs))
  }

  tab.click("Delete")
  expect tab.texts(css(".truck h2")).join(" ") == names.filter(name => name != "HT-102").join(" ")
}

test "a new truck starts as the last one's model, and needs a name" {
  tab = open_tab("/")
  tab.click("Add truck")
  expect fields(tab) == ["", "r57_46", "16"]
  tab.type("Name or fleet number", "   ")
  tab.click("Save")
  expect tab.texts(role(:alert)) == ["A truck's name has 1 to 20 characters."]
  expect tab.stored(:unsent, "workshop") is none
}

test "the first truck starts as a usual model, and has no tires to inspect" {
  tab = open_tab("/")
  for button in ["Start your own", "Replace", "Add truck"] { tab.click(button) }
  expect fields(tab) == ["", "r57_40", "18"]
  tab.type("Name or fleet number", "T1")
  for button in ["Save", "Inspect T1"] { tab.click(button) }
  expect tab.is_visible("There are no tires on this truck.")
}
