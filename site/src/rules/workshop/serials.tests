import ../drawn { Dice, make_change }
import ../rotation { Progress }
import ../samples { a_tire, a_workshop, on }

fn two_tires() -> Workshop {
  a_workshop([("A", on(1, 1), a_tire()), ("B", :rack, a_tire())])
}

test "another tire's serial, or its former one, is taken until that tire is deleted" {
  var shop = two_tires()
  shop.correct_serial("A", "A2")
  expect shop.correct_serial("B", "A2") fails :serial_taken
  expect shop.correct_serial("B", "A") fails :former_serial_of("A2")
  expect shop.add_tire("A", a_tire(), :rack) fails :former_serial_of("A2")
  expect shop.correct_serial("A", "A3") fails :gone

  shop.delete_tire("A2")
  shop.add_tire("A2", a_tire(), :rack)
  shop.correct_serial("B", "A")
  expect shop.former_serials("A2").is_empty() and shop.former_serials("A") == ["B"]
}

test "former serials stay in order in a backup, even if they're all digits" {
  var shop = two_tires()
  for (from, to) in [("A", "30"), ("30", "2"), ("2", "10"), ("10", "A")] {
    shop.correct_serial(from, to)
  }

  expect read_backup(json.encode(shop))?.former_serials("A") == ["30", "2", "10"]
}

test "a saved board whose former serial is in use, or is no tire's, isn't read" {
  var shop = two_tires()
  shop.correct_serial("A", "A2")
  edited = each(`"B":"A2"`, `"A2":"A2"`, `"A":"C"`, `"A":"A2","A":"B"`)
  expect read_backup(json.encode(shop)) == shop
  expect read_backup(json.encode(shop).replace(`"A":"A2"`, edited)) is none
}

test "a history that has no tire doesn't take the place of a corrected tire's own" {
  var shop = a_workshop([("A", :rack, a_tire()), ("B", :rack, a_tire(tread: 10))])
  both = json.encode(shop)
  shop.delete_tire("B")
  (start, end) = (json.encode(shop).cut_text(`"histories"`).0, both.cut_text(`"histories"`).1)
  var edited = read_backup(start + `"histories"` + (end else "")) else panic("it wasn't read")
  edited.correct_serial("A", "B")
  expect edited.histories["B"] == shop.histories["A"]
}

// All that's saved but the former serials, in its order.
fn records(shop: Workshop) -> Text { json.encode(shop).cut_text(`"corrections"`).0 }

fn steps(shop: Workshop) -> List<(Step, Progress)> {
  shop.rotation.card().map(step => (step, shop.rotation.progress(step)))
}

test "a correction changes that serial wherever it's written, and nothing else" (seed: u32) {
  var dice = Dice(seed)
  var shop = dice.busy_workshop()

  // Only the order of the tires settles the order of these steps.
  for serial in shop.rotation.planned.tires_at(:rack) {
    if dice.one_in(2) { shop.plan_move(serial, :scrap) }
  }

  for step in shop.rotation.card() {
    if dice.one_in(3) { _ = shop.sign_off(step) }
  }

  for index, serial in shop.tires.keys().reversed() {
    if dice.one_in(2) { continue }
    wanted = records(shop).replace("\"{serial}\"", "\"X{index}\"")
    var card = steps(shop)
    for edit line in card {
      if line.0.serial == serial { line.0.serial = "X{index}" }
    }

    shop.correct_serial(serial, "X{index}")
    expect records(shop) == wanted and steps(shop) == card
  }
}

test "a tire answers to each serial that it has had, unless it's dropped or deleted" (seed: u32) {
  var dice = Dice(seed)
  var shop = dice.workshop()

  // Each tire's serials, with the one that it has now last.
  var tires = List<List<Serial>>()
  for _ in 0..40 {
    tires.retain(serials => shop.tires.has(serials[serials.size - 1]))
    for serial, _ in shop.tires {
      if not tires.any(serials => serials.has(serial)) { tires.push([serial]) }
    }

    if tires.is_empty() { return }
    typed: Serial = dice.pick([dice.pick(dice.pick(tires)), "X{dice.below(8)}"])
    owner = tires.find_where(serials => serials.has(typed))
    expect shop.tire_known_as(typed) == owner.map(index => tires[index][tires[index].size - 1])
    for serials in tires {
      expect shop.former_serials(serials[serials.size - 1]) == serials[..serials.size - 1]
    }

    index = dice.below(min(4, tires.size))
    serial = tires[index][tires[index].size - 1]
    match dice.below(10) {
      0 => shop.delete_tire(serial)
      1 => expect make_change(edit shop, :add_tire(typed, a_tire(), :rack)) == (owner is none)
      2 => _ = make_change(edit shop, dice.change(shop))
      3 | 4 => {
        before = records(shop)
        shop.drop_former_serial(typed)
        expect records(shop) == before
        for edit serials in tires {
          if serials.last() != typed { serials.retain(former => former != typed) }
        }
      }
      _ if (owner else index) != index => expect shop.correct_serial(serial, typed) fails _
      else => {
        shop.correct_serial(serial, typed)
        tires[index] = tires[index].filter(former => former != typed) + [typed]
      }
    }
  }
}
