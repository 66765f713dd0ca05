import ./samples { on }

// A and B trade wheels, so the card is: remove A, remove B, fit B, fit A.
fn a_trade() -> Rotation {
  var rotation = Rotation()
  rotation.add("A", on(1, 1))
  rotation.add("B", on(1, 2))
  rotation.plan("A", :rack)
  rotation.plan("B", on(1, 1))
  rotation.plan("A", on(1, 2))
  rotation
}

test "a fitting waits for its own tire and for the wheel's old one" (removed_first: Bool) {
  var rotation = a_trade()
  card = rotation.card()
  expect rotation.sign_off(card[Int(removed_first)])
  expect not rotation.sign_off(card[2]) and not rotation.sign_off(card[3])
  expect rotation.sign_off(card[1 - Int(removed_first)])
  expect rotation.sign_off(card[3])
  expect card.map(step => rotation.progress(step)) == [:done, :done, :ready, :done]
}

test "the card keeps its steps while they're signed off, and none is done twice" {
  var rotation = a_trade()
  card = rotation.card()
  for step in card {
    expect rotation.sign_off(step) and not rotation.sign_off(step)
    expect rotation.card() == card
  }

  expect rotation.current == rotation.planned
}

test "a change of plan keeps the work that's done, and retires the old card's steps" {
  var rotation = a_trade()
  card = rotation.card()
  expect rotation.sign_off(card[0]) and rotation.sign_off(card[1])
  rotation.plan("A", :rack)
  expect rotation.card() == [Step { serial: "B", from: :rack, to: on(1, 1) }]
  expect not rotation.sign_off(card[3])
}

test "a tire that's entered on a wheel that the fitters have just cleared starts a new card" {
  var rotation = Rotation()
  rotation.add("A", on(1, 1))
  rotation.plan("A", on(1, 3))
  card = rotation.card()
  expect rotation.sign_off(card[0])
  rotation.add("B", on(1, 2))
  expect rotation.card() == card
  rotation.add("C", on(1, 1))
  expect rotation.card() == [card[1]]
}

fn saved_layout(place: Place) -> Text {
  var layout = Layout()
  layout.put("A", place)
  json.encode(layout)
}

// Whether a saved rotation can be read, if its one tire has these three places.
fn is_readable(issued: Place, current: Place, planned: Place) -> Bool {
  text = `{"issued":ISSUED,"current":CURRENT,"planned":PLANNED}`
    .replace("ISSUED", saved_layout(issued))
    .replace("CURRENT", saved_layout(current))
    .replace("PLANNED", saved_layout(planned))
  json.try_decode<Rotation>(text) is not none
}

test is_readable {
  on(1, 1), on(1, 1), on(1, 3) => true
  on(1, 1), :rack, on(1, 3)    => true
  on(1, 1), on(1, 3), on(1, 3) => true
  on(1, 1), :scrap, :scrap     => true
  :rack, on(1, 1), on(1, 3)    => false
  on(1, 1), on(1, 2), on(1, 3) => false
  on(1, 1), :scrap, on(1, 3)   => false
  on(1, 1), :rack, on(1, 1)    => false
  on(1, 1), :rack, :scrap      => false
  :scrap, :rack, on(1, 3)      => false
}
