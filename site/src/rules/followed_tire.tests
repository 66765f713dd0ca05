import ./samples { a_tire, a_workshop }

fn corrected(take shop: Workshop) -> Workshop {
  shop.correct_serial("A", "B")
  shop
}

test "a tire is followed through a correction, and back when that's undone" {
  before = a_workshop([("A", :rack, a_tire())])
  after = corrected(before)
  expect FollowedTire("A", before).serial_in(after) == "B"
  expect FollowedTire("A", before).seen_in(after).serial_in(before) == "A"
}

test "a tire isn't taken for one that's given its former serial" {
  var shop = corrected(a_workshop([("A", :rack, a_tire())]))
  var followed = FollowedTire("B", shop)
  shop.drop_former_serial("A")
  followed = followed.seen_in(shop)
  shop.add_tire("A", a_tire(), :rack)
  expect followed.serial_in(shop) == "B"
  shop.delete_tire("B")
  expect followed.serial_in(shop) is none
}

test "a deleted tire is found again when that's undone" {
  before = a_workshop([("A", :rack, a_tire())])
  expect FollowedTire("A", before).seen_in(a_workshop([])).serial_in(before) == "A"
}
