// A tire that a dialog is about, or that's in the planner's hand.
//
// Its serial alone won't do, since another tab may correct that, undo the correction, or drop the
// former serial and give it to another tire. So whatever has a FollowedTire also has a task, which
// replaces it by `seen_in` as the board changes.
import ./tire { Serial }
import ./workshop { Workshop }

pub type FollowedTire {
  // The serial that it had when it was opened or picked up.
  pub readonly first_serial: Serial,
  // Its serial and its former ones when it was last seen, newest first. After a correction the
  // board still knows the newest, and after an Undo, one of the others.
  known_as: List<Serial>,
}

pub fn FollowedTire.new(serial: Serial, shop: Workshop) -> FollowedTire {
  FollowedTire { first_serial: serial, known_as: [serial] }.seen_in(shop)
}

// It's none if the tire has been deleted.
pub fn FollowedTire.serial_in(self, shop: Workshop) -> Serial? {
  @known_as.filter_map(serial => shop.tire_known_as(serial)).first()
}

// A deleted tire keeps its serials, so that it's found again if that's undone.
pub fn FollowedTire.seen_in(self, shop: Workshop) -> FollowedTire {
  now = @serial_in(shop) else return self
  FollowedTire { ..self, known_as: [now] + shop.former_serials(now).reversed() }
}
