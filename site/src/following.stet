// Keeps track of the tires that an overlay or the planner's hand is on. Meanwhile another tab may
// correct a serial, undo that, or drop the former one and give it to another tire.
import ./rules/tire { Serial }
import ./store

// For the serial that each had at first, all that it had when it was last seen, newest first.
var trails = Map<Serial, List<Serial>>()

live latest_trails = Map.of(@trails.keys(), first => (first, latest_trail(first)))

task keep_up {
  restart on @latest_trails

  @trails = @latest_trails
}

// Stops following any others, since only one overlay or tire in hand is there at a time.
pub fn start(serials: [Serial]) { @trails = Map.of(serials, serial => (serial, [serial])) }

// It's none if the tire has been deleted.
pub fn serial_now(first: Serial) -> Serial? {
  (try @trails.get(first)).filter_map(serial => store.shop.tire_known_as(serial)).first()
}

fn latest_trail(first: Serial) -> List<Serial> {
  now = serial_now(first) else return @trails[first]
  [now] + store.shop.former_serials(now).reversed()
}
