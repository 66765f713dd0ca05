// The order in which trucks come into the tire bay. One that gives a tire comes before the one that
// takes it, so that each is finished in one visit. Where trucks trade tires in a ring, one has to
// wait on stands. A job card is safe whatever the order, so nothing here has to be proved.
import ./layout { Layout, Place }
import ./truck { TruckId }

pub type BayQueue {
  // For each truck that has work, the trucks that its new tires come off.
  donors: Map<TruckId, List<TruckId>> = Map(),
  turns: Map<TruckId, Size> = Map(),
}

// The rack and the scrap bay need no turn, so they count as coming before every truck.
const no_turn = -1

pub fn BayQueue.new(before: Layout, after: Layout) -> BayQueue {
  var queue = BayQueue { donors: find_donors(before, after) }, seen = Set<TruckId>()
  for truck in queue.donors.keys().sorted() { queue.add_after_donors(truck, edit seen) }
  queue
}

fn find_donors(before: Layout, after: Layout) -> Map<TruckId, List<TruckId>> {
  var donors = Map<TruckId, List<TruckId>>()
  for serial, from in before.places {
    to = after.places.get(serial) else from
    if from == to { continue }
    if from is :wheel(source) { _ = donors.get_or_insert(source.truck, []) }
    if to is :wheel(target) {
      edit givers = donors.get_or_insert(target.truck, [])
      if from is :wheel(source) { givers.push(source.truck) }
    }
  }

  donors
}

fn BayQueue.add_after_donors(edit self, truck: TruckId, edit seen: Set<TruckId>) {
  if seen.has(truck) { return }
  seen.add(truck)
  for donor in copy @donors[truck] { @add_after_donors(donor, edit seen) }
  @turns[truck] = @turns.size
}

pub fn BayQueue.turn(self, place: Place) -> Int {
  wheel = place.as_wheel() else return no_turn
  @turns[wheel.truck]
}

// The turn by which every tire for this place's truck has come off its old one.
pub fn BayQueue.last_donor_turn(self, place: Place) -> Int {
  wheel = place.as_wheel() else return no_turn
  @donors[wheel.truck].map(donor => @turns[donor]).max() else no_turn
}
