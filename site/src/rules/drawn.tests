// Workshops that are drawn at random, and the changes that a planner might make to them.
import random
import ./layout { Place }
import ./samples { a_reading, a_tire, march }
import ./site_rules { SiteRules }
import ./tire { Serial, Tire, TireSize }
import ./truck { Truck, TruckId }
import ./workshop { Workshop }

pub type Dice { numbers: random.Rng, names_given: Int = 0 }

pub fn Dice.new(seed: u32) -> Dice { Dice { numbers: random.new(seed) } }

pub fn Dice.below(edit self, limit: Int) -> Int { @numbers.below(limit) }
pub fn Dice.one_in(edit self, chances: Int) -> Bool { @below(chances) == 0 }
pub fn Dice.pick<T: Copy>(edit self, choices: [T]) -> T { choices[@below(choices.size)] }

fn Dice.new_name(edit self) -> Text {
  @names_given += 1
  "N{@names_given}"
}

// Each limit falls on both sides of its default. Lengths go in fives, so they often tie with one.
pub fn Dice.rules(edit self) -> SiteRules {
  scrap_limit = 5 * @below(7)
  SiteRules {
    tolerance: 5 * @below(10),
    pairs_share_type: @one_in(2),
    bans_repaired_fronts: @one_in(2),
    front_limit: scrap_limit + 5 * @below(12),
    scrap_limit,
    front_wear: 1 + @below(30),
    rear_wear: 1 + @below(30),
    notice_days: @below(40),
  }
}

fn Dice.size(edit self) -> TireSize {
  if @one_in(4) { :r63_59 } else { :r57_40 }
}

fn Dice.tire(edit self, size: TireSize) -> Tire {
  tire = a_tire(
    diameter: 3480 + 5 * @below(14) + Int(@one_in(4)),
    tread: 5 * @below(24) + Int(@one_in(4)),
    kind: if @one_in(4) { :cut_resistant } else { :standard },
    repairs: if @one_in(3) { [:tread] } else { [] },
  )
  Tire { ..tire, size }
}

fn Dice.any_tire(edit self) -> Tire {
  size = @size()
  @tire(size)
}

fn Dice.truck(edit self) -> Truck {
  Truck { name: @new_name(), size: @size(), daily_hours: 1 + @below(24) }
}

// Up to three trucks, on which a few wheels are bare or have the wrong size. Nothing is planned.
pub fn Dice.workshop(edit self) -> Workshop {
  var shop = Workshop(march(1))
  shop.set_rules(@rules())
  for _ in 0..=@below(3) { _ = shop.add_truck(@truck()) }
  for wheel in shop.wheels() {
    if @one_in(8) { continue }
    tire = if @one_in(8) { @any_tire() } else { @tire(shop.trucks[wheel.truck].size) }
    shop.add_tire(@new_name(), tire, :wheel(wheel))
  }

  for _ in 0..@below(9) {
    shop.add_tire(@new_name(), @any_tire(), if @one_in(6) { :scrap } else { :rack })
  }

  shop
}

// Gives about half of the tires an earlier depth, which is often enough to measure a rate.
pub fn Dice.gauge(edit self, edit shop: Workshop) {
  for serial in shop.tires.keys() {
    if @one_in(2) { continue }
    reading = a_reading(depth: shop.tires[serial].tread_mm() + @below(60))
    shop.add_reading(serial, shop.date_in(-1 - @below(150)), reading)
  }
}

pub type Change =
  | move(Serial, Place)
  | clear_plan
  | add_tire(Serial, Tire, Place)
  | update_tire(Serial, Tire)
  | delete_tire(Serial)
  | add_truck(Truck)
  | update_truck(TruckId, Truck)
  | delete_truck(TruckId)
  | set_rules(SiteRules)
  | wait(days: Int)

// Most are moves, so that a plan builds up.
pub fn Dice.change(edit self, shop: Workshop) -> Change {
  if shop.trucks.is_empty() { return :add_truck(@truck()) }
  if shop.tires.is_empty() { return :add_tire(@new_name(), @any_tire(), :rack) }

  (serial, truck) = (@pick(shop.tires.keys()), @pick(shop.trucks.keys()))
  place = @pick(shop.all_places())
  match @below(40) {
    0 => :clear_plan
    1..=4 => :add_tire(@new_name(), @any_tire(), place)
    5..=8 => :update_tire(serial, @any_tire())
    9 | 10 => :delete_tire(serial)
    11 => :add_truck(@truck())
    12 => :update_truck(truck, @truck())
    13 => :delete_truck(truck)
    14 | 15 => :set_rules(@rules())
    16 => :wait(@below(30))
    else => :move(serial, place)
  }
}

// Returns false if the workshop refuses it.
pub fn make_change(edit shop: Workshop, change: Change) -> Bool {
  {
    match change {
      :move(serial, place) => shop.plan_move(serial, place)
      :clear_plan => shop.clear_plan()
      :add_tire(serial, tire, place) => shop.add_tire(serial, tire, place)
      :update_tire(serial, tire) => {
        shop.update_tire(serial, tire.size, tire.kind, tire.repairs)
        shop.measure_today(serial, tire.tread_mm(), tire.diameter())
      }
      :delete_tire(serial) => shop.delete_tire(serial)
      :add_truck(truck) => _ = shop.add_truck(truck)
      :update_truck(id, truck) => shop.update_truck(id, truck)
      :delete_truck(id) => shop.delete_truck(id)
      :set_rules(rules) => shop.set_rules(rules)
      :wait(days) => shop.catch_up(shop.date_in(days))
    }
  } catch _ {
    return false
  }

  true
}

// A workshop that may have a plan under way, with some of its steps signed off.
pub fn Dice.busy_workshop(edit self) -> Workshop {
  var shop = @workshop()
  @gauge(edit shop)
  for _ in 0..@below(12) { _ = make_change(edit shop, @change(shop)) }
  for step in shop.rotation.card() {
    if @one_in(3) { _ = shop.sign_off(step) }
  }

  shop
}
