// Planning moves, which never changes where a tire really is.
part of workshop

pub fn Workshop.ban(self, serial: Serial, place: Place) -> Ban? {
  ban_at(place, @tires[serial], @trucks, @rules)
}

// Why a tire can't be planned for this place. It can always be left where it really is.
pub fn Workshop.refusal(self, serial: Serial, to: Place) -> Refusal? {
  if not @tires.has(serial) or not exists(to, @trucks) { return :gone }
  if @current_place(serial) == to { return none }
  :banned(try @ban(serial, to))
}

// Plans a tire for a place. If another tire is planned for that wheel, it makes way.
pub fn Workshop.plan_move(edit self, serial: Serial, to: Place) {
  claim fails == (old @refusal(serial, to) is not none)
  claim if fails { identical(self, old self) } else { @rotation.planned.places.get(serial) == to }
  claim identical(@rotation.current, old @rotation.current)
  claim identical(@tires, old @tires) and identical(@trucks, old @trucks)
  claim every other, place in old @rotation.planned.places {
    other == serial
      or (place == to and to is :wheel(_))
      or @rotation.planned.places.get(other) == place
  }

  claim if succeeds and old @rotation.planned.occupant(to) is some(other) and other != serial {
    @rotation.planned.places.get(other)
      == (old self).landing(other, (old self).planned_place(serial))
  }

  // A tire that makes way is never sent where it's banned.
  claim every other, place in @rotation.planned.places {
    other == serial
      or old @rotation.planned.places.get(other) == place
      or ban_at(place, @tires[other], @trucks, @rules) is none
  }

  if @refusal(serial, to) is some(refusal) { fail refusal }
  from = @planned_place(serial)
  if from == to { return }

  displaced = @rotation.planned.occupant(to) else return @rotation.plan(serial, to)
  landing = @landing(displaced, from)
  @rotation.plan(serial, :rack)
  @rotation.plan(displaced, landing)
  @rotation.plan(serial, to)
}

// A tire that makes way takes the wheel that was vacated, if it's fit to run there.
pub fn Workshop.landing(self, displaced: Serial, vacated: Place) -> Place {
  spec is_fit = vacated is :wheel(spot)
    and @tires[displaced].tread > @rules.limit(spot.position.axle) * 1000
    and @ban(displaced, vacated) is none
  claim result == if is_fit { vacated } else { :rack }

  wheel = vacated.as_wheel() else return :rack
  has_tread = @tires[displaced].tread_mm() > @rules.limit(wheel.position.axle)
  if has_tread and @ban(displaced, vacated) is none { vacated } else { :rack }
}

pub fn Workshop.clear_plan(edit self) { @rotation.clear_plan() }

// However a plan was made, no step that's left to do puts a repaired tire on the front against the
// rules.
pub proof fn cards_keep_repairs_off_the_front(shop: Workshop, step: Step, wheel: Wheel) {
  require shop.rotation.card().has(step) and shop.rotation.progress(step) != :done
  require step.to == :wheel(wheel) and wheel.position is :left_front | :right_front
  claim if shop.rules.bans_repaired_fronts { shop.tires[step.serial].repairs.size == 0 }
}
