// Correcting a serial, and the former serials that go on standing for its tire.
part of workshop

// The serial that a tire has now, given that one or any of its former ones.
pub fn Workshop.tire_known_as(self, serial: Serial) -> Serial? {
  if @tires.has(serial) { serial } else { @corrections.get(serial) }
}

// Oldest first.
pub fn Workshop.former_serials(self, serial: Serial) -> List<Serial> {
  claim every former: Serial {
    result.has(former) == (former != serial and @tire_known_as(former) == serial)
  }

  @corrections.filter((_, now) => now == serial).keys()
}

// Another tire's former serial is refused too, since a sheet's row could then mean either tire.
pub fn Workshop.correct_serial(edit self, from: Serial, to: Serial) {
  claim succeeds == (old @tires.has(from) and (old @tire_known_as(to) else from) == from)
  claim if fails or to == from { identical(self, old self) }
  claim if succeeds { only_renames(old self, self, from, to) }

  // A serial that stood for a tire goes on standing for that one, so no sheet's row goes astray.
  claim if succeeds {
    every serial: Serial {
      owner = old @tire_known_as(serial)
      @tire_known_as(serial) == if serial == to or owner == from { some(to) } else { owner }
    }
  }

  if not @tires.has(from) { fail Refusal.gone }
  if to == from { return }
  if @tires.has(to) { fail Refusal.serial_taken }
  if @corrections.get(to) is some(owner) and owner != from { fail Refusal.former_serial_of(owner) }

  // A backup that was edited by hand can have a history with no tire.
  @histories.swap_remove(to)
  rename_key(edit @tires, from, to)
  rename_key(edit @histories, from, to)
  @rotation.rename(from, to)
  @corrections.retain((former, _) => former != to)
  for _, edit now in @corrections { now = renamed(now, from, to) }
  @corrections[from] = to
  prove every former: Serial {
    was = (old @corrections).get(former)
    @corrections.get(former)
      == if former == to { none } else if former == from or was == from { some(to) } else { was }
  }
}

// It then stands for no tire, so any can be given it.
pub fn Workshop.drop_former_serial(edit self, former: Serial) {
  claim identical(self, Workshop { ..old self, corrections: @corrections })
  claim every serial: Serial {
    is_dropped = serial == former and not @tires.has(serial)
    @tire_known_as(serial) == if is_dropped { none } else { old @tire_known_as(serial) }
  }

  @corrections.retain((serial, _) => serial != former)
}
