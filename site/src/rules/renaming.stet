// What correcting a serial does to the records that are filed under it.
import ./tire { Serial }

pub fn renamed(serial: Serial, from: Serial, to: Serial) -> Serial {
  if serial == from { to } else { serial }
}

// The entry keeps its position, which settles ties among a card's steps, and orders an export.
pub fn rename_key<V: Copy>(edit records: Map<Serial, V>, from: Serial, to: Serial) {
  proved require not records.has(to)

  var refiled = Map<Serial, V>()
  for serial, record in records { refiled[renamed(serial, from, to)] = record }
  records = refiled
}
