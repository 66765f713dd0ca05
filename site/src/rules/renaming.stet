// What correcting a serial does to the records that are filed under it.
import ./tire { Serial }

pub fn renamed(serial: Serial, from: Serial, to: Serial) -> Serial {
  if serial == from { to } else { serial }
}

// What was under `from` is under `to`, and every other record is as it was.
pub spec fn is_refiled<V>(
  before: Map<Serial, V>,
  after: Map<Serial, V>,
  from: Serial,
  to: Serial,
) -> Bool {
  identical(after.get(to), before.get(from))
    and (from == to or not after.has(from))
    and every other: Serial {
      other == from or other == to or identical(after.get(other), before.get(other))
    }
}

// The entry keeps its position, which settles ties among a card's steps, and orders an export.
pub fn rename_key<V: Copy>(edit records: Map<Serial, V>, from: Serial, to: Serial) {
  proved require not records.has(to)
  claim is_refiled(old records, records, from, to)

  var refiled = Map<Serial, V>()
  for serial, record in records {
    invariant every other: Serial {
      was = if other == to { from } else { other }
      if (other == from and from != to) or _rest.has(was) {
        not refiled.has(other)
      } else {
        identical(refiled.get(other), records.get(was))
      }
    }

    refiled[renamed(serial, from, to)] = record
  }

  records = refiled
}
