// What the two imports share: going through a sheet's rows, and what comes of them.
import csv
import ../tire { Serial }
import ../workshop { Workshop }
import ./cells { BadSheet }

pub data Imported {
  shop: Workshop,
  // The known tires whose rows give another place than where they really are.
  listed_elsewhere: List<Serial> = [],
  // Each former serial that a row was taken under, and the one that its tire has now.
  former_serials: Map<Serial, Serial> = Map(),
}

// It skips blank rows, and stops at the first that `take_row` refuses.
internal fn for_each_row(text: Str, needed: [Text], take_row: fn(csv.Reader) fails BadSheet)
    fails BadSheet {
  {
    var row = open_sheet(text, needed)
    while row.next() {
      if not row.row.all(cell => cell.is_blank()) { take_row(row) }
    }
  } catch csv.ParseError(error) {
    fail BadSheet { message: "Line {error.line} isn't valid CSV." }
  }
}

fn open_sheet(text: Str, needed: [Text]) -> csv.Reader {
  var row = csv.named_reader(text, csv.guess_separator(text))
  row.rename_columns(name => name.trim().lower_ascii())
  for heading in needed {
    if not row.names.has(heading.lower_ascii()) {
      fail BadSheet { message: "There's no {heading} column." }
    }
  }

  row
}

// One of a tire's two rows may have a former serial.
internal fn once_as(earlier: Serial, listed: Serial) -> Text {
  if earlier == listed { "" } else { ", once as {earlier}" }
}
