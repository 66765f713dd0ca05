import ./samples { on }

fn layout_of(entries: [(Str, Place)]) -> Layout {
  var layout = Layout()
  for (serial, place) in entries {
    layout.put(serial, if layout.occupant(place) is none { place } else { :rack })
  }

  layout
}

// Each row has a serial, its old place and its new one.
fn card_for(rows: [(Str, Place, Place)]) -> Text {
  before = layout_of(rows.map(row => (row.0, row.1)))
  after = layout_of(rows.map(row => (row.0, row.2)))
  job_card(before, after).map(describe).join(", ")
}

fn describe(step: Step) -> Text {
  verb = if step.is_removal() { "off" } else if step.is_fitting() { "on" } else { "carry" }
  "{verb} {step.serial}"
}

test "tires that stay where they are need no steps" {
  expect card_for([("A", on(1, 1), on(1, 1)), ("B", :rack, :rack)]) == ""
}

test "a truck that gives a tire is finished before the one that takes it" {
  card = card_for([("A", on(1, 3), :scrap), ("B", on(2, 1), on(1, 3)), ("C", :rack, on(2, 1))])
  expect card == "off B, on C, off A, on B"
}

test "when two trucks trade tires, one waits, and then gets all its tires together" {
  card = card_for([("A", on(1, 4), on(2, 4)), ("B", on(2, 4), on(1, 4)), ("C", :rack, on(2, 3))])
  expect card == "off B, off A, on B, on A, on C"
}

test "an outer tire comes off first and goes on last" {
  expect card_for([("IN", on(1, 5), on(1, 6)), ("OUT", on(1, 6), on(1, 5))])
    == "off OUT, off IN, on OUT, on IN"
}

// There are few enough places that generated tires often trade them.
type Spot = Int where 0 <= it < 20

fn place_at(spot: Spot) -> Place {
  match spot {
    18 => :rack
    19 => :scrap
    else => on(spot % 3, spot / 3 + 1)
  }
}

test "a fitter who follows any card is never stuck, and ends at the plan" (
  spots: List<(Spot, Spot)>,
) {
  serials = List.filled_by(spots.size, index => "S{index}")
  before =
    layout_of(List.filled_by(spots.size, index => (serials[index][..], place_at(spots[index].0))))
  after =
    layout_of(List.filled_by(spots.size, index => (serials[index][..], place_at(spots[index].1))))

  var floor = copy before.places
  for step in job_card(before, after) {
    expect before.places[step.serial] != after.places[step.serial]
    expect floor[step.serial] == step.from
    expect step.to is not :wheel(_) or not floor.values().has(step.to)
    floor[step.serial] = step.to
  }

  expect floor == after.places
}
