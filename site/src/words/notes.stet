// The sentences that tell the director what's wrong with a chart, and who has to move.
import ../rules/chart { Chart, Spot }
import ../rules/review { Move }
import ../rules/sight { BlockedView }
import ./names { short_name }

// "A", "A and B", or "A, B and C".
pub fn listed(words: [Text]) -> Text {
  last = words.last() else return ""
  if words.size == 1 { last } else { "{words[..words.size - 1].join(", ")} and {last}" }
}

pub fn names_of(spots: [Spot]) -> Text { listed(spots.map(spot => spot.singer.name)) }

pub fn blocked_note(view: BlockedView) -> Text {
  "{view.viewer.singer.name} can't see you past {names_of(view.blockers)}."
}

// It says so if no arrangement could help, so that she doesn't keep trying.
pub fn alone_note(chart: Chart, spot: Spot) -> Text {
  part = spot.singer.part.name
  if chart.spots.any(it => it.singer.part == spot.singer.part and it.singer.confidence == :strong) {
    "{spot.singer.name} has no strong {part} alongside."
  } else {
    "{spot.singer.name} is unsure, and there's no strong {part} here."
  }
}

pub fn order_note(has_pins: Bool) -> Text {
  "The sections are out of order for this formation. "
    + if has_pins { "Unpin someone, and press Try again." } else { "Press Try again." }
}

// Singers know their neighbors better than the numbers of their places, so a move names those too.
pub fn move_note(chart: Chart, move: Move) -> Text {
  place = move.spot.place
  neighbors =
    chart.spots.filter(spot => spot.place.is_beside(place)).sorted_by(spot => spot.place.column)
  names = listed(neighbors.map(spot => short_name(chart.choir.singers, spot.singer)))
  company = match neighbors.size {
    0 => ""
    1 => ", next to {names}"
    else => ", between {names}"
  }

  verb = if move.from is none { "joins at" } else { "moves to" }
  "{move.spot.singer.name} {verb} {place.label()}{company}."
}

pub fn offer_note(name: Str, move_count: Int) -> Text {
  "Without {name}'s pin, {move_count.with_noun("singer", "singers")} would move."
}

// The usual chart can lose a pin on a day when none is found for those who are here.
pub fn unpinned_note(names: [Text], has_chart: Bool) -> Text {
  "Unpinned {names.join(", ")}"
    + if has_chart { ", so that everyone has a place." } else { " in the usual chart." }
}

const most_named = 10

pub fn displaced_note(names: [Text]) -> Text {
  if names is [name] { return "1 other singer has a new usual place: {name}." }
  lead = "{names.size} other singers have new usual places"
  if names.size <= most_named { return "{lead}: {listed(names)}." }
  "{lead}, including {listed(names[..most_named])}."
}

test "up to ten of those with new usual places are named" {
  names = "A B C D E F G H I J K".words().list().map(name => "{name}")
  expect displaced_note(names[..1]) == "1 other singer has a new usual place: A."
  expect displaced_note(names[..10])
    == "10 other singers have new usual places: A, B, C, D, E, F, G, H, I and J."
  expect displaced_note(names)
    == "11 other singers have new usual places, including A, B, C, D, E, F, G, H, I and J."
}

expect unpinned_note(["Ann", "Bea"], false) == "Unpinned Ann, Bea in the usual chart."
expect listed(["A"]) == "A" and listed(["A", "B", "C"]) == "A, B and C"
