// The sentences that tell the director what's wrong with a chart.
import ../rules/chart { Chart, Spot }
import ../rules/sight { BlockedView }

// "A", "A and B", or "A, B and C".
pub fn listed(words: [Text]) -> Text {
  last = words.last() else return ""
  if words.size == 1 { last } else { "{words[..words.size - 1].join(", ")} and {last}" }
}

pub fn names_of(spots: [Spot]) -> Text { listed(spots.map(spot => spot.singer.name)) }

pub fn blocked_note(view: BlockedView) -> Text {
  "{view.viewer.singer.name} can't see you past {names_of(view.blockers)}."
}

// It says so if no arrangement could help, so that she doesn't keep trying.
pub fn alone_note(chart: Chart, spot: Spot) -> Text {
  part = spot.singer.part.name
  if chart.spots.any(it => it.singer.part == spot.singer.part and it.singer.confidence == :strong) {
    "{spot.singer.name} has no strong {part} alongside."
  } else {
    "{spot.singer.name} is unsure, and there's no strong {part} here."
  }
}

expect listed(["A"]) == "A" and listed(["A", "B", "C"]) == "A, B and C"
