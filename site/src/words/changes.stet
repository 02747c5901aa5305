// What the page says about a change.
import ../plan/change { Change, Outcome }
import ../plan/displaced { displaced }
import ../plan/lost_pins { lost_pins }
import ../plan/plan { Plan }
import ../rules/review { moves_since }
import ./notes { displaced_note, unpinned_note }

// It follows "Working on" or "Canceled".
pub fn name_of(change: Change) -> Text {
  match change {
    :try_again(_) => "looking for another chart"
    :close_gaps => "closing up"
    :move(singer, _) => "moving {singer.name}"
    :set_away(singer, is_away) => "marking {singer.name} {if is_away { "away" } else { "back" }}"
    :set_formation(_) => "changing the formation"
    :resize(_, _) => "resizing the risers"
    :add([singer], _) => "adding {singer.name}"
    :add(newcomers, _) => "adding {newcomers.size} singers"
    :update(singer, _) => "editing {singer.name}"
    :remove(singer) => "removing {singer.name}"
    :quick(:pin(_)) => "pinning a singer"
    :quick(:tell) => "recording what you told them"
    :quick(:end_day) => "bringing everyone back"
    :quick(:set_curved(_)) => "changing the curve"
    :quick(:set_mirrored(_)) => "mirroring the chart"
    :quick(:set_room(_)) => "changing the step height or where you stand"
  }
}

pub data Message { text: Text, is_warning: Bool = false, duration: Duration = 5s }

// A list of names takes longer to read.
const time_for_names = 10s

// All that she's told about how a change turned out, in order.
pub fn messages_about(
  change: Change,
  before: Plan,
  outcome: Outcome,
  is_entering_choir: Bool,
) -> List<Message> {
  match outcome {
    :refused(reason) => [Message { text: reason, is_warning: true }]
    :made(after) => [
      about_lost_pins(before, after),
      news_of(change, before, after).map(text => Message { text }),
      if is_entering_choir { none } else { about_usual_places(change, before, after) },
    ].filter_map(it => it)
  }
}

fn about_lost_pins(before: Plan, after: Plan) -> Message? {
  names = lost_pins(before, after).map(singer => singer.name)
  if names.is_empty() { return none }
  text = unpinned_note(names, after.chart() is not none)
  Message { text, is_warning: true, duration: time_for_names }
}

// She expects the other kinds of change to move people.
fn about_usual_places(change: Change, before: Plan, after: Plan) -> Message? {
  if change is not (:add(_, _) | :update(_, _) | :remove(_)) { return none }
  names = displaced(before, after).map(singer => singer.name)
  if names.is_empty() { return none }
  Message { text: displaced_note(names), duration: time_for_names }
}

// What the change itself came to, if the chart doesn't speak for itself.
fn news_of(change: Change, before: Plan, after: Plan) -> Text? {
  match change {
    :try_again(_) if after.chart() == before.chart() => "That try found nothing different."
    :close_gaps if after.chart() == before.chart() =>
      "No way was found to close up. Taking out a pin may help."
    :set_formation(_) | :resize(_, _) if before.told is not none and after.told is none =>
      "The told chart is forgotten. Undo brings it back."
    :quick(:set_mirrored(wanted)) if after.choir.risers.is_mirrored != wanted =>
      "Nothing was mirrored. {try after.mirror_hindrance()?.message}"
    :remove(singer) => "Removed {singer.name}. Undo is at the top of the page."
    :move(singer, to) => {
      others = moves_since(before.seating().places, try after.chart())
        .count(it => it.spot.singer.id != singer.id and it.from != to)
      if others == 0 { return none }
      "{others.with_noun("other singer", "other singers")} moved to make that work."
    }
    else => none
  }
}
