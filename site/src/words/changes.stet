// What the page says about a change.
import ../plan/change { Change }
import ../plan/plan { Plan }
import ../rules/review { moves_since }

// It follows "Working on" or "Canceled".
pub fn name_of(change: Change) -> Text {
  match change {
    :try_again(_) => "looking for another chart"
    :close_gaps => "closing up"
    :move(singer, _) => "moving {singer.name}"
    :set_away(singer, is_away) => "marking {singer.name} {if is_away { "away" } else { "back" }}"
    :set_formation(_) => "changing the formation"
    :resize(_, _) => "resizing the risers"
    :add([singer], _) => "adding {singer.name}"
    :add(newcomers, _) => "adding {newcomers.size} singers"
    :update(singer, _) => "editing {singer.name}"
    :remove(singer) => "removing {singer.name}"
    :quick(:pin(_)) => "pinning a singer"
    :quick(:tell) => "recording what you told them"
    :quick(:end_day) => "bringing everyone back"
    :quick(:set_curved(_)) => "changing the curve"
    :quick(:set_mirrored(_)) => "mirroring the chart"
    :quick(:set_room(_)) => "changing the step height or where you stand"
  }
}

// What she's told once a change has been made, if the chart doesn't speak for itself.
pub fn news_of(change: Change, before: Plan, after: Plan) -> Text? {
  match change {
    :try_again(_) if after.chart() == before.chart() => "That try found nothing different."
    :close_gaps if after.chart() == before.chart() =>
      "No way was found to close up. Taking out a pin may help."
    :set_formation(_) | :resize(_, _) if before.told is not none and after.told is none =>
      "The told chart is forgotten. Undo brings it back."
    :quick(:set_mirrored(wanted)) if after.choir.risers.is_mirrored != wanted =>
      "Nothing was mirrored. {try after.mirror_hindrance()?.message}"
    :remove(singer) => "Removed {singer.name}. Undo is at the top of the page."
    :move(singer, to) => {
      others = moves_since(before.seating().places, try after.chart())
        .count(it => it.spot.singer.id != singer.id and it.from != to)
      if others == 0 { return none }
      "{others.with_noun("other singer", "other singers")} moved to make that work."
    }
    else => none
  }
}
