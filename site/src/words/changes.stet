// What the page says about a change.
import ../plan/change { Change }
import ../plan/plan { Plan }
import ../rules/review { moves_since }

// What she's told once a change has been made, if the chart doesn't speak for itself.
pub fn news_of(change: Change, before: Plan, after: Plan) -> Text? {
  match change {
    :try_again(_) if after.chart() == before.chart() => "That try found nothing different."
    :close_gaps if after.chart() == before.chart() =>
      "No way was found to close up. Taking out a pin may help."
    :remove(singer) => "Removed {singer.name}. Undo is at the top of the page."
    :move(singer, to) => {
      others = moves_since(before.seating().places, try after.chart())
        .count(it => it.spot.singer.id != singer.id and it.from != to)
      if others == 0 { return none }
      "{others.with_noun("other singer", "other singers")} moved to make that work."
    }
    else => none
  }
}
