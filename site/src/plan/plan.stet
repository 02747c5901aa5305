// The whole document: a choir, its usual seating, today's if it has its own, and the charts that
// the day's lists start from. Each subject has its own file in parts/.
import json { Json }
import ../rules/chart { Chart, Places }
import ../rules/choir { Choir, Director, Formation }
import ../rules/mirror { mirror_image_is_a_chart, opposite }
import ../rules/review { Move, moves_since }
import ../rules/risers { Place, Rise, Risers }
import ../rules/roster { is_roster, is_sound, most_singers }
import ../rules/singer { Part, Singer }
import ../rules/told { Told, in_reading_order, is_in_reading_order }
import ../search/arrange { is_answer }
import ../search/late { needs_no_moves }
import ./seating { Reach, Seating }

part parts/saving, parts/reseating, parts/sunday, parts/telling, parts/move_lists
part parts/settings, parts/mirroring, parts/roster, parts/visitors, parts/refitting

// Today's seating is made from the usual one, which absences never change. So it's all still there
// when everyone is back.
pub type Plan {
  pub readonly choir: Choir,
  pub readonly usual: Seating = Seating(),
  pub readonly today: Seating = Seating(),
  pub readonly told: Told? = none,
  // The usual places as the day began. They're set aside by the day's first change to the roster.
  pub readonly day_start: Places? = none,
  pub readonly visit: Visit? = none,
}
  // No change, and nothing that's read, can give two singers one name.
  claim is_roster(@choir.singers)
  // An id that's free for a new singer is never on the told chart.
  claim if @told is some(told) {
    every id, _ in told.places {
      any singer in @choir.singers { singer.id == id }
    }
  }
  // Nor is it on the chart that the day began with.
  claim if @day_start is some(places) {
    every id, _ in places {
      any singer in @choir.singers { singer.id == id }
    }
  }

pub fn Plan.new(choir: Choir, usual: Seating = Seating()) -> Plan {
  require is_sound(choir.singers)

  Plan { choir, usual }
}

// A plan in which everyone has been arranged.
pub fn Plan.of(choir: Choir) -> Plan {
  var plan = Plan(choir)
  plan.arrange_afresh()
  plan
}

pub fn Plan.has_absences(self) -> Bool {
  claim result == any singer in @choir.singers { singer.is_away }

  @choir.singers.any(singer => singer.is_away)
}

// Whether today has a chart of its own. Once they've been told, it has one even with nobody away.
pub fn Plan.has_own_chart(self) -> Bool { @has_absences() or @told is not none }

// The seating that's on show.
pub fn Plan.seating(self) -> edit Seating {
  if @has_own_chart() { @today } else { @usual }
}

pub fn Plan.chart(self) -> Chart? {
  spec shown = if @has_absences() or @told is not none { @today } else { @usual }

  // It's of the singers who are here today, at today's places and pins.
  claim if result is some(chart) {
    chart.spots.map(spot => spot.singer) == @choir.singers.filter(singer => not singer.is_away)
      and chart.shows(@choir, shown.places)
      and is_answer(chart, @choir, shown.pins)
  }

  claim (result is not none) == shown.is_chart_of(@choir)

  @seating().chart(@choir)
}

// The chart of the whole choir.
fn Plan.usual_chart(self) -> Chart? {
  claim if result is some(chart) { chart.shows(with_everyone(@choir), @usual.places) }
  claim (result is not none) == @usual.is_chart_of(with_everyone(@choir))

  @usual.chart(with_everyone(@choir))
}

fn with_everyone(choir: Choir) -> Choir {
  claim result == Choir { ..choir, singers: result.singers }
    and result.singers.size == choir.singers.size
  claim every at, singer in choir.singers {
    result.singers[at] == Singer { ..singer, is_away: false }
  }

  Choir { ..choir, singers: choir.singers.map(singer => Singer { ..singer, is_away: false }) }
}
