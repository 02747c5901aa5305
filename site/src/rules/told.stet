// Where the choir was told to stand.
import ./chart { Chart, Places }
import ./choir { Choir }
import ./review { Move, gaps }
import ./risers { Place }

// `gaps` are those that it had when she told them. A place that's left later isn't one of those.
pub data Told { places: Places, gaps: List<Place> }

pub fn Told.of(chart: Chart) -> Told { Told { places: chart.places(), gaps: gaps(chart) } }

// Whether anyone who was told has gone home.
pub fn Told.has_leavers(self, choir: Choir) -> Bool {
  choir.singers.any(singer => singer.is_away and @places.has(singer.id))
}

// Whoever was told and is here stands at their told place, and there's no new gap.
pub spec fn Told.is_kept_in(self, chart: Chart) -> Bool {
  (every spot in chart.spots { (@places.get(spot.singer.id) else spot.place) == spot.place })
    and every gap in gaps(chart) { @gaps.has(gap) }
}

// Just those who were told are here.
pub spec fn Told.has_same_singers(self, choir: Choir) -> Bool {
  every singer in choir.singers { @places.has(singer.id) != singer.is_away }
}

// Each of these singers goes to a place that one of them leaves. No two go to the same place, so
// they're all trading places in rings.
pub spec fn are_rings(moves: [Move]) -> Bool {
  every move in moves {
    any other in moves { other.from == move.spot.place }
  }
}

// Nobody is sent to a place before its occupant has been sent on, until only rings are left.
pub spec fn is_in_reading_order(moves: [Move]) -> Bool {
  every later in 0..moves.size {
    every at in 0..later {
      if moves[later].from == moves[at].spot.place { are_rings(moves[at..]) }
    }
  }
}

// Only the first of each ring is sent to a place that's still taken.
pub fn in_reading_order(take waiting: List<Move>) -> List<Move> {
  claim is_permutation(result, old waiting) and is_in_reading_order(result)

  var sent = List<Move>()
  while not waiting.is_empty() {
    invariant is_permutation(sent + waiting, old waiting)
    invariant every at in 0..sent.size {
      ((every later in at..sent.size { sent[later].from != sent[at].spot.place })
          and (every move in waiting { move.from != sent[at].spot.place }))
        or are_rings(sent[at..] + waiting)
    }

    free = waiting.find_where(move => not waiting.any(other => other.from == move.spot.place))
    sent.push(waiting.remove(free else 0))
  }

  sent
}
