// The lists of moves that she reads out, and the places that they start from.
part of plan

// Where the day's list starts from: the usual chart as the day began, or else the day's first.
pub fn Plan.starting_places(self) -> Places? {
  claim if result is some(places) {
    every id, _ in places {
      any singer in @choir.singers { singer.id == id }
    }
  }

  // Until the roster changes, it's the usual chart.
  claim if @day_start is none or not @has_own_chart() {
    (result is not none) == @usual.is_chart_of(with_everyone(@choir))
      and if result is some(places) {
        every singer in @choir.singers { places.get(singer.id) == @usual.places.get(singer.id) }
      }
  }

  if @has_own_chart() and @day_start is some(places) { return places }
  @usual_chart()?.places()
}

// A change to the roster may change the usual chart, and the choir hasn't seen the new one.
fn Plan.set_day_start_aside(edit self) {
  claim identical(self, Plan { ..old self, day_start: @day_start })
  claim if @has_own_chart() { identical(@day_start, old @starting_places()) }

  @day_start = if @has_own_chart() { @starting_places() } else { none }
}

// While the day lasts, everyone who's still in the choir starts from where they did.
spec fn Plan.keeps_start_of(self, before: Plan) -> Bool {
  if before.has_own_chart() and @has_own_chart() and before.starting_places() is some(earlier) {
    @starting_places() is some(start)
      and every singer in @choir.singers { start.get(singer.id) == earlier.get(singer.id) }
  }
}

// Who stands somewhere other than at the start of the day. It's none if there's no chart to compare
// with.
pub fn Plan.moves_since_day_start(self) -> List<Move>? {
  claim (result is not none) == (@starting_places() is not none and @chart() is not none)
  claim if result is some(moves) and @chart() is some(today) and @starting_places() is some(start) {
    every spot in today.spots {
      (any move in moves { move.spot == spot }) == (start.get(spot.singer.id) != spot.place)
    }
  }

  claim if result is some(moves) and @chart() is some(today) and @starting_places() is some(start) {
    every move in moves {
      today.spots.has(move.spot) and move.from == start.get(move.spot.singer.id)
    }
  }

  moves_since(try @starting_places(), try @chart())
}

// What she has to read out. Once they've been told, that's only what has changed since.
pub fn Plan.moves(self) -> List<Move>? {
  claim if @told is none {
    result == @moves_since_day_start()
  } else {
    (result is none) == (@chart() is none)
  }

  // Whoever has no line is at their told place, and each line sends someone to their place on show.
  claim if @told is some(told) and result is some(moves) and @chart() is some(today) {
    every spot in today.spots {
      told.places.get(spot.singer.id) == spot.place or any move in moves { move.spot == spot }
    }
  }

  // No line is needless, or comes twice.
  claim if @told is some(told) and result is some(moves) and @chart() is some(today) {
    moves.size == today.spots.count(spot => told.places.get(spot.singer.id) != spot.place)
      and every move in moves {
        today.spots.has(move.spot)
          and move.from == told.places.get(move.spot.singer.id)
          and move.from != move.spot.place
      }
  }

  claim if @told is not none and result is some(moves) { is_in_reading_order(moves) }

  told = @told else return @moves_since_day_start()
  in_reading_order(moves_since(told.places, try @chart()))
}
