// What else the director wants to know about a chart: who's on their own, where the gaps are, and
// who has moved.
import ./chart { Chart, Places, Spot }
import ./risers { Place }

// The page counts each of these lists.
spec fn has_no_repeats<T: Equal>(items: [T]) -> Bool {
  every later in 0..items.size {
    every earlier in 0..later { items[earlier] != items[later] }
  }
}

// A strong voice helps only if it's singing the same line, and is right at the singer's side.
pub fn supports(other: Spot, spot: Spot) -> Bool {
  other.singer.confidence == :strong
    and other.singer.part == spot.singer.part
    and other.place.is_beside(spot.place)
}

pub fn supporters_of(chart: Chart, spot: Spot) -> List<Spot> {
  chart.spots.filter(other => supports(other, spot))
}

// The unsure singers who have no strong voice beside them.
pub fn unsupported(chart: Chart) -> List<Spot> {
  claim every spot in result { chart.spots.has(spot) and spot.singer.confidence == :unsure }
  claim every spot in chart.spots {
    if spot.singer.confidence == :unsure {
      result.has(spot) != any other in chart.spots {
        other.singer.confidence == :strong
          and other.singer.part == spot.singer.part
          and other.place.row == spot.place.row
          and (other.place.column == spot.place.column - 1
            or other.place.column == spot.place.column + 1)
      }
    }
  }

  claim has_no_repeats(result)

  chart.spots.filter(
    spot => spot.singer.confidence == :unsure and supporters_of(chart, spot).is_empty()
  )
}

// A gap is an empty place that has someone on each side of it, somewhere along its row.
spec fn is_gap(chart: Chart, place: Place) -> Bool {
  (every spot in chart.spots { spot.place != place })
    and (any left in chart.spots {
      left.place.row == place.row and left.place.column < place.column
    })
    and (any right in chart.spots {
      right.place.row == place.row and right.place.column > place.column
    })
}

pub fn gaps(chart: Chart) -> List<Place> {
  claim every place: Place { result.has(place) == is_gap(chart, place) }
  claim has_no_repeats(result)

  chart.choir.risers.places().filter(place => {
    columns = chart.spots.filter(spot => spot.place.row == place.row).map(spot => spot.place.column)
    not columns.has(place.column)
      and columns.any(it => it < place.column)
      and columns.any(it => it > place.column)
  })
}

// `from` is none for someone who had no place before.
pub data Move { spot: Spot, from: Place? }

pub fn moves_since(before: Places, chart: Chart) -> List<Move> {
  // Whoever isn't told to move is already in the right place.
  claim every spot in chart.spots {
    before.get(spot.singer.id) == spot.place or any move in result { move.spot == spot }
  }

  claim every move in result {
    chart.spots.has(move.spot)
      and move.from == before.get(move.spot.singer.id)
      and move.from != move.spot.place
  }

  claim result.size == chart.spots.count(spot => before.get(spot.singer.id) != spot.place)

  var moves = List<Move>()
  for spot in chart.spots {
    from: Place? = before.get(spot.singer.id)
    if from != spot.place { moves.push(Move { spot, from }) }
  }

  moves
}
