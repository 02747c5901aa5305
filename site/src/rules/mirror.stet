// The other way round, left to right.
import ./chart { Places }
import ./risers { Place, Risers }

// The matching place from the other end of its row. One that's off the end has none, and stays.
pub fn opposite(risers: Risers, place: Place) -> Place {
  claim result.row == place.row
  claim if place.column < risers.columns { result.column + place.column == risers.columns - 1 }

  if place.column >= risers.columns { return place }
  Place { ..place, column: risers.columns - 1 - place.column }
}

pub fn mirrored(risers: Risers, places: Places) -> Places {
  claim every id: Int {
    result.get(id) == places.get(id).map(place => opposite(risers, place))
  }

  Map.of(places.keys(), id => (id, opposite(risers, places[id])))
}

expect opposite(Risers {}, Place { row: 0, column: 0 }).label() == "Floor, place 10"
expect opposite(Risers {}, Place { row: 3, column: 3 }).label() == "Step 3, place 7"
expect opposite(Risers { columns: 7 }, Place { row: 1, column: 3 }).label() == "Step 1, place 4"
