// The other way round, left to right.
import ./chart { Chart, Places, Spot, places_of }
import ./choir { Choir }
import ./groups { is_cut_off, is_one_group }
import ./risers { Place, Risers, are_neighbors }
import ./singer { Part }

// The matching place from the other end of its row. One that's off the end has none, and stays.
pub fn opposite(risers: Risers, place: Place) -> Place {
  claim result.row == place.row
  claim if place.column < risers.columns { result.column + place.column == risers.columns - 1 }

  if place.column >= risers.columns { return place }
  Place { ..place, column: risers.columns - 1 - place.column }
}

pub fn mirrored(risers: Risers, places: Places) -> Places {
  claim every id: Int {
    result.get(id) == places.get(id).map(place => opposite(risers, place))
  }

  Map.of(places.keys(), id => (id, opposite(risers, places[id])))
}

spec fn turned(risers: Risers) -> Risers {
  Risers { ..risers, is_mirrored: not risers.is_mirrored }
}

// Everyone keeps their neighbors: beside them, in front and behind.
pub proof fn neighbors_are_kept(risers: Risers, a: Place, b: Place) {
  require risers.has(a) and risers.has(b)
  claim are_neighbors(turned(risers), opposite(risers, a), opposite(risers, b))
    == are_neighbors(risers, a, b)
}

// A chart's mirror image keeps all of the rules, on risers that are turned round with it.
pub proof fn mirror_image_is_a_chart(chart: Chart, images: Places) {
  spec risers = chart.choir.risers
  spec choir = Choir { ..chart.choir, risers: turned(risers) }

  require every spot in chart.spots { images.get(spot.singer.id) == opposite(risers, spot.place) }

  claim if Chart.of(choir, images) returns found { found is not none }

  spots = choir.present().map(singer => Spot { singer, place: images[singer.id] })
  prove spots.size == chart.spots.size and every at, spot in chart.spots {
    spots[at] == Spot { ..spot, place: opposite(risers, spot.place) }
  }

  prove every spot in chart.spots {
    spots.has(Spot { ..spot, place: opposite(risers, spot.place) })
  }

  prove every image in spots {
    any spot in chart.spots {
      image == Spot { ..spot, place: opposite(risers, spot.place) }
    }
  }

  if choir.formation != :mixed {
    prove every part: Part { is_one_group(choir.risers, places_of(spots, part)) } by {
      (before, after) = (places_of(chart.spots, part), places_of(spots, part))

      // The section's new places are the images of its old ones, and no others.
      prove every place in before { risers.has(place) and after.has(opposite(risers, place)) }
      prove every image in after {
        any place in before { image == opposite(risers, place) }
      }

      stays_one_group(risers, before, after)
    }
  }
}

proof fn stays_one_group(risers: Risers, places: [Place], images: [Place]) {
  require is_one_group(risers, places)
  require every place in places { risers.has(place) and images.has(opposite(risers, place)) }
  require every image in images {
    any place in places { image == opposite(risers, place) }
  }

  claim is_one_group(turned(risers), images)

  // If some of the images were cut off, the places that they came from would be too.
  prove every side: SpecSet<Place> {
    if is_cut_off(turned(risers), images, side) and (any a in images { side.has(a) }) {
      every b in images { side.has(b) }
    }
  } by {
    sources = SpecSet.of(places).filter(place => side.has(opposite(risers, place)))
    prove if is_cut_off(turned(risers), images, side) { is_cut_off(risers, places, sources) }
  }
}

expect opposite(Risers {}, Place { row: 0, column: 0 }).label() == "Floor, place 10"
expect opposite(Risers {}, Place { row: 3, column: 3 }).label() == "Step 3, place 7"
expect opposite(Risers { columns: 7 }, Place { row: 1, column: 3 }).label() == "Step 1, place 4"
