// The shape that a formation would have if nobody had any needs. The search starts from it, and
// pays for straying from it.
import ../rules/choir { Choir }
import ../rules/risers { Place, Risers }
import ../rules/singer { Part }
import ../rules/stage { from_middle }

pub data Patch { part: Part, places: List<Place> }

// The parts from the director's left, or from her right on mirrored risers. With the high voices in
// front, each is followed by the part behind it.
pub fn formation_order(choir: Choir) -> List<Part> {
  match choir.formation {
    :side_by_side | :mixed => [:soprano, :alto, :tenor, :bass]
    :low_in_middle => [:soprano, :bass, :tenor, :alto]
    :high_in_front => [:soprano, :bass, :alto, :tenor]
  }
}

// The risers must have room for everyone who's present.
pub fn outline_of(choir: Choir) -> List<Patch> { outline_in_order(choir, formation_order(choir)) }

pub fn outline_in_order(choir: Choir, order: [Part]) -> List<Patch> {
  present = choir.present()
  sizes = order.map(part => (part, present.count(singer => singer.part == part)))
  places = places_to_fill(choir.risers, present.size)
  direction = if choir.risers.is_mirrored { -1 } else { 1 }

  // Going down each column in turn, any run of places is connected.
  by_column = places.sorted_by(place => (direction * place.column, place.row))
  match choir.formation {
    :mixed => order.map(part => Patch { part, places })
    :side_by_side | :low_in_middle => share_out(by_column, sizes)
    :high_in_front => {
      // Where two parts share a row, the high voices get its outer end.
      middle = sizes[0].1 + sizes[1].1
      first = by_column[..middle].sorted_by(place => (place.row, direction * place.column))
      second = by_column[middle..].sorted_by(place => (place.row, -direction * place.column))
      share_out(first, sizes[..2]) + share_out(second, sizes[2..])
    }
  }
}

// A centered block that's about three times as wide as it's deep, if the risers allow that.
fn places_to_fill(risers: Risers, count: Int) -> List<Place> {
  var rows = 1
  while rows < risers.rows and (3 * rows * rows < count or rows * risers.columns < count) {
    rows += 1
  }

  var places = risers.places().filter(place => place.row < rows)
  places.sort_by(place => from_middle(risers, place).abs())
  places.truncate(count)
  places
}

// Gives each part the next run of places.
fn share_out(places: [Place], sizes: [(Part, Int)]) -> List<Patch> {
  var shares = List<Patch>(), start = 0
  for (part, size) in sizes {
    shares.push(Patch { part, places: places[start..start + size] })
    start += size
  }

  shares
}
