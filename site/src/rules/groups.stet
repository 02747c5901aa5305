// What it means for a section to stand together, and a check of that.
import ./risers { Place, Risers, are_neighbors }

// Nobody on this side touches anybody who isn't.
pub spec fn is_cut_off(risers: Risers, places: [Place], side: SpecSet<Place>) -> Bool {
  every a in places {
    every b in places {
      if side.has(a) and are_neighbors(risers, a, b) { side.has(b) }
    }
  }
}

// The places are one connected group if no part of them is cut off from the rest.
pub spec fn is_one_group(risers: Risers, places: [Place]) -> Bool {
  every side: SpecSet<Place> {
    if is_cut_off(risers, places, side) and (any a in places { side.has(a) }) {
      every b in places { side.has(b) }
    }
  }
}

pub fn are_connected(risers: Risers, places: [Place]) -> Bool {
  claim result == is_one_group(risers, places)

  var reached = Set<Place>()
  reached.add(places.first() else return true)
  while next_to_reach(risers, places, reached) is some(next) {
    decreases places.count(place => not reached.has(place))
    invariant reached.has(places[0])
    invariant every side: SpecSet<Place> {
      if is_cut_off(risers, places, side) {
        every a in places {
          if reached.has(a) { side.has(a) == side.has(places[0]) }
        }
      }
    }

    reached.add(next)
  }

  prove is_cut_off(risers, places, SpecSet.of(reached.keys()))
  places.all(place => reached.has(place))
}

fn next_to_reach(risers: Risers, places: [Place], reached: Set<Place>) -> Place? {
  places.first_where(
    b => not reached.has(b) and places.any(a => reached.has(a) and risers.are_touching(a, b))
  )
}

fn at(pairs: [(Int, Int)]) -> List<Place> { pairs.map(((row, column)) => Place { row, column }) }

expect are_connected(Risers {}, [])
expect are_connected(Risers {}, at([(2, 5)]))
expect are_connected(Risers {}, at([(0, 0), (2, 1), (1, 0)]))
expect not are_connected(Risers {}, at([(0, 0), (0, 2)]))
expect not are_connected(Risers {}, at([(0, 0), (2, 0)]))
expect not are_connected(Risers {}, at([(0, 0), (1, 1)]))
expect not are_connected(Risers {}, at([(0, 0), (0, 1), (0, 3), (0, 4)]))
expect are_connected(Risers { is_mirrored: true }, at([(0, 0), (1, 1)]))
expect not are_connected(Risers { is_mirrored: true }, at([(0, 1), (1, 0)]))
