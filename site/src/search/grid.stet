// The places of the risers as numbered cells, with all that the search would otherwise work out
// again at every step.
import ../rules/choir { Choir }
import ../rules/risers { Place, Risers }
import ../rules/sight { Crossing, crossing }
import ../rules/stage { eyes_of, feet_at }

// A cell whose singer may be in the way.
pub data Obstacle { cell: Int, crossing: Crossing }

pub data Cell {
  place: Place,
  floor_height: Int,
  beside: List<Int>,
  // The cells that are one or two steps away.
  nearby: List<Int>,
  obstacles: List<Obstacle>,
  // The cells whose singers care who stands in this one, which include this one.
  watchers: List<Int> = [],
}

pub fn cell_of(risers: Risers, place: Place) -> Int { place.row * risers.columns + place.column }

pub fn cells_of(choir: Choir) -> List<Cell> {
  places = choir.risers.places()
  feet = places.map(place => feet_at(choir.risers, place))
  numbers = List.filled_by(places.size, at => at)
  var cells = numbers.map(at => Cell {
    place: places[at],
    floor_height: feet[at].z,
    beside: numbers.filter(other => places[other].is_beside(places[at])),
    nearby: numbers.filter(
      other => 1 <= choir.risers.steps_between(places[other], places[at]) <= 2
    ),
    obstacles: numbers.filter_map(other => {
      Obstacle {
        cell: other,
        crossing: try crossing(feet[at], eyes_of(choir.director), feet[other]),
      }
    }),
  })

  for at in numbers {
    cells[at].watchers = numbers.filter(other => {
      other == at or cells[other].beside.has(at) or cells[other].obstacles.any(it => it.cell == at)
    })
  }

  cells
}

// How many more singers it would take to join these places up, by the shortest tree between them.
// It's 0 just when they're one group, and unlike a yes or no it tells the search which way to go.
pub fn missing_links(risers: Risers, places: [Place]) -> Int {
  var newest = places.first() else return 0
  var waiting = places[1..].map(place => (place, Int.max_value()))
  var missing = 0
  while not waiting.is_empty() {
    var nearest = 0
    for at in 0..waiting.size {
      waiting[at].1 = min(waiting[at].1, risers.steps_between(waiting[at].0, newest))
      if waiting[at].1 < waiting[nearest].1 { nearest = at }
    }

    (place, steps) = waiting.swap_remove(nearest)
    missing += steps - 1
    newest = place
  }

  missing
}
