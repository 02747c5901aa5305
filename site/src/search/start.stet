// A first try at a chart, which keeps the pins and the floor rule. It may leave sections split.
import ../rules/chart { Places, can_stand }
import ../rules/choir { Choir }
import ./grid { cell_of }
import ./wishes { Wish }

// Returns who stands in each cell, or none if someone is left with nowhere to stand.
pub fn first_occupants(choir: Choir, wishes: [Wish], pins: Places) -> List<Int?>? {
  var occupants: List<Int?> = List.filled(choir.risers.capacity(), none)

  // Whoever has the fewest choices picks first.
  turns = List.filled_by(wishes.size, who => who).sorted_by(who => {
    singer = wishes[who].singer
    (not pins.has(singer.id), singer.can_climb(), wishes[who].home is none)
  })

  for who in turns {
    wish = wishes[who]
    choices = choir.risers.places().filter(place => {
      is_allowed =
        (pins.get(wish.singer.id) else place) == place and can_stand(choir, wish.singer, place)
      is_allowed and occupants[cell_of(choir.risers, place)] is none
    })

    best = try choices.min_by(place => wish.cell_costs[cell_of(choir.risers, place)])
    occupants[cell_of(choir.risers, best)] = who
  }

  occupants
}
