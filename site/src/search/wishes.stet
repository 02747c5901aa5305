// What the search minds, and how much. Everything is a cost, and a better chart costs less.
import ../rules/chart { Places, Spot }
import ../rules/choir { Choir }
import ../rules/review { supports }
import ../rules/risers { Place, Risers }
import ../rules/sight { blocks }
import ../rules/singer { Part, Singer }
import ../rules/told { Told }
import ./outline { Patch, outline_of }

pub const missing_link_cost = 2500
pub const disorder_cost = 600
pub const gap_cost = 1000
pub const gap_depth_cost = 130

const hidden_chin_cost = 25
pub const same_part_beside_cost = 40  // This counts only in a mixed formation.
const blocked_cost = 500
const alone_cost = 380
const move_cost = 110
const outside_outline_cost = 90

// What a fault costs if the director has already put up with it. That's less than a move, so a
// small adjustment doesn't set out to mend it.
const accepted_cost = 30

// In a late change, a strong neighbor is worth two moves, a clear view three, and the last two here
// none.
const late_move_cost = 140
const late_alone_cost = 30
const slight_cost = 2

// One singer's side of the search.
pub data Wish {
  singer: Singer,
  // What it costs to stand in each cell, whoever else is around.
  cell_costs: List<Int>,
  blocked_cost: Int = blocked_cost,
  alone_cost: Int = alone_cost,
  hidden_chin_cost: Int = hidden_chin_cost,
  same_part_beside_cost: Int = same_part_beside_cost,
  // Where they'd have to stand so as not to move.
  home: Place? = none,
}

// For a new arrangement, everyone wants to be in their part's patch, with the tall ones at the
// back.
pub fn fresh_wishes(choir: Choir, patches: [Patch]) -> List<Wish> {
  places = choir.risers.places()
  choir.present().map(singer => {
    Wish {
      singer,
      cell_costs: places.map(place => outline_cost(choir.risers, patches, singer, place)),
    }
  })
}

// Where a singer stood in an earlier chart, and the faults there that the director put up with.
data Standing { place: Place, was_blocked: Bool, was_alone: Bool }

// By id, for those who are here and have one of these places. Someone who's now away still counts
// as having been in the way, or as having been a strong neighbor.
fn standings_in(choir: Choir, places: Places) -> Map<Int, Standing> {
  spots = choir.singers.filter_map(singer => Spot { singer, place: try places.get(singer.id) })
  var standings = Map<Int, Standing>()
  for spot in spots {
    if spot.singer.is_away { continue }
    standings[spot.singer.id] = Standing {
      place: spot.place,
      was_blocked: spots.any(it => blocks(choir, spot, it)),
      was_alone: not spots.any(it => supports(it, spot)),
    }
  }

  standings
}

// For an adjustment, everyone who has a place in `before` wants to keep it. Anyone else wants what
// they would in a new arrangement.
pub fn staying_wishes(choir: Choir, before: Places) -> List<Wish> {
  (places, standings) = (choir.risers.places(), standings_in(choir, before))
  fresh_wishes(choir, outline_of(choir)).map(wish => {
    standing = standings.get(wish.singer.id) else return wish
    Wish {
      singer: wish.singer,
      cell_costs: places.map(place => moving_cost(choir.risers, standing.place, place)),
      blocked_cost: if standing.was_blocked { accepted_cost } else { blocked_cost },
      alone_cost: if standing.was_alone { accepted_cost } else { alone_cost },
      home: standing.place,
    }
  })
}

// For a late change, it's how many move that counts. All that's worth less than a move is made so
// small that several such things together aren't worth one either. Making room for a latecomer
// takes no extra move for a strong neighbor.
pub fn late_wishes(choir: Choir, told: Told, usual: Places) -> List<Wish> {
  (places, standings) = (choir.risers.places(), standings_in(choir, told.places))
  is_making_room =
    not told.has_leavers(choir) and choir.present().any(it => not told.places.has(it.id))
  choir.present().map(singer => {
    standing = standings.get(singer.id)
    home = standing?.place
    near = home else usual.get(singer.id)
    Wish {
      singer,
      cell_costs: places.map(place => {
        (if (home else place) == place { 0 } else { late_move_cost })
          + choir.risers.steps_between(near else place, place)
      }),
      blocked_cost: if standing?.was_blocked == true { slight_cost } else { blocked_cost },
      alone_cost: if standing?.was_alone == true {
        slight_cost
      } else if is_making_room or home is none {
        late_alone_cost
      } else {
        alone_cost
      },
      hidden_chin_cost: slight_cost,
      same_part_beside_cost: slight_cost,
      home,
    }
  })
}

fn outline_cost(risers: Risers, patches: [Patch], singer: Singer, place: Place) -> Int {
  is_outside = not patches.any(patch => patch.places.has(place))
  stature_cost = (165 - singer.head_height()) * place.row / 2
  15 * steps_to_patch(risers, patches, singer.part, place)
    + stature_cost
    + if is_outside { outside_outline_cost } else { 0 }
}

fn steps_to_patch(risers: Risers, patches: [Patch], part: Part, place: Place) -> Int {
  patch = patches.first_where(it => it.part == part) else panic("every part has a patch")
  patch.places.map(it => risers.steps_between(it, place)).min()
    else panic("a part that's present has places")
}

// Sliding along a row is easier than changing rows, and a short way is easier than a long one.
fn moving_cost(risers: Risers, from: Place, to: Place) -> Int {
  if from == to { return 0 }
  move_cost + 10 * risers.steps_between(from, to) + 10 * (from.row - to.row).abs()
}
