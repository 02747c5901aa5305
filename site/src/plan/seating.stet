// Where everyone stands and who's pinned, and how that follows a change to the choir.
import ../rules/chart { Chart, Places, can_stand }
import ../rules/choir { Choir }
import ../rules/risers { Place }
import ../rules/singer { Singer }
import ../search/arrange { adjust, arrange, checked }

// The places outlast a change that leaves no room, so that they're still there once it's put right.
pub data Seating { places: Places = Places(), pins: Places = Places() }

// How much may move: nobody unless a rule needs it, a few so as to close the gaps, or everyone.
pub type Reach = if_needed | close_gaps | afresh

// A pin gives way if it would leave someone without a place.
pub fn Seating.refit(edit self, choir: Choir, reach: Reach, seed: Int = 1) {
  @pins.retain((id, place) => choir.singer(id) is some(singer) and can_stand(choir, singer, place))
  if reach == :if_needed and checked(choir, @places, @pins) is not none { return }

  found = search(choir, @places, @pins, reach, seed)
  chart = found else search(choir, @places, Places(), reach, seed) else return
  @places = chart.places()
  @pins.retain((id, place) => (chart.spot_of(id)?.place else place) == place)
}

fn search(choir: Choir, before: Places, pins: Places, reach: Reach, seed: Int) -> Chart? {
  if reach == :afresh {
    arrange(choir, before, pins, seed)
  } else {
    adjust(choir, before, pins, seed)
  }
}

pub fn Seating.forget(edit self, id: Int) {
  @places.swap_remove(id)
  @pins.swap_remove(id)
}

pub type Refusal = no_place | cannot_climb(Singer) | pinned_there(Singer) | would_split(Singer)

pub fn Refusal.message(self) -> Text {
  match self {
    :no_place => "That singer has no place at the moment."
    :cannot_climb(singer) => "{singer.name} has to stay on the floor."
    :pinned_there(singer) => "{singer.name} is pinned there. Take out that pin first."
    :would_split(singer) =>
      "No way was found to keep the sections together with {singer.name} there."
  }
}

// Pins a singer at a place, in exchange for whoever's there. Others move only if a rule needs it.
pub fn Seating.move(edit self, choir: Choir, id: Int, to: Place) {
  claim if fails { identical(self, old self) } else { @pins.get(id) == to }

  chart = Chart.of(choir, @places) else fail Refusal.no_place
  mover = chart.spot_of(id) else fail Refusal.no_place
  if to.row > 0 and not mover.singer.can_climb() { fail Refusal.cannot_climb(mover.singer) }

  var swapped = chart.places()
  swapped[id] = to
  if chart.spot_at(to) is some(other) and other.singer.id != id {
    if @pins.has(other.singer.id) { fail Refusal.pinned_there(other.singer) }
    swapped[other.singer.id] = mover.place
  }

  // Someone who's away may still have a pin at this place.
  var pins = @pins.filter((_, place) => place != to)
  pins[id] = to
  moved = checked(choir, swapped, pins)
    else adjust(choir, @places, pins, 1)
    else fail Refusal.would_split(mover.singer)
  self = Seating { places: moved.places(), pins }
}
