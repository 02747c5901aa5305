// A chart says where everyone stands. The page draws nothing but charts, and only this file can
// make one, so nothing that it shows can break the claims below.
import ./choir { Choir }
import ./groups { are_connected, is_one_group }
import ./risers { Place }
import ./singer { Part, Singer }

// A place for each singer's id. Unlike a chart, it may be incomplete or break any rule.
pub type Places = Map<Int, Place>

pub data Spot { singer: Singer, place: Place }

pub type Chart { pub readonly choir: Choir, pub readonly spots: List<Spot> }
  // Everyone who's present has exactly one place, and nobody else has any.
  claim @spots.map(spot => spot.singer) == @choir.singers.filter(singer => not singer.is_away)
  claim every later in 0..@spots.size {
    every earlier in 0..later { @spots[earlier].singer.id != @spots[later].singer.id }
  }
  // Each place exists, and isn't shared.
  claim every spot in @spots {
    spot.place.row < @choir.risers.rows and spot.place.column < @choir.risers.columns
  }
  claim every later in 0..@spots.size {
    every earlier in 0..later { @spots[earlier].place != @spots[later].place }
  }
  // Nobody who can't climb, and no chair, is on a step.
  claim every spot in @spots {
    if spot.singer.mobility is :no_steps | :chair { spot.place.row == 0 }
  }
  // Each section is one connected group, unless the formation is mixed.
  claim @choir.formation == :mixed
    or every part: Part { is_one_group(@choir.risers, places_of(@spots, part)) }

pub fn places_of(spots: [Spot], part: Part) -> List<Place> {
  // "Connected" is about these places, so they have to be all of the section's, and no others.
  claim every place: Place {
    result.has(place) == any spot in spots { spot.singer.part == part and spot.place == place }
  }

  spots.filter(spot => spot.singer.part == part).map(spot => spot.place)
}

// Whether the chart is of this choir, with everyone where `places` has them.
pub spec fn Chart.shows(self, choir: Choir, places: Places) -> Bool {
  @choir == choir and every spot in @spots { places.get(spot.singer.id) == spot.place }
}

// Whether these places keep all of a chart's rules.
pub spec fn has_chart(choir: Choir, places: Places) -> Bool {
  any chart: Chart { chart.shows(choir, places) }
}

// Returns none if these places would break a rule. Those of singers who are away are ignored.
pub fn Chart.of(choir: Choir, places: Places) -> Chart? {
  claim never panics
  claim terminates
  claim if result is some(chart) { chart.shows(choir, places) }

  // Places that keep the rules are never refused.
  claim every chart: Chart {
    if chart.shows(choir, places) { result == chart }
  }

  present = choir.present()
  if not present.all(singer => places.has(singer.id)) { return none }
  spots = present.map(singer => Spot { singer, place: places[singer.id] })
  if not spots.all(spot => can_stand(choir, spot.singer, spot.place)) { return none }
  if not are_distinct(spots) { return none }
  if choir.formation != :mixed
      and not Part.all.all(part => are_connected(choir.risers, places_of(spots, part))) {
    return none
  }

  Chart { choir, spots }
}

pub fn can_stand(choir: Choir, singer: Singer, place: Place) -> Bool {
  choir.risers.has(place) and (place.row == 0 or singer.can_climb())
}

// Two singers with one id would be looked up in one place, so this tells their ids apart too.
fn are_distinct(spots: [Spot]) -> Bool {
  claim result == every later in 0..spots.size {
    every earlier in 0..later { spots[earlier].place != spots[later].place }
  }

  for at, spot in spots {
    if spots[..at].any(earlier => earlier.place == spot.place) { return false }
  }

  true
}

pub fn Chart.places(self) -> Places {
  claim @shows(@choir, result)
  claim every id, place in result {
    any spot in @spots { spot.singer.id == id and spot.place == place }
  }

  Map.of(@spots, spot => (spot.singer.id, spot.place))
}

pub fn Chart.spot_of(self, id: Int) -> Spot? {
  claim if result is some(spot) { @spots.has(spot) and spot.singer.id == id }
  claim every spot in @spots {
    if spot.singer.id == id { result == spot }
  }

  @spots.first_where(spot => spot.singer.id == id)
}

pub fn Chart.spot_at(self, place: Place) -> Spot? {
  @spots.first_where(spot => spot.place == place)
}
