// Everything that the director enters before anyone is given a place.
import ./risers { Risers }
import ./singer { Height, Singer }

pub table Formation | label: Str {
  side_by_side      | "Side by side"
  low_in_middle     | "Low voices in the middle"
  high_in_front     | "High voices in front"
  mixed             | "Mixed"
}

pub table hint_of(formation: Formation, is_mirrored: Bool) -> Str {
  :side_by_side  | false => "Sopranos, altos, tenors and basses, from your left."
  :side_by_side  | true  => "Sopranos, altos, tenors and basses, from your right."
  :low_in_middle | _     => "Basses and tenors between the sopranos and the altos."
  :high_in_front | _     => "Sopranos and altos in front of the basses and tenors."
  :mixed         | _     => "Parts are spread out, so that everyone hears the whole chord."
}

// Where she stands is measured from the middle of the front row. `across` grows to her right.
pub type Across = Int where -500 <= it <= 500
pub type Distance = Int where 200 <= it <= 800
pub type Podium = Int where 0 <= it <= 80

pub data Director {
  across: Across = 0,
  distance: Distance = 320,
  podium: Podium = 0,
  height: Height = 165,
}

pub data Choir {
  singers: List<Singer> = [],
  risers: Risers = Risers {},
  director: Director = Director {},
  formation: Formation = :side_by_side,
}

pub fn Choir.present(self) -> List<Singer> { @singers.filter(singer => not singer.is_away) }

pub fn Choir.away(self) -> List<Singer> { @singers.filter(singer => singer.is_away) }

pub fn Choir.singer(self, id: Int) -> Singer? {
  claim if result is some(singer) {
    @singers.has(singer) and singer.id == id
  } else {
    every singer in @singers { singer.id != id }
  }

  @singers.first_where(singer => singer.id == id)
}

// Whether the choir still has this singer just as she saw them, apart from whether they're away.
pub fn Choir.has_unedited(self, seen: Singer) -> Bool {
  @singers.any(singer => Singer { ..singer, is_away: seen.is_away } == seen)
}
