// Why a choir has no chart, and what would give it one.
import ../rules/choir { Choir }
import ../rules/risers { Risers, most_columns, most_rows }

pub type Trouble =
  | too_few_places(singers: Int, places: Int)
  | too_little_floor(singers: Int, places: Int)
  | split_sections

// This is for a choir that the search has failed on.
pub fn trouble_of(choir: Choir) -> Trouble {
  spec here = choir.singers.count(singer => not singer.is_away)
  spec grounded = choir.singers.count(singer => not singer.is_away and singer.mobility != :climbs)
  spec room = choir.risers.rows * choir.risers.columns
  claim match result {
    :too_few_places(singers, places) => singers == here and places == room and singers > places
    :too_little_floor(singers, places) =>
      singers == grounded and places == choir.risers.columns and singers > places
    :split_sections => here <= room and grounded <= choir.risers.columns
  }

  (present, risers) = (choir.present(), choir.risers)
  if present.size > risers.capacity() { return :too_few_places(present.size, risers.capacity()) }
  if on_floor(choir) > risers.columns { return :too_little_floor(on_floor(choir), risers.columns) }
  :split_sections
}

fn on_floor(choir: Choir) -> Int { choir.present().count(singer => not singer.can_climb()) }

pub fn Trouble.message(self) -> Text {
  match self {
    :too_few_places(singers, places) => "There are {singers} singers, but only {places} places."
    :too_little_floor(singers, places) =>
      "{singers} singers can't use the steps, but the floor has only {places} places."
    :split_sections => "No way was found to keep each section together on these risers."
  }
}

// The next size up that has room for everyone, if there is one. Longer rows come before more of
// them.
pub fn roomier_risers(choir: Choir) -> Risers? {
  claim if result is some(larger) {
    larger.capacity() > choir.risers.capacity()
      and larger.capacity() >= choir.present().size
      and larger.columns >= on_floor(choir)
  }

  needed = max(choir.present().size, choir.risers.capacity() + 1)
  for rows in choir.risers.rows..=most_rows {
    for columns in choir.risers.columns..=most_columns {
      larger = Risers { ..choir.risers, rows, columns }
      if larger.capacity() >= needed and columns >= on_floor(choir) { return larger }
    }
  }

  none
}
