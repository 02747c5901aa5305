// Choirs that are small enough to check a search against every possibility.
import ../rules/chart { Chart, Places }
import ../rules/choir { Choir }
import ../rules/risers { Risers }
import ../rules/singer { Part, Singer }
import ./arrange { checked }

pub data Entry { part: Part, can_climb: Bool }
pub type Entries = List<Entry> where it.size <= 6

// It has two rows of three places, and ids count from 0.
pub fn small_choir(entries: Entries, is_mirrored: Bool = false) -> Choir {
  singers = List.filled_by(entries.size, id => Singer {
    id,
    name: "Singer",
    part: entries[id].part,
    height: 165,
    mobility: if entries[id].can_climb { :climbs } else { :chair },
  })

  Choir { singers, risers: Risers { rows: 2, columns: 3, is_mirrored } }
}

// The model tries every way of giving the singers places.
pub fn can_be_arranged(choir: Choir, places: Places, pins: Places) -> Bool {
  has_chart_where(choir, places, pins, _ => true)
}

pub fn has_chart_where(
  choir: Choir,
  places: Places,
  pins: Places,
  suits: fn(Chart) -> Bool,
) -> Bool {
  singer = choir.singers.get(places.size)
    else return checked(choir, places, pins) is some(chart) and suits(chart)
  choir.risers.places().any(place => {
    if places.values().has(place) { return false }
    var more = copy places
    more[singer.id] = place
    has_chart_where(choir, more, pins, suits)
  })
}
