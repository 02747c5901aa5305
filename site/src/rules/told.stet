// Where the choir was told to stand.
import ./chart { Chart, Places }
import ./choir { Choir }
import ./review { gaps }
import ./risers { Place }

// `gaps` are those that it had when she told them. A place that's left later isn't one of those.
pub data Told { places: Places, gaps: List<Place> }

pub fn Told.of(chart: Chart) -> Told { Told { places: chart.places(), gaps: gaps(chart) } }

// Whether anyone who was told has gone home.
pub fn Told.has_leavers(self, choir: Choir) -> Bool {
  choir.singers.any(singer => singer.is_away and @places.has(singer.id))
}
