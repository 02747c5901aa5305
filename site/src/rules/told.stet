// Where the choir was told to stand.
import ./chart { Chart, Places }
import ./review { gaps }
import ./risers { Place }

// `gaps` are those that it had when she told them. A place that's left later isn't one of those.
pub data Told { places: Places, gaps: List<Place> }

pub fn Told.of(chart: Chart) -> Told { Told { places: chart.places(), gaps: gaps(chart) } }
