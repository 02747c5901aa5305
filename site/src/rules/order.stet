// The order in which a formation stands its sections, from left to right.
import ./chart { Chart }
import ./choir { Choir, Formation }
import ./singer { Part }

// From her left, or from her right on mirrored risers.
table comes_before(formation: Formation, first: Part, second: Part) -> Bool {
  :side_by_side  | :soprano | :alto or :tenor or :bass => true
  :side_by_side  | :alto    | :tenor or :bass          => true
  :side_by_side  | :tenor   | :bass                    => true
  :low_in_middle | :soprano | :bass or :tenor or :alto => true
  :low_in_middle | :bass    | :tenor or :alto          => true
  :low_in_middle | :tenor   | :alto                    => true
  :high_in_front | :soprano | :alto                    => true
  :high_in_front | :bass    | :tenor                   => true
  _              | _        | _                        => false
}

pub fn belongs_left_of(choir: Choir, left: Part, right: Part) -> Bool {
  if choir.risers.is_mirrored {
    comes_before(choir.formation, right, left)
  } else {
    comes_before(choir.formation, left, right)
  }
}

// It goes by each section's average place. A tie is in order, and so is an empty section.
pub fn is_in_order(chart: Chart) -> Bool {
  Part.all.all(left => Part.all.all(right => {
    (lefts, rights) = (columns_of(chart, left), columns_of(chart, right))
    not belongs_left_of(chart.choir, left, right)
      or lefts.sum() * rights.size <= rights.sum() * lefts.size
  }))
}

fn columns_of(chart: Chart, part: Part) -> List<Int> {
  chart.spots.filter(spot => spot.singer.part == part).map(spot => spot.place.column)
}
