import ../plan/sample { sample_choir }
import ../rules/chart { Places, Spot }
import ../rules/choir { Choir, Director }
import ../rules/sight { blockers_of }
import ../rules/stage { eyes_under }

// The sample's singers in the order of the list, whatever their heights, so that many are hidden.
fn seen_from(director: Director) -> Chart {
  choir = Choir { ..sample_choir(), director, formation: :mixed }
  var places = Places()
  for at, singer in choir.singers.sorted_by(it => it.can_climb()) {
    places[singer.id] = choir.risers.places()[at]
  }

  Chart.of(choir, places) else panic("no chart")
}

test "every head is in the picture, wherever she stands" (director: Director) {
  chart = seen_from(director)
  for spot in chart.spots {
    dot = Camera(chart).see(crown_of(chart.choir.risers, spot.singer, spot.place))
    expect 0.0 < dot.x < picture_width and 0.0 < dot.y < picture_height
  }
}

// Whether the other's head and shoulders cover the viewer's eyes, if they're `slack` cm larger.
fn covers(chart: Chart, camera: Camera, other: Spot, viewer: Spot, slack: F64) -> Bool {
  eyes = camera.see(eyes_under(crown_of(chart.choir.risers, viewer.singer, viewer.place)))
  crown = camera.see(crown_of(chart.choir.risers, other.singer, other.place))
  (aside, below) =
    ((eyes.x - crown.x).abs() / crown.scale - slack, (eyes.y - crown.y) / crown.scale + slack)
  crown.scale > eyes.scale and ((aside < 12.0 and below > 0.0) or (aside < 22.0 and below > 28.0))
}

test "a view is flagged just when the picture hides that singer's eyes" (director: Director) {
  chart = seen_from(director)
  camera = Camera(chart)
  for viewer in chart.spots {
    blockers = blockers_of(chart, viewer)
    expect blockers.all(other => covers(chart, camera, other, viewer, 1.0))
    expect chart.spots.all(
      other => blockers.has(other) or not covers(chart, camera, other, viewer, -1.0)
    )
  }
}
