// The choir as the director sees it.
//
// The picture is a panorama: across is the way she turns her head, and up is the slope of her gaze.
// So it works however close she stands, and one thing hides another just when it would in the room.
import ../rules/chart { Chart }
import ../rules/risers { Risers }
import ../rules/stage { Point, crown_of, eyes_of, ground_at }

pub const picture_width = 1000.0
pub const picture_height = 460.0

const margin = 18.0

// A point in the picture. `scale` is how large a centimeter is there.
pub data Dot { x: F64, y: F64, scale: F64 }

pub type Camera { eyes: Point, zoom: F64 = 1.0, left: F64 = 0.0, top: F64 = 0.0 }

// A camera at the director's eyes, which has all of the risers and the singers in its picture.
pub fn Camera.new(chart: Chart) -> Camera {
  risers = chart.choir.risers
  bare = Camera { eyes: eyes_of(chart.choir.director) }
  heads = chart.spots.map(spot => bare.see(crown_of(risers, spot.singer, spot.place)))

  // Leaving room for a tall back row keeps the picture still when singers change places.
  back = risers.rows - 1
  dots = heads + bare.edge(risers, -0.5, 0) + bare.edge(risers, F64(back), back * risers.rise + 196)
  (left, right) = span(dots.map(dot => dot.x))
  (top, bottom) = span(dots.map(dot => dot.y))
  zoom = min(
    (picture_width - 2.0 * margin) / (right - left),
    (picture_height - 2.0 * margin) / (bottom - top),
  )
  Camera {
    ..bare,
    zoom,
    left: (picture_width - zoom * (left + right)) / 2.0,
    top: (picture_height - zoom * (top + bottom)) / 2.0,
  }
}

fn span(values: [F64]) -> (F64, F64) {
  (values.min() else panic("there are edges"), values.max() else panic("there are edges"))
}

pub fn Camera.see(self, point: Point) -> Dot { @project(F64(point.x), F64(point.y), F64(point.z)) }

fn Camera.project(self, x: F64, y: F64, z: F64) -> Dot {
  (across, away) = (x - F64(@eyes.x), y - F64(@eyes.y))
  scale = @zoom / across.hypot(away)
  Dot { x: @left + @zoom * across.atan2(away), y: @top - scale * (z - F64(@eyes.z)), scale }
}

// A level line from one end of the risers to the other, some rows back and at some height.
pub fn Camera.edge(self, risers: Risers, rows: F64, height: Int) -> List<Dot> {
  List.filled_by(25, step => {
    (x, y) = ground_at(risers, (F64(step) / 24.0 - 0.5) * (F64(risers.columns) + 0.7), rows)
    @project(x, y, F64(height))
  })
}

// The `points` of an SVG polygon that fills the space between two edges.
pub fn band(near: [Dot], far: [Dot]) -> Text {
  (near + far.reversed()).map(dot => "{dot.x.to_fixed(1)},{dot.y.to_fixed(1)}").join(" ")
}
