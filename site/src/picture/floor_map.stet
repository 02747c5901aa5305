// The room from above, with the director at the bottom.
//
// It's stretched sideways to make room for names. A stretch keeps straight lines straight, so a
// sight line still passes the people that it passes in the room.
import ../rules/choir { Choir, Director }
import ../rules/risers { Place, Risers }
import ../rules/stage { from_middle, ground_at }

const across_scale = 1.6
const depth_scale = 0.9

pub const card_width = 76.0
pub const card_height = 40.0

pub data Mark { x: F64, y: F64 }
pub data Frame { left: F64, top: F64, width: F64, height: F64 }

pub fn mark_at(risers: Risers, places: F64, rows: F64) -> Mark {
  (x, y) = ground_at(risers, places, rows)
  Mark { x: x * across_scale, y: -y * depth_scale }
}

pub fn mark_of(risers: Risers, place: Place) -> Mark {
  mark_at(risers, from_middle(risers, place), F64(place.row))
}

pub fn director_mark(director: Director) -> Mark {
  Mark { x: F64(director.across) * across_scale, y: F64(director.distance) * depth_scale }
}

// The outline of one row, as the `points` of an SVG polygon.
pub fn row_outline(risers: Risers, row: Int) -> Text {
  along = List.filled_by(25, step => (F64(step) / 24.0 - 0.5) * (F64(risers.columns) + 0.7))
  front = along.map(places => mark_at(risers, places, F64(row) - 0.5))
  back = along.map(places => mark_at(risers, places, F64(row) + 0.5))
  (front + back.reversed()).map(mark => "{mark.x.to_fixed(1)},{mark.y.to_fixed(1)}").join(" ")
}

// Where a row's name goes, just off its left end.
pub fn row_label_mark(risers: Risers, row: Int) -> Mark {
  mark_at(risers, -F64(risers.columns) / 2.0 - 0.5, F64(row))
}

pub fn frame_of(choir: Choir) -> Frame {
  director = director_mark(choir.director)
  side = -row_label_mark(choir.risers, choir.risers.rows - 1).x
  left = min(-side - 56.0, director.x - 70.0)
  top = mark_at(choir.risers, 0.0, F64(choir.risers.rows) - 0.5).y - 16.0
  Frame {
    left,
    top,
    width: max(side + 24.0, director.x + 70.0) - left,
    height: director.y + 60.0 - top,
  }
}

// The place that a card would drop into, if it's near one.
pub fn place_near(risers: Risers, mark: Mark) -> Place? {
  nearest = try risers.places().min_by(place => distance(mark_of(risers, place), mark))
  if distance(mark_of(risers, nearest), mark) < 0.7 * card_width { nearest } else { none }
}

// How far it is from one place, straight toward another, to the edge of the card that's there.
pub fn length_to_card(from: Mark, to: Mark) -> F64 {
  cards_apart = max((to.x - from.x).abs() / card_width, (to.y - from.y).abs() / card_height)
  distance(from, to) * (1.0 - 0.5 / cards_apart)
}

fn distance(a: Mark, b: Mark) -> F64 { (a.x - b.x).hypot(a.y - b.y) }

// The director as near to the mark as she's allowed, to the nearest 10 cm.
pub fn director_at(director: Director, mark: Mark) -> Director {
  Director {
    ..director,
    across: 10 * (mark.x / across_scale / 10.0).round().to_int_clamped(-50, 50),
    distance: 10 * (mark.y / depth_scale / 10.0).round().to_int_clamped(20, 80),
  }
}
