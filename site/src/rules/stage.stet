// Where things are in the room.
//
// The origin is on the floor, in the middle of the front row. x grows to the director's right, y
// grows away from her, and z grows upward.
import ./choir { Director }
import ./risers { Place, Risers }
import ./singer { Singer }

pub const place_width = 56
pub const row_depth = 60

// How far the eyes are below the top of the head.
pub const forehead = 11

// The largest risers and the farthest director are well within this.
pub type Coordinate = Int where -5000 <= it <= 5000

pub data Point { x: Coordinate, y: Coordinate, z: Coordinate }

// Where a point of the risers is on the floor, given how many places it is from their middle and
// how many rows from the front. Either may be a fraction, as for the edge of a step.
pub fn ground_at(risers: Risers, places: F64, rows: F64) -> (F64, F64) {
  (along, back) = (places * F64(place_width), rows * F64(row_depth))
  if not risers.is_curved { return (along, back) }

  // Longer risers curve more gently, so that their ends never reach the director.
  radius = max(650.0, F64(risers.columns * place_width) * 1.2)
  angle = along / radius
  ((radius + back) * angle.sin(), (radius + back) * angle.cos() - radius)
}

// How many places this one is to the right of the risers' middle.
pub fn from_middle(risers: Risers, place: Place) -> F64 {
  F64(place.offset()) / 2.0 - F64(risers.columns) / 2.0 + 0.25
}

pub fn feet_at(risers: Risers, place: Place) -> Point {
  (x, y) = ground_at(risers, from_middle(risers, place), F64(place.row))
  Point { x: nearest(x), y: nearest(y), z: place.row * risers.rise }
}

fn nearest(length: F64) -> Coordinate { length.round().to_int_clamped(-5000, 5000) }

// The top of a singer's head.
pub fn crown_of(risers: Risers, singer: Singer, place: Place) -> Point {
  feet = feet_at(risers, place)
  Point { ..feet, z: feet.z + singer.head_height() }
}

pub fn eyes_under(crown: Point) -> Point { Point { ..crown, z: crown.z - forehead } }

pub fn eyes_of(director: Director) -> Point {
  eyes_under(Point {
    x: director.across,
    y: -director.distance,
    z: director.podium + director.height,
  })
}

test "straight risers are centered, staggered and stepped" {
  risers = Risers { rows: 3, columns: 4, rise: 20, is_curved: false }
  expect feet_at(risers, Place { row: 0, column: 0 }) == Point { x: -98, y: 0, z: 0 }
  expect feet_at(risers, Place { row: 1, column: 3 }) == Point { x: 98, y: 60, z: 20 }
  expect feet_at(risers, Place { row: 2, column: 0 }) == Point { x: -98, y: 120, z: 40 }
}

test "the ends of curved risers come toward the director" {
  // The place is 4.75 places, or 266 cm, round a circle whose radius is 672 cm.
  expect feet_at(Risers {}, Place { row: 0, column: 0 }) == Point { x: -259, y: -52, z: 0 }
}

test "the director is always well in front of every place" (risers: Risers, director: Director) {
  expect risers.places().all(place => feet_at(risers, place).y - eyes_of(director).y >= 80)
}

test "two places touch just when they're within 70 cm of each other on straight risers" {
  risers = Risers { rows: 6, columns: 20, is_curved: false }
  for a in risers.places() {
    for b in risers.places() {
      (here, there) = (feet_at(risers, a), feet_at(risers, b))
      expect a.touches(b) == (0.0 < F64(here.x - there.x).hypot(F64(here.y - there.y)) < 70.0)
    }
  }
}
