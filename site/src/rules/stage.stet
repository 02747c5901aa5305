// Where things are in the room.
//
// The origin is on the floor, in the middle of the front row. x grows to the director's right, y
// grows away from her, and z grows upward.
import ./choir { Director }
import ./risers { Place, Risers }
import ./singer { Singer }

pub const place_width = 56
pub const row_depth = 60

// How far the eyes are below the top of the head.
pub const forehead = 11

// The largest risers and the farthest director are well within this.
pub type Coordinate = Int where -5000 <= it <= 5000

pub data Point { x: Coordinate, y: Coordinate, z: Coordinate }

// Where a point of the risers is on the floor, given how many places it is from their middle and
// how many rows from the front. Either may be a fraction, as for the edge of a step.
pub fn ground_at(risers: Risers, places: F64, rows: F64) -> (F64, F64) {
  (along, back) = (places * F64(place_width), rows * F64(row_depth))
  if not risers.is_curved { return (along, back) }

  // Longer risers curve more gently, so that their ends never reach the director.
  radius = max(650.0, F64(risers.columns * place_width) * 1.2)
  angle = along / radius
  ((radius + back) * angle.sin(), (radius + back) * angle.cos() - radius)
}

// How many places this one is to the right of the risers' middle.
pub fn from_middle(risers: Risers, place: Place) -> F64 {
  F64(risers.offset(place)) / 2.0 - F64(risers.columns) / 2.0 + 0.25
}

pub fn feet_at(risers: Risers, place: Place) -> Point {
  (x, y) = ground_at(risers, from_middle(risers, place), F64(place.row))
  Point { x: nearest(x), y: nearest(y), z: place.row * risers.rise }
}

fn nearest(length: F64) -> Coordinate { length.round().to_int_clamped(-5000, 5000) }

// The top of a singer's head.
pub fn crown_of(risers: Risers, singer: Singer, place: Place) -> Point {
  feet = feet_at(risers, place)
  Point { ..feet, z: feet.z + singer.head_height() }
}

pub fn eyes_under(crown: Point) -> Point { Point { ..crown, z: crown.z - forehead } }

pub fn eyes_of(director: Director) -> Point {
  eyes_under(Point {
    x: director.across,
    y: -director.distance,
    z: director.podium + director.height,
  })
}
