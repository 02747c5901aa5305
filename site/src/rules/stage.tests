test "straight risers are centered, staggered and stepped" {
  risers = Risers { rows: 3, columns: 4, rise: 20, is_curved: false }
  expect feet_at(risers, Place { row: 0, column: 0 }) == Point { x: -98, y: 0, z: 0 }
  expect feet_at(risers, Place { row: 1, column: 3 }) == Point { x: 98, y: 60, z: 20 }
  expect feet_at(risers, Place { row: 2, column: 0 }) == Point { x: -98, y: 120, z: 40 }
}

test "mirrored risers are a mirror image, straight or curved" (risers: Risers) {
  flipped = Risers { ..risers, is_mirrored: not risers.is_mirrored }
  for place in risers.places() {
    feet = feet_at(risers, place)
    expect feet_at(flipped, Place { ..place, column: risers.columns - 1 - place.column })
      == Point { ..feet, x: -feet.x }
  }
}

test "the ends of curved risers come toward the director" {
  // The place is 4.75 places, or 266 cm, round a circle whose radius is 672 cm.
  expect feet_at(Risers {}, Place { row: 0, column: 0 }) == Point { x: -259, y: -52, z: 0 }
}

test "the director is always well in front of every place" (risers: Risers, director: Director) {
  expect risers.places().all(place => feet_at(risers, place).y - eyes_of(director).y >= 80)
}

fn apart(a: Point, b: Point) -> F64 { F64(a.x - b.x).hypot(F64(a.y - b.y)) }

test "two places touch just when they're within 70 cm of each other on straight risers" {
  risers = Risers { rows: 6, columns: 20, is_curved: false, is_mirrored: each(false, true) }
  for a in risers.places() {
    for b in risers.places() {
      expect risers.are_touching(a, b)
        == (0.0 < apart(feet_at(risers, a), feet_at(risers, b)) < 70.0)
    }
  }
}

test "on risers of every length, places are 56 cm apart, and rows are 60 cm deep" {
  risers = Risers { rows: 6, columns: each(3..=20), is_curved: each(false, true) }

  // Each place is rounded to a whole centimeter. The rows behind are longer if they're curved.
  for place in risers.places() {
    feet = feet_at(risers, place)
    if place.column > 0 {
      left = feet_at(risers, Place { ..place, column: place.column - 1 })
      most = if risers.is_curved { 56.0 * F64(650 + 60 * place.row) / 650.0 } else { 56.0 }
      expect left.x < feet.x and 54.5 < apart(left, feet) < most + 1.5
    }

    if place.row >= 2 {
      front = feet_at(risers, Place { ..place, row: place.row - 2 })
      expect front.y < feet.y and 118.5 < apart(front, feet) < 121.5
    }
  }
}
