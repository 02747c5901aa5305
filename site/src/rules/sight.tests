import ./chart { Places }
import ./helpers { drawn }

const eyes = Point { x: 0, y: 100, z: 180 }
const director = Point { x: 0, y: -300, z: 140 }

// At y = 0, the line between those two is 170 cm high.
expect is_in_the_way(eyes, director, Point { x: 0, y: 0, z: 171 })
expect not is_in_the_way(eyes, director, Point { x: 0, y: 0, z: 170 })
expect is_in_the_way(eyes, director, Point { x: -11, y: 0, z: 171 })
expect not is_in_the_way(eyes, director, Point { x: 12, y: 0, z: 198 })
expect is_in_the_way(eyes, director, Point { x: 21, y: 0, z: 199 })
expect not is_in_the_way(eyes, director, Point { x: 22, y: 0, z: 250 })
expect not is_in_the_way(eyes, director, Point { x: 0, y: 160, z: 250 })
expect not is_in_the_way(eyes, director, Point { x: 0, y: -360, z: 250 })

fn flags(choir: Choir, places: Places) -> List<Text> {
  views = blocked_views(Chart.of(choir, places) else panic("refused"))
  views.map(
    view => "{view.viewer.singer.name}: {view.blockers.map(spot => spot.singer.name).join(" ")}"
  )
}

test "a tall singer blocks a short one, until he sits or she gets a podium" {
  // Sue is at x = -14 on step 2, so her eyes are at 179 cm, and Ben is right in front on the floor.
  (plain, places) = drawn([". Ben .", ". . .", ". Sue ."])
  var choir = copy plain
  choir.singers[1].height = 150
  choir.singers[0].height = 172
  expect flags(choir, places) == []

  // The line to eyes at 154 cm has dropped by 25 * 120 / 440 cm where it passes him.
  choir.singers[0].height = 173
  expect flags(choir, places) == ["Sue: Ben"]
  choir.director.podium = 10
  expect flags(choir, places) == []
  choir.director.podium = 0
  choir.singers[0].mobility = :chair
  expect flags(choir, places) == []
}

test "a window closes when the director moves aside" {
  (plain, places) = drawn([". Ben Bob", ". Sue ."])
  var choir = copy plain
  choir.singers[0].height = 180
  choir.singers[1].height = 180
  expect flags(choir, places) == []
  choir.director.across = 190
  expect flags(choir, places) == ["Sue: Bob"]
  choir.director.across = -160
  expect flags(choir, places) == ["Sue: Ben"]
}

type Length = Int where -60 <= it <= 60

// The model walks along the line a millimeter at a time, to where it's nearest to the other singer.
test "matches a walk along the line" (
  x: Length,
  y: Length,
  z: Length,
  across: Length,
  lift: Length,
) {
  to = Point { x: across * 8, y: -300, z: 160 + lift }
  crown = Point { x, y: y - 20, z: 180 + z }
  shares = List.filled_by(5001, step => F64(step) / 5000.0)
  share = shares.min_by(it => gap(to, crown, it)) else panic("there are steps")
  aside = gap(to, crown, share)
  above = F64(crown.z) - (F64(eyes.z) + F64(to.z - eyes.z) * share)
  is_close_call =
    share < 0.001 or [aside - 12.0, aside - 22.0, above, above - 28.0].any(d => d.abs() < 0.1)
  if is_close_call { return }
  expect is_in_the_way(eyes, to, crown)
    == ((aside < 12.0 and above > 0.0) or (aside < 22.0 and above > 28.0))
}

fn gap(to: Point, crown: Point, share: F64) -> F64 {
  x = F64(eyes.x) + F64(to.x - eyes.x) * share
  y = F64(eyes.y) + F64(to.y - eyes.y) * share
  (x - F64(crown.x)).hypot(y - F64(crown.y))
}
