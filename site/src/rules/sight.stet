// Who can see the director.
//
// A sight line runs from a singer's eyes to hers. Everyone else is a flat outline that faces along
// it: a head, on top of wider shoulders. The view is blocked if the line goes through one.
import ./chart { Chart, Spot }
import ./choir { Choir }
import ./stage { Point, crown_of, eyes_of, eyes_under, feet_at }

// A head is about 16 cm wide. The rest allows for hair, and for swaying.
pub const head_radius = 12
pub const shoulder_radius = 22

// How far the shoulders are below the top of the head.
pub const shoulder_drop = 28

// How a sight line passes someone, seen from above. They're `along / whole` of the way to the
// director, and their outline there is `drop` below the top of their head.
pub data Crossing { along: Int, whole: Int, drop: Int }

// Returns none if the line misses whoever stands at `other`, however tall they are.
pub fn crossing(from: Point, to: Point, other: Point) -> Crossing? {
  (dx, dy) = (to.x - from.x, to.y - from.y)
  whole = dx * dx + dy * dy
  along = (other.x - from.x) * dx + (other.y - from.y) * dy
  aside = (other.x - from.x) * dy - (other.y - from.y) * dx
  if not (0 < along < whole) { return none }
  if aside * aside >= shoulder_radius * shoulder_radius * whole { return none }
  is_head = aside * aside < head_radius * head_radius * whole
  Crossing { along, whole, drop: if is_head { 0 } else { shoulder_drop } }
}

// Whether the outline is above a line between these two heights.
pub fn Crossing.is_blocked(self, from: Int, to: Int, crown: Int) -> Bool {
  (crown - @drop - from) * @whole > (to - from) * @along
}

pub fn is_in_the_way(from: Point, to: Point, crown: Point) -> Bool {
  crossing(from, to, crown) is some(passing) and passing.is_blocked(from.z, to.z, crown.z)
}

// The point that's this far below the top of someone's head, with the sizes that README.md gives.
spec fn below_crown(choir: Choir, spot: Spot, drop: Int) -> Point {
  singer = spot.singer
  stature = if singer.mobility == :chair { 45 + singer.height * 52 / 100 } else { singer.height }
  Point {
    ..feet_at(choir.risers, spot.place),
    z: spot.place.row * choir.risers.rise + stature - drop,
  }
}

pub fn blocks(choir: Choir, viewer: Spot, other: Spot) -> Bool {
  spec her = choir.director
  spec her_eyes = Point { x: her.across, y: -her.distance, z: her.podium + her.height - 11 }
  claim result
    == is_in_the_way(below_crown(choir, viewer, 11), her_eyes, below_crown(choir, other, 0))

  eyes = eyes_under(crown_of(choir.risers, viewer.singer, viewer.place))
  is_in_the_way(eyes, eyes_of(choir.director), crown_of(choir.risers, other.singer, other.place))
}

pub data BlockedView { viewer: Spot, blockers: List<Spot> }

pub fn blocked_views(chart: Chart) -> List<BlockedView> {
  // Every blocked view is flagged, with each person who blocks it.
  claim every viewer in chart.spots {
    every other in chart.spots {
      if blocks(chart.choir, viewer, other) {
        any view in result { view.viewer == viewer and view.blockers.has(other) }
      }
    }
  }

  // No clear view is flagged, and nobody is blamed wrongly.
  claim every view in result {
    chart.spots.has(view.viewer) and not view.blockers.is_empty() and every other in view.blockers {
      chart.spots.has(other) and blocks(chart.choir, view.viewer, other)
    }
  }

  // Nobody is flagged twice, since the page counts the flags to say how many can see.
  claim result.size
    == chart.spots.count(viewer => chart.spots.any(other => blocks(chart.choir, viewer, other)))

  var views = List<BlockedView>()
  for viewer in chart.spots {
    blockers = blockers_of(chart, viewer)
    if not blockers.is_empty() { views.push(BlockedView { viewer, blockers }) }
  }

  views
}

pub fn blockers_of(chart: Chart, viewer: Spot) -> List<Spot> {
  chart.spots.filter(other => blocks(chart.choir, viewer, other))
}

// The claims below check the arithmetic against plain facts, which don't depend on how it's done.

// If the line goes right over someone's place, `part / parts` of the way along, then they're in the
// way just when their head is higher than it is there.
pub proof fn a_head_on_the_line(from: Point, to: Point, crown: Point, part: Int, parts: Int) {
  require 0 < part < parts and (from.x != to.x or from.y != to.y)
  require (crown.x - from.x) * parts == (to.x - from.x) * part
  require (crown.y - from.y) * parts == (to.y - from.y) * part
  claim is_in_the_way(from, to, crown) == ((crown.z - from.z) * parts > (to.z - from.z) * part)

  (dx, dy, dz) = (to.x - from.x, to.y - from.y, to.z - from.z)
  (x, y, z) = (crown.x - from.x, crown.y - from.y, crown.z - from.z)
  (along, whole) = (x * dx + y * dy, dx * dx + dy * dy)

  // They're the same share of the way along, and not at all to the side.
  prove whole > 0 and along * parts == whole * part
  prove x * dy - y * dx == 0 and 0 < along < whole
  proof same_sign(z * whole - dz * along, parts, z * parts - dz * part, whole)
}

// Wherever someone stands, they're in the way just when the line goes through a head that's 24 cm
// wide, or through shoulders that are 44 cm wide and 28 cm lower. Seen from above, the line is
// nearest to them at `part / parts` of the way along, and every length here is scaled by `parts`.
pub proof fn a_line_to_one_side(from: Point, to: Point, crown: Point, part: Int, parts: Int) {
  spec x = crown.x * parts - (from.x * parts + (to.x - from.x) * part)
  spec y = crown.y * parts - (from.y * parts + (to.y - from.y) * part)
  spec above = crown.z * parts - (from.z * parts + (to.z - from.z) * part)

  require parts > 0 and (from.x != to.x or from.y != to.y)
  require x * (to.x - from.x) + y * (to.y - from.y) == 0

  spec hits_head = x * x + y * y < 12 * 12 * parts * parts and above > 0
  spec hits_shoulders = x * x + y * y < 22 * 22 * parts * parts and above > 28 * parts
  claim is_in_the_way(from, to, crown) == (0 < part < parts and (hits_head or hits_shoulders))

  (dx, dy, dz) = (to.x - from.x, to.y - from.y, to.z - from.z)
  (along, whole) = ((crown.x - from.x) * dx + (crown.y - from.y) * dy, dx * dx + dy * dy)
  aside = (crown.x - from.x) * dy - (crown.y - from.y) * dx
  z = crown.z - from.z

  // The code's lengths are the same ones, scaled by `whole` in place of `parts`.
  prove whole > 0 and along * parts == whole * part
  proof same_sign(along, parts, part, whole)
  proof same_sign(whole - along, parts, parts - part, whole)
  proof same_distance(x, y, parts, dx, dy, aside, 12)
  proof same_distance(x, y, parts, dx, dy, aside, 22)
  proof same_sign(z * whole - dz * along, parts, above, whole)
  proof same_sign((z - 28) * whole - dz * along, parts, above - 28 * parts, whole)
}

// If (x, y) is at right angles to (dx, dy), their cross product is the product of their lengths.
proof fn same_distance(x: Int, y: Int, parts: Int, dx: Int, dy: Int, aside: Int, radius: Int) {
  spec whole = dx * dx + dy * dy

  require parts > 0 and whole > 0 and x * dx + y * dy == 0 and aside * parts == x * dy - y * dx

  claim (aside * aside < radius * radius * whole)
    == (x * x + y * y < radius * radius * parts * parts)

  room = radius * radius * parts * parts - x * x - y * y
  proof same_sign(radius * radius * whole - aside * aside, parts * parts, room, whole)
}

proof fn same_sign(a: Int, a_scale: Int, b: Int, b_scale: Int) {
  require a_scale > 0 and b_scale > 0 and a * a_scale == b * b_scale
  claim (a > 0) == (b > 0)
}

pub proof fn nobody_blocks_themselves(choir: Choir, viewer: Spot) {
  claim not blocks(choir, viewer, viewer)
}

pub proof fn a_head_below_both_ends_is_clear(from: Point, to: Point, crown: Point) {
  claim if crown.z <= from.z and crown.z <= to.z { not is_in_the_way(from, to, crown) }
}
