// Here a centimeter is one unit of the picture, so Hannah's tag runs from x = -16.8 to 16.8, and
// from y = 25 to 36.
fn tag_at(x: F64, y: F64, name: Str = "Hannah", is_pinned: Bool = false) -> Tag {
  Tag { crown: Dot { x, y, scale: 1.0 }, name, is_pinned }
}

fn shift_behind(front: [Tag], is_pinned: Bool = false, enlargement: F64 = 1.0) -> Shift? {
  clear_shifts([tag_at(0.0, 0.0, is_pinned: is_pinned)] + front, enlargement)[0]
}

expect clear_shifts([], 1.0) == []

test "a name stays under the chin if all that it covers is someone's hair" {
  expect shift_behind([tag_at(10.0, 28.0)]) == Shift {}
}

test "a name slides just far enough to clear someone's eyes" {
  expect shift_behind([tag_at(20.0, 18.0)]) == Shift { x: -4.0 }
  expect shift_behind([tag_at(-20.0, 18.0)]) == Shift { x: 4.0 }
}

test "a pin, or a phone's larger tag, needs more room" {
  front = [tag_at(25.0, 14.0)]
  expect shift_behind(front) == Shift {}
  expect shift_behind(front, is_pinned: true) == Shift { x: -6.0 }
  expect shift_behind(front, enlargement: 1.25) == Shift { x: -4.0 }
}

test "of two names that overlap, it's the farther that makes way" {
  expect clear_shifts([tag_at(0.0, 0.0), tag_at(30.0, 0.0)], 1.0) == [Shift { x: -4.0 }, Shift {}]
}

test "a name with eyes all round it isn't drawn over them" {
  expect shift_behind([tag_at(-10.0, 20.0), tag_at(10.0, 20.0)]) is none
}

type Offset = Int where 0 <= it <= 120
type Letters = Int where 1 <= it <= 12

// The model's tag, as its middle and half of its width and height, in the picture.
fn extent(tag: Tag, shift: Shift, enlargement: F64) -> (F64, F64, F64, F64) {
  (crown, letters) = (tag.crown, F64(tag.name.size))
  (
    crown.x + shift.x * crown.scale,
    crown.y + (25.0 + shift.y + 5.5 * enlargement) * crown.scale,
    (min(letters * 2.3, 19.0) + 3.0) * enlargement * crown.scale,
    5.5 * enlargement * crown.scale,
  )
}

// Whether this tag covers anyone's eyes, or another tag that `counts`.
fn is_in_the_way(
  tags: [Tag],
  found: [Shift?],
  at: Int,
  shift: Shift,
  enlargement: F64,
  eye_radius: F64,
  counts: fn(Int) -> Bool,
) -> Bool {
  (x, y, width, height) = extent(tags[at], shift, enlargement)
  for other, tag in tags {
    Dot { x: left, y: top, scale } = tag.crown
    for side in [-4.0, 4.0] {
      if (left + side * scale - x).abs() < width + eye_radius * scale
          and (top + 12.0 * scale - y).abs() < height + eye_radius * scale {
        return true
      }
    }

    if other == at or not counts(other) { continue }
    its = extent(tag, found[other] else Shift {}, enlargement)
    if (its.0 - x).abs() < width + its.2 and (its.1 - y).abs() < height + its.3 { return true }
  }

  false
}

test "in any crowd, a name on top covers no eyes or name, and none is moved or left needlessly" (
  crowd: List<(Offset, Offset, Letters)>,
  is_phone: Bool,
) {
  enlargement = if is_phone { 1.25 } else { 1.0 }

  // The odd fractions keep two edges from meeting exactly.
  tags = List.filled_by(crowd.size, at => {
    (x, y, letters) = crowd[at]
    crown = Dot { x: F64(x) * 1.0371, y: F64(y) * 0.7193, scale: 1.0 + F64(at) / 97.3 }
    Tag { crown, name: "a".repeat(letters), is_pinned: false }
  })

  found = clear_shifts(tags, enlargement)
  for at, shift in found {
    if shift is some(it) {
      expect not is_in_the_way(tags, found, at, it, enlargement, 1.15, other => {
        other > at or found[other] is not none
      })
    }

    if shift != Shift {} {
      expect is_in_the_way(tags, found, at, Shift {}, enlargement, 2.51, other => other > at)
    }
  }
}
