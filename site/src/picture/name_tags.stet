// Where the names go in her view, so that they can be read whole and hide nobody's eyes.
//
// A singer's own lengths are centimeters from the top of their head, as in their figure.
import ./camera { Dot }

pub const tag_top = 25.0
pub const tag_height = 11.0
pub const tag_padding = 3.0
pub const widest_name = 38.0

// The pin is a badge on the tag's upper right corner.
const pin_radius = 6.0

pub fn name_width(name: Str) -> F64 { min(F64(name.char_count()) * 4.6, widest_name) }

pub data Tag { crown: Dot, name: Text, is_pinned: Bool }

// How far a tag is from its usual spot, which is under the chin.
pub data Shift { x: F64 = 0.0, y: F64 = 0.0 }

// The shortest come first. None takes a tag off its singer's shoulders, or over their mouth.
const shifts: List<Shift> = List
  .filled_by(13 * 5, at => Shift { x: F64(at % 13 * 2 - 12), y: F64(at / 13 * 3 - 3) })
  .sorted_by(shift => shift.x * shift.x + shift.y * shift.y)

// A part of the picture.
data Area { left: F64, top: F64, right: F64, bottom: F64 }

// For each tag, a shift at which it can be drawn over everyone, or none if it would always cover
// someone's eyes or another name. The farthest are listed first. A phone enlarges the tags.
pub fn clear_shifts(tags: [Tag], enlargement: F64) -> List<Shift?> {
  eyes = tags.map(tag => eye_areas(tag.crown))
  var taken = tags.map(tag => tag.areas(Shift {}, enlargement))
  var found: List<Shift?> = List.filled(tags.size, none)
  for at, tag in reverse tags {
    // No shift takes a tag out of this, so all that's further off can be skipped.
    reach = area_at(tag.crown, 0.0, tag_top, 50.0 * enlargement, 25.0 * enlargement)
    settled = within(reach, eyes) + within(reach, taken[at + 1..])

    // Those behind make way for a tag in its usual spot, but not for one that has shifted.
    behind = within(reach, taken[..at])
    shift = shifts.first_where(it => {
      areas = tag.areas(it, enlargement)
      are_apart(areas, settled) and (it == Shift {} or are_apart(areas, behind))
    }) else continue

    found[at] = shift
    taken[at] = tag.areas(shift, enlargement)
  }

  found
}

// Each has a little room round it.
fn eye_areas(crown: Dot) -> List<Area> { [-4.0, 4.0].map(x => area_at(crown, x, 12.0, 2.5, 2.5)) }

fn Tag.areas(self, shift: Shift, enlargement: F64) -> List<Area> {
  half_width = (name_width(@name) / 2.0 + tag_padding) * enlargement
  (top, half_height, radius) =
    (tag_top + shift.y, tag_height / 2.0 * enlargement, pin_radius * enlargement)
  name = area_at(@crown, shift.x, top + half_height, half_width, half_height)
  if @is_pinned {
    [name, area_at(@crown, shift.x + half_width, top, radius, radius)]
  } else {
    [name]
  }
}

fn area_at(crown: Dot, x: F64, y: F64, half_width: F64, half_height: F64) -> Area {
  Area {
    left: crown.x + (x - half_width) * crown.scale,
    top: crown.y + (y - half_height) * crown.scale,
    right: crown.x + (x + half_width) * crown.scale,
    bottom: crown.y + (y + half_height) * crown.scale,
  }
}

fn Area.overlaps(self, other: Area) -> Bool {
  @left < other.right and other.left < @right and @top < other.bottom and other.top < @bottom
}

fn within(reach: Area, groups: [List<Area>]) -> List<Area> {
  var found = List<Area>()
  for areas in groups {
    for area in areas {
      if area.overlaps(reach) { found.push(area) }
    }
  }

  found
}

fn are_apart(these: [Area], those: [Area]) -> Bool {
  these.all(area => not those.any(other => area.overlaps(other)))
}
