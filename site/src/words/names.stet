// Names that are short enough for a picture.
import ../rules/singer { Singer }

// The first name, with the last initial if it's shared. If that's shared too, it's the whole name.
pub fn short_name(singers: [Singer], singer: Singer) -> Text {
  others = singers.filter(other => other.id != singer.id)
  if not others.any(other => first_name(other.name) == first_name(singer.name)) {
    return first_name(singer.name)
  }

  if not others.any(other => with_initial(other.name) == with_initial(singer.name)) {
    return with_initial(singer.name)
  }

  singer.name
}

fn first_name(name: Str) -> Str { name.cut(' ').0 }

fn with_initial(name: Str) -> Text {
  (_, some(last)) = name.cut_last(' ') else return name
  for initial in last.chars { return "{first_name(name)} {initial}." }
  name
}

test "a name is only as long as it has to be" {
  names = ["Ann Lee", "Jo Ames", "Jo Élan", "Sam Bell", "Sam Boyd", "Sam"]
  singers =
    List.filled_by(names.size, id => Singer { id, name: names[id], part: :alto, height: 160 })
  expect singers.map(singer => short_name(singers, singer))
    == ["Ann", "Jo A.", "Jo É.", "Sam Bell", "Sam Boyd", "Sam"]
}

test "no two singers get the same short name" {
  names = ["Jo", "Jo A.", "Jo Ames", "Jo Abel", "Jo Ann Ames", "Jo B.", "Jo Bell", "Joy"]
  chosen = each(0..256)
  singers = List
    .filled_by(names.size, id => Singer { id, name: names[id], part: :alto, height: 160 })
    .filter(singer => (chosen >> singer.id) % 2 == 1)
  expect Set.of(singers.map(singer => short_name(singers, singer))).size == singers.size
}
