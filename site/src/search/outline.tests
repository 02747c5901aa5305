import ../rules/choir { Formation }
import ../rules/helpers { drawn }

// The outline for twelve singers on four rows of eight, as rows of letters with the floor first.
fn sketch(formation: Formation, is_mirrored: Bool = false) -> List<Text> {
  (small, _) = drawn(["S S S S A A A T T B B B"], formation: formation)
  choir = Choir { ..small, risers: Risers { rows: 4, columns: 8, is_mirrored } }
  found = outline_of(choir)
  letters = choir.risers.places()
    .map(place => "{found.first_where(it => it.places.has(place))?.part.letter else "."}")
  letters.chunks(8).map(row => row.join(""))
}

expect sketch(:side_by_side) == [".SSAATB.", ".SSATBB.", "........", "........"]
expect sketch(:low_in_middle) == [".SSBBTA.", ".SSBTAA.", "........", "........"]
expect sketch(:high_in_front) == [".SSSSAA.", ".BBBTTA.", "........", "........"]

test "on mirrored risers, each formation is laid out from her right" {
  expect sketch(:side_by_side, is_mirrored: true)[..2] == [".BTAASS.", ".BBTASS."]
  expect sketch(:low_in_middle, is_mirrored: true)[..2] == [".ATBBSS.", ".AATBSS."]
  expect sketch(:high_in_front, is_mirrored: true)[..2] == [".AASSSS.", ".ATTBBB."]
}
