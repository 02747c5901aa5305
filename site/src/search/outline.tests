import ../rules/choir { Formation }
import ../rules/helpers { drawn }

// The outline for twelve singers on four rows of eight, as rows of letters with the floor first.
fn sketch(formation: Formation) -> List<Text> {
  (small, _) = drawn(["S S S S A A A T T B B B"], formation: formation)
  choir = Choir { ..small, risers: Risers { rows: 4, columns: 8 } }
  found = patches(choir, usual_order(choir))
  letters = choir.risers.places()
    .map(place => "{found.first_where(it => it.places.has(place))?.part.letter else "."}")
  letters.chunks(8).map(row => row.join(""))
}

expect sketch(:side_by_side) == [".SSAATB.", ".SSATBB.", "........", "........"]
expect sketch(:low_in_middle) == [".SSBBTA.", ".SSBTAA.", "........", "........"]
expect sketch(:high_in_front) == [".SSSSAA.", ".BBBTTA.", "........", "........"]
