import ./helpers { chart_of, drawn }

fn alone_in(rows: [Str]) -> List<Text> {
  unsupported(chart_of(rows, formation: :mixed) else panic("refused")).map(spot => spot.singer.name)
}

fn gaps_in(rows: [Str]) -> List<Text> {
  gaps(chart_of(rows, formation: :mixed) else panic("refused")).map(place => place.label())
}

test "one strong voice can help on both sides" { expect alone_in(["Sal? Sue! Sam?"]) == [] }

test "a strong voice doesn't help from behind, over a gap, or in another part" {
  expect alone_in(["Sal? Sam", "Sue! ."]) == ["Sal?"]
  expect alone_in(["Sal? . Sue!"]) == ["Sal?"]
  expect alone_in(["Sal? Ann! Amy?"]) == ["Sal?"]
}

test "the empty ends of a row aren't gaps" {
  expect gaps_in([". S S .", ". . . .", "A . . ."]) == []
  expect gaps_in(["S S S S", "A . . T"]) == ["Step 1, place 2", "Step 1, place 3"]
}

test "only those who have a new place are listed as moving" {
  (_, before) = drawn(["S A . T"])
  moves = moves_since(before, chart_of(["S A T B"]) else panic("refused"))
  expect moves.map(move => (move.spot.singer.id, move.from?.column)) == [(3, some(3)), (4, none)]
}
