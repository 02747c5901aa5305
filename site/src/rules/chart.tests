import ./helpers { chart_of, drawn }

test "places that keep every rule make a chart" {
  chart = chart_of(["Sh A_ T", "S A ."]) else panic("refused")
  expect chart.spots.size == 5
  expect chart.spot_at(Place { row: 1, column: 1 })?.singer.id == 5
  expect chart.spot_of(3)?.place == Place { row: 0, column: 2 }
}

test "nobody who can't climb may be on a step" {
  expect chart_of(["S S S", "S_ . ."]) is none
  expect chart_of(["S S S", "Sh . ."]) is none
  expect chart_of(["S S S", "Sh . ."], formation: :mixed) is none
}

test "a section may be split only in a mixed formation" {
  expect chart_of(["S A S"]) is none
  expect chart_of(["B . B"]) is none
  expect chart_of(["S A S", "S S ."]) is not none
  expect chart_of(["S A S"], formation: :mixed) is not none
}

test "a place can't be missing, shared or off the risers" {
  (choir, places) = drawn(["S A ."])
  var wrong = copy places
  wrong[2] = Place { row: 0, column: each(0, 3) }
  expect Chart.of(choir, wrong) is none
  wrong.swap_remove(2)
  expect Chart.of(choir, wrong) is none
}

test "someone who's away has no place, and doesn't hold a section together" {
  (full, places) = drawn(["S S S"])
  var choir = copy full
  choir.singers[2].is_away = true
  expect Chart.of(choir, places)?.spots.size == 2
  choir.singers[2].is_away = false
  choir.singers[1].is_away = true
  expect Chart.of(choir, places) is none
}
