import random
import ../rules/helpers { drawn, rows_of }
import ../search/small_choirs { Entries, can_be_arranged, small_choir }

test "a move within a section swaps two singers, and pins the one who was moved" {
  (choir, places) = drawn(["Sue Sal Ann", "Sam . ."])
  var seating = Seating(places: places)
  seating.move(choir, 1, Place { row: 1, column: 0 })
  expect rows_of(seating.chart(choir)) == ["Sam Sal Ann", "Sue . ."] and seating.pins.keys() == [1]
}

test "a move into another section brings along as few as it needs" {
  (choir, places) = drawn(["Sue Sal Ann Amy Tom"])
  var seating = Seating(places: places)
  seating.move(choir, 5, Place { row: 0, column: 2 })
  expect rows_of(seating.chart(choir)) == ["Sue Sal Tom Amy Ann"]
  seating.move(choir, 3, Place { row: 0, column: 0 })
  expect seating.places[3].column == 0
    and seating.places[4].column == 1
    and seating.places[5].column == 2
}

test "a swap never sends a chair up a step" {
  (choir, places) = drawn(["Seth Sal Sue", "Sam . ."])
  var seating = Seating(places: places)
  seating.move(choir, 4, Place { row: 0, column: 0 })
  expect seating.places[1].row == 0 and seating.places[4] == Place { row: 0, column: 0 }
}

test "a move is refused if it would break a rule or a pin" {
  (choir, places) = drawn(["Sue_ Sal Ann Amy", ". . . ."])
  var seating = Seating(places: places, pins: places.filter((id, _) => id == 1))
  expect seating.move(choir, 1, Place { row: 1, column: 0 }) fails :cannot_climb(_)
  expect seating.move(choir, 2, Place { row: 0, column: 0 }) fails :pinned_there(_)
  expect seating.move(choir, 2, Place { row: 1, column: 3 }) fails :would_split(_)
  expect seating.move(choir, 9, Place { row: 1, column: 3 }) fails :no_place
}

test "a pin on a step comes out when its singer can no longer climb" {
  (before, places) = drawn(["Sue Sal .", "Sam . ."])
  var choir = copy before, seating = Seating(places: places, pins: places)
  choir.singers[2].mobility = :chair
  seating.refit(choir, :if_needed)
  expect rows_of(seating.chart(choir)) == ["Sue Sal Sam", ". . ."] and seating.pins.keys() == [1, 2]
}

test "a pin comes out if the section can't be joined up round it" {
  (before, places) = drawn(["Sue Sal Sam"])
  var choir = copy before, seating = Seating(places: places, pins: places)
  choir.singers[1].is_away = true
  seating.refit(choir, :close_gaps)
  expect Chart.of(choir, seating.places) is not none
  expect seating.pins.has(1) != seating.pins.has(3)
}

test "an awkward pin doesn't cost her the harmless ones" {
  (choir, places) = drawn(["Ben Tom Sue Ann Sal"])
  var seating = Seating(places: places, pins: places.filter((id, _) => id != 4))
  seating.refit(choir, :afresh)
  expect rows_of(seating.chart(choir))[0].starts_with("Ben Tom") and seating.pins.size == 3
}

test "on small risers, a pin comes out only if no chart has it along with those that stay" (
  entries: Entries,
  seed: u32,
  reach: Reach,
) {
  set_time_limit(120s)
  choir = small_choir(entries)
  var rng = random.new(seed)
  shuffled = rng.sample(choir.risers.places(), 6)
  places = Map.of(choir.singers, singer => (singer.id, shuffled[singer.id]))
  var pins = copy places
  for _ in 0..rng.below(3) { pins.swap_remove(rng.below(6)) }

  var seating = Seating(places: places, pins: pins)
  seating.refit(choir, reach)
  expect (Chart.of(choir, seating.places) is not none) == can_be_arranged(choir, Places(), Places())
  for id, pin in pins {
    var wanted = copy seating.pins
    wanted[id] = pin
    expect seating.pins.has(id) or not can_be_arranged(choir, Places(), wanted)
  }
}
