import random
import ../plan/sample { sample_choir }
import ../rules/helpers { drawn }
import ../rules/review { moves_since, supporters_of }
import ../rules/sight { blocked_views }
import ../rules/singer { Part }
import ./arrange { adjust, arrange }
import ./small_choirs { Entries, Entry, small_choir }

fn late_chart(
  choir: Choir,
  told: Told,
  usual: Places = Places(),
  pins: Places = Places(),
) -> Chart {
  adjust_late(choir, told, usual, Places(), pins, 1) else panic("no chart")
}

// How many of those who were told stand somewhere else.
fn moved(told: Told, chart: Chart) -> Int {
  moves_since(told.places, chart).count(move => move.from is not none)
}

// Where a latecomer joins, which has to move nobody else.
fn joins_at(told_rows: [Str], usual: Place, name: Str) -> Text {
  (here, places) = drawn(told_rows)
  told = Told.of(Chart.of(here, places) else panic("no chart"))
  latecomer = Singer { ..drawn([name]).0.singers[0], id: 99 }
  choir = Choir { ..here, singers: here.singers + [latecomer] }
  chart = late_chart(choir, told, usual: Places.of_pairs([(99, usual)]))
  expect moved(told, chart) == 0
  chart.spot_of(99)?.place.label() else panic("no place")
}

test "a latecomer takes the nearest place to their usual one that makes no gap" {
  row = [". . Sue Sal Sam . ."]
  expect joins_at(row, Place { row: 0, column: 0 }, "Sky") == "Floor, place 2"
  expect joins_at(row, Place { row: 0, column: 4 }, "Sky") == "Floor, place 6"
}

test "a strong neighbor of their own part comes first, but only if they're unsure" {
  usual = Place { row: 0, column: 0 }
  expect joins_at([". Sue Sal Sam! ."], usual, "Sky?") == "Floor, place 5"
  expect joins_at([". Sue Sal Sam! ."], usual, "Sky") == "Floor, place 1"
  expect joins_at([". Sue! Ann Amy ."], usual, "Abi?") == "Floor, place 5"
}

test "nobody is moved to give a latecomer a strong neighbor, or to close a gap that was told" {
  usual = Place { row: 0, column: 0 }
  expect joins_at([". Sue Sal! Sam"], usual, "Sky?") == "Floor, place 1"
  expect joins_at([". Sue Sal . Ann"], usual, "Sky") == "Floor, place 1"
}

test "a latecomer isn't put where they'd hide someone, or be hidden" {
  (here, places) = drawn([". . Sue Sal Sam . . . . . . .", ". Sky Sia Sol . . . . . . . ."])
  told = Told.of(Chart.of(here, places) else panic("no chart"))
  latecomer = Singer { id: 99, name: "Su", part: :soprano, height: each(100, 215) }
  choir = Choir { ..here, singers: here.singers + [latecomer] }
  chart = late_chart(choir, told, usual: Places.of_pairs([(99, each(here.risers.places()))]))
  expect moved(told, chart) == 0 and hidden(chart).all(id => id != 99)
  expect blocked_views(chart).all(view => view.blockers.any(spot => spot.singer.id != 99))
}

fn hidden(chart: Chart) -> List<Int> { blocked_views(chart).map(view => view.viewer.singer.id) }

// The model tries every way of giving the singers places, and allows no gap that wasn't told.
fn fewest_moves(choir: Choir, told: Told, pins: Places, places: Places = Places()) -> Int? {
  singer = choir.present().get(places.size) else {
    chart = try checked(choir, places, pins)
    return if gaps(chart).all(gap => told.gaps.has(gap)) { moved(told, chart) } else { none }
  }

  free = choir.risers.places().filter(place => not places.values().has(place))
  free
    .filter_map(place => {
      var more = copy places
      more[singer.id] = place
      fewest_moves(choir, told, pins, places: more)
    })
    .min()
}

test "on small risers, no chart moves fewer, whoever comes or goes" (
  entries: Entries,
  flags: (u8, u8),
  pin: u8?,
  seed: u8,
  is_mirrored: Bool,
) {
  set_time_limit(120s)
  var choir = small_choir(entries, is_mirrored: is_mirrored), pins = Places()
  for edit singer in choir.singers { singer.is_away = (Int(flags.0) >> singer.id) % 2 == 1 }
  told = Told.of(arrange(choir, Places(), Places(), seed) else return)
  for edit singer in choir.singers { singer.is_away = (Int(flags.1) >> singer.id) % 2 == 1 }
  if pin is some(at) { pins[0] = choir.risers.places()[at % 6] }
  fewest = fewest_moves(choir, told, pins) else return
  expect moved(told, late_chart(choir, told, pins: pins)) == fewest
}

test "where a pin makes two sections trade sides, no chart moves fewer, mirrored or not" {
  (parts, chairs, away) = each(("SBSBSS", [0, 1, 4], none), ("TAATAT", [2, 3, 4], some(2)))
  entries: Entries = List.filled_by(6, id => Entry {
    part: Part.all.first_where(it => it.letter[0] == parts[id]) else panic("no such part"),
    can_climb: not chairs.has(id),
  })

  var choir = small_choir(entries, is_mirrored: each(false, true))
  told = Told.of(arrange(choir, Places(), Places(), 0) else panic("no chart"))
  for edit singer in choir.singers { singer.is_away = singer.id == away }
  pins = Places.of_pairs([(0, Place { row: 0, column: each(0, 2) })])
  expect moved(told, late_chart(choir, told, pins: pins)) == fewest_moves(choir, told, pins)
}

// The sample on a Sunday with two to eight away, and what they were told.
fn sunday(number: Int, usual: Places) -> (Choir, Told) {
  var choir = sample_choir(), rng = random.new(number)
  for at in rng.sample(List.filled_by(34, it => it), 2 + number % 7) {
    choir.singers[at].is_away = true
  }

  (choir, Told.of(adjust(choir, usual, Places(), 1) else panic("no chart")))
}

fn sample_places() -> Places {
  arrange(sample_choir(), Places(), Places(), 1)?.places() else panic("no chart")
}

test "on 80 Sundays with the sample, a late absence moves no more than 1.2 on average" {
  set_time_limit(120s)
  usual = sample_places()
  var rng = random.new(1), total = 0
  for number in 0..80 {
    (before, told) = sunday(number, usual)
    var choir = copy before
    leaver = rng.choice(choir.present()) else panic("nobody is here")
    choir.singers[leaver.id - 1].is_away = true
    chart = late_chart(choir, told, usual: usual)
    expect gaps(chart) == [] and blocked_views(chart) == []
    total += moved(told, chart)
  }

  expect total <= 96
}

// Each chart with no gap and no blocked view that adds one singer to these places.
fn ways_to_join(choir: Choir, places: Places, id: Int) -> List<Chart> {
  choir.risers.places()
    .filter_map(place => {
      var more = copy places
      more[id] = place
      Chart.of(choir, more)
    })
    .filter(chart => gaps(chart) == [] and blocked_views(chart) == [])
}

test "on the sample, a latecomer gets the best empty place, or else just one makes room" {
  set_time_limit(120s)
  usual = sample_places()
  (before, told) = sunday(each(0..14), usual)
  for latecomer in before.away() {
    var choir = copy before
    choir.singers[latecomer.id - 1].is_away = false
    chart = late_chart(choir, told, usual: usual)
    ranks = ([chart] + ways_to_join(choir, told.places, latecomer.id)).map(way => {
      spot = way.spot_of(latecomer.id) else panic("no place")
      is_alone = latecomer.confidence == :unsure and supporters_of(way, spot) == []
      (moved(told, way), is_alone, choir.risers.steps_between(spot.place, usual[latecomer.id]))
    })

    expect gaps(chart) == [] and blocked_views(chart) == [] and ranks[0] == ranks.min()
    expect moved(told, chart) <= 1
  }
}
