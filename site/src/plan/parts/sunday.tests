import random
import ../../rules/review { gaps }
import ../drawn_plans { plan_of }
import ../sample { sample_choir }

test "an absence is closed up from the nearer end, and undone when the singer turns up" {
  var plan = plan_of(["Sue Sal Sam Ann Amy Abi"])
  usual = plan.chart()
  plan.set_away(2, true)
  expect movers(plan) == ["Sue to Floor, place 2"]
  plan.set_away(2, false)
  expect plan.chart() == usual
}

test "a pinned singer stays put on Sunday" {
  var plan = plan_of(["Sue Sal Sam Ann"])
  plan.pin(1)
  plan.set_away(2, true)
  expect movers(plan) == ["Sam to Floor, place 2", "Ann to Floor, place 3"]
}

test "a pin from one Sunday is gone by the next" {
  var plan = plan_of(["Sue Sal Sam Sky"])
  plan.set_away(4, true)
  plan.move(1, Place { row: 0, column: 1 })
  plan.set_away(4, false)
  plan.set_away(4, true)
  expect movers(plan) == [] and plan.seating().pins.is_empty()
}

test "a pin that an absence took out stays out for the day" {
  var plan = plan_of(["Sue Sal Sam Ann"])
  for id in [1, 3] { plan.pin(id) }
  for id in [4, 2] { plan.set_away(id, true) }
  plan.set_away(2, false)
  expect plan.today.pins.size == 1 and plan.usual.pins.size == 2
}

test "someone who turns up late gets their usual place back, while others are still away" {
  var plan = plan_of(["Sue Sal Sam Sky Sia"])
  for id in [2, 5] { plan.set_away(id, true) }
  plan.set_away(2, false)
  expect movers(plan) == []
}

fn check_no_gaps(seed: u32) {
  var rng = random.new(seed)
  var plan = Plan.of(crowded_choir(edit rng))
  for id in rng.sample(plan.choir.singers.map(singer => singer.id), 4) {
    plan.set_away(id, true)
    expect gaps(plan.chart() else panic("no chart")) == []
  }
}

test "whoever is away, the rest get a chart with no gaps" (seed: u32) {
  set_time_limit(120s)
  check_no_gaps(seed)
}

test "a gap is closed even if that takes singers from three sections" { check_no_gaps(3100202572) }

test "one absence doesn't rearrange the choir if it cuts a pinned singer off from their section" {
  var plan = Plan.of(sample_choir())

  // Theo is the only other tenor whom Isaac then touches.
  plan.move(25, Place { row: 1, column: 8 })
  plan.set_away(27, true)
  expect movers(plan).size <= 8 and plan.today.pins.keys() == [25]
}

test "wherever she has dragged someone, an absence from their section moves few singers" {
  set_time_limit(120s)
  var plan = Plan.of(sample_choir())
  dragged = plan.choir.singer(each(4, 20, 24, 32)) else panic("no such singer")
  plan.move(dragged.id, Place { row: each(1, 2, 3), column: each(1, 4, 8) })
  for singer in plan.choir.singers.filter(singer => singer.part == dragged.part) {
    var sunday = copy plan
    sunday.set_away(singer.id, true)
    expect movers(sunday).size <= 11 and sunday.today.pins.has(dragged.id)
  }
}

test "the order in which absences are marked makes no difference" {
  var first = Plan.of(sample_choir()), second = copy first
  for id in [4, 16, 25] { first.set_away(id, true) }
  for id in [25, 4, 16] { second.set_away(id, true) }
  expect first.chart() == second.chart()
}

test "those who are present get a chart even if the whole choir doesn't fit" {
  var plan = plan_of(["Sue Sal Sam"])
  plan.add([Singer { id: 0, name: "Ann", part: :alto, height: 160 }], :if_needed)
  expect plan.chart() is none
  plan.set_away(2, true)
  expect plan.chart()?.spots.size == 3 and plan.moves() is none
}

test "with no usual chart, one more absence still moves only a few" {
  var plan = Plan.of(Choir { ..sample_choir(), risers: Risers { rows: 4, columns: 8 } })
  for id in [1, 13] { plan.set_away(id, true) }
  before = plan.chart()?.places() else panic("no chart")
  plan.set_away(26, true)
  expect moves_since(before, plan.chart() else panic("no chart")).size <= 4
}
