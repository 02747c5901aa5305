import ../../rules/helpers { rows_of }
import ../drawn_plans { plan_of }

test "a change to the choir on Sunday reaches today's chart and the usual one" {
  var plan = plan_of(["Sue Sal Sky .", "Sam . . ."])
  plan.set_away(1, true)
  plan.update(Singer { id: 4, name: "Sam", part: :soprano, height: 165, mobility: :chair })
  expect plan.chart()?.spot_of(4)?.place.row == 0 and plan.chart()?.spots.size == 3
  plan.end_day()
  expect plan.chart()?.spot_of(4)?.place.row == 0 and plan.chart()?.spots.size == 4
}

test "a newcomer on Sunday joins at their usual place, so that nobody else has to move" {
  (row, away, free) = each(("Sue Sal Sam .", 1, 3), (". Sue Sal Sam", 3, 0))
  var plan = plan_of([row])
  plan.set_away(away, true)
  plan.add([Singer { id: 0, name: "Sky", part: :soprano, height: 160 }], :if_needed)
  expect movers(plan) == ["Sky to Floor, place {free + 1}"]
}

test "a visitor who only fits while someone is away still joins from the day's list" {
  var plan = plan_of(["Sue Sal Sam"])
  plan.set_away(2, true)
  plan.add([Singer { id: 0, name: "Ann", part: :alto, height: 160 }], :if_needed)
  expect plan.usual_chart() is none
  expect movers(plan) == ["Sam to Floor, place 2", "Ann to Floor, place 3"]
}

test "editing someone who's away leaves them away, and moves nobody" {
  var plan = plan_of(["Sue Sal Sam . Ann"])
  plan.set_away(1, true)
  before = copy plan
  plan.update(Singer { id: 1, name: "Susan", part: :soprano, height: 150 })
  expect plan.choir.away().map(singer => singer.name) == ["Susan"]
  expect plan.usual == before.usual and plan.today == before.today
}

test "an edit that needs a move is adjusted from the told chart, and so is taking it back" {
  var plan = told_plan(["Sue Sal Sam", "Sky Sia Sol"])
  sky = copy plan.choir.singers[3]
  plan.update(Singer { ..sky, mobility: :no_steps })
  expect plan.today.places[sky.id].row == 0 and plan.usual.places[sky.id].row == 0
  plan.update(sky)
  expect rows_of(plan.chart()) == ["Sue Sal Sam", "Sky Sia Sol"]
}

test "a new name, or a change to someone who's away, moves nobody who has been told" {
  var plan = told_plan(["Sue Sal Sam Sky"], away: ["Ann", "Amy"])
  plan.move(1, Place { row: 0, column: 1 })
  plan.unpin(1)
  plan.update(Singer { id: 4, name: "Sia", part: :soprano, height: 150 })
  plan.update(Singer { id: id_of(plan, "Ann"), name: "Ann", part: :bass, height: 150 })
  plan.remove(id_of(plan, "Amy"))
  expect rows_of(plan.chart()) == ["Sal Sue Sam Sia"]
}

test "the gap that's left by someone who's removed is closed" {
  var plan = told_plan(["Sue Sal Sam Sky"])
  plan.remove(id_of(plan, "Sam"))
  expect rows_of(plan.chart()) == ["Sue Sal Sky ."]
}
