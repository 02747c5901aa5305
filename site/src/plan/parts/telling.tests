import ../../rules/helpers { rows_of }
import ../drawn_plans { plan_of }

test "there's nothing to tell unless today has a chart of its own" {
  var plan = plan_of(["Sue Sal Sam Sky Sia"])
  plan.tell()
  expect plan.told is none
  plan.set_risers(Risers { rows: 1, columns: 3 })
  plan.set_away(1, true)
  plan.tell()
  expect plan.told is none
}

test "a late absence is closed up from where they were told to stand" {
  var plan = plan_of(["Sue Sal Sam Sky Sia Sol"])
  plan.set_away(2, true)
  plan.move(1, Place { row: 0, column: 5 })
  plan.unpin(1)
  plan.tell()
  expect rows_of(plan.chart()) == [". Sol Sam Sky Sia Sue"]
  plan.set_away(5, true)
  expect rows_of(plan.chart()) == [". Sol Sam Sky Sue ."]
}

test "once they've been told, the day's chart and pins outlast the last absence" {
  var plan = plan_of(["Sue Sal Sam Sky"])
  usual = copy plan.usual
  plan.set_away(2, true)
  plan.tell()
  plan.set_away(2, false)
  plan.pin(2)
  plan.set_away(4, true)
  expect rows_of(plan.chart()) == ["Sal Sue Sam ."]
    and plan.today.pins.keys() == [2]
    and plan.usual == usual
  plan.end_day()
  expect rows_of(plan.chart()) == ["Sue Sal Sam Sky"]
    and plan.seating().pins.is_empty()
    and plan.told is none
}

test "the told places return exactly, even with a gap that could be closed" {
  var plan = told_plan(["Sue Sal . Ann Amy Abi"], away: ["Sky"])
  id = id_of(plan, each("Sue", "Amy", "Sky"))
  is_away = plan.choir.singer(id)?.is_away == true
  for mark in [not is_away, is_away] { plan.set_away(id, mark) }
  expect rows_of(plan.chart()) == ["Sue Sal . Ann Amy Abi"]
  plan.try_again(each(1, 2))
  expect rows_of(plan.chart()) == ["Sue Sal . Ann Amy Abi"]
}

test "a gap that they were told is left alone until she closes it up" {
  var plan = told_plan(["Sue . Ann Amy Abi"])
  plan.set_away(id_of(plan, "Abi"), true)
  expect rows_of(plan.chart()) == ["Sue . Ann Amy ."]
  plan.close_gaps()
  expect rows_of(plan.chart()) == [". Sue Ann Amy ."]
}

test "a latecomer fills the gap that a late absence left, though their usual place is empty" {
  var plan = plan_of(["Sue Sal Sam Sky Sia"])
  plan.set_away(1, true)
  plan.tell()
  plan.set_away(4, true)
  plan.set_away(1, false)
  expect rows_of(plan.chart()) == [". Sal Sam Sue Sia"]
}

test "a late absence that cuts off a pin takes it out, and moves as few as it then can" {
  var plan = told_plan(["Sue Sal Sam Ann"])
  for id in [1, 3] { plan.pin(id) }
  plan.set_away(2, true)
  expect rows_of(plan.chart()) == [". Sue Sam Ann"] and plan.today.pins.keys() == [3]
  plan.set_away(2, false)
  expect rows_of(plan.chart()) == ["Sue Sal Sam Ann"]
}
