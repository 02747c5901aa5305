import ../../rules/helpers { rows_of }
import ../../rules/review { gaps }
import ../drawn_plans { plan_of }
import ../sample { sample_choir }

test "a move on Sunday lasts through the next absence, but not past the day" {
  var plan = plan_of(["Sue Sal Sam Sky Sia"])
  usual = plan.chart()
  plan.set_away(5, true)
  plan.move(1, Place { row: 0, column: 1 })
  plan.set_away(4, true)
  expect movers(plan).has("Sue to Floor, place 2")
  plan.end_day()
  expect plan.chart() == usual and plan.seating().pins.is_empty()
}

test "Sunday spends no moves on the sections' order" {
  var plan = plan_of(["Ben Tom Ann Sue Sal"])
  plan.set_away(5, true)
  plan.try_again(2)
  expect movers(plan) == []
}

test "trying again on Sunday keeps the day's pins, however hard they were to arrange" {
  var plan = Plan.of(sample_choir())
  plan.set_away(11, true)
  for (id, row, column) in [(22, 2, 3), (15, 0, 7), (17, 1, 0)] {
    plan.move(id, Place { row, column })
  }

  for seed in 1..=3 {
    plan.try_again(seed)
    expect plan.today.pins.keys().sorted() == [15, 17, 22]
  }
}

test "trying again on Sunday finds another small adjustment" {
  var plan = Plan.of(sample_choir())
  for id in [1, 15, 25, 11, 29, 19] { plan.set_away(id, true) }
  var lists = Set.of([movers(plan)])
  for seed in 2..=6 {
    plan.try_again(seed)
    lists.add(movers(plan))
  }

  expect lists.size >= 3 and lists.all(list => list.size <= 14)
}

test "on Sunday, Close up closes the gap that a pin had kept open, wherever it is" {
  var plan = plan_of(["Sue Sal Sam Sky Sia Sol"])
  for id in [1, 6] { plan.pin(id) }
  plan.set_formation(:mixed)
  plan.set_away(each(2..=5), true)
  (freed, kept) = each((1, 6), (6, 1))
  plan.unpin(freed)
  expect gaps(plan.chart() else panic("no chart")).size == 1
  plan.close_gaps()
  expect gaps(plan.chart() else panic("no chart")) == [] and plan.today.pins.keys() == [kept]
}

test "once they've been told, Try again stays as near to the told chart" {
  var plan = Plan.of(sample_choir())
  for id in [1, 15, 25, 11, 29, 19] { plan.set_away(id, true) }
  plan.tell()
  told = plan.told?.places else panic("not told")
  plan.set_away(20, true)
  for seed in 2..=6 {
    plan.try_again(seed)
    expect moves_since(told, plan.chart() else panic("no chart")).size <= 3
  }
}

test "a move that needs others to shift shifts as few as it can from the told chart" {
  var plan = told_plan(["Sue Sal Sam Sky Ann Amy"])
  plan.move(id_of(plan, "Sal"), Place { row: 0, column: 2 })
  plan.unpin_all()
  plan.move(id_of(plan, "Amy"), Place { row: 0, column: 0 })
  expect rows_of(plan.chart())[0].starts_with("Amy Ann Sam Sky")
}
