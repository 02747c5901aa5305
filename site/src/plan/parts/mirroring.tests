import random
import ../../rules/helpers { drawn, rows_of }
import ../../rules/review { gaps, unsupported }
import ../../rules/sight { blocked_views }
import ../drawn_plans { plan_of }
import ../sample { sample_choir }

// Who can't see her, who has no strong neighbor, and how many gaps there are.
fn faults(plan: Plan) -> (List<Singer>, List<Singer>, Int) {
  chart = plan.chart() else panic("no chart")
  hidden = blocked_views(chart).map(view => view.viewer.singer)
  (hidden, unsupported(chart).map(spot => spot.singer), gaps(chart).size)
}

test "mirroring keeps a section together that only touches across a shoulder" {
  var plan = plan_of([". Sue Ann", "Sal Amy ."])
  plan.pin(id_of(plan, "Sal"))
  plan.set_mirrored(true)
  expect rows_of(plan.chart()) == ["Ann Sue .", ". Amy Sal"]
  expect plan.usual.pins.values() == [Place { row: 1, column: 2 }]
}

test "a mirrored chart has the same faults, if she stands at the matching spot" (
  seed: u32,
  director: Director,
) {
  set_time_limit(120s)
  var rng = random.new(seed)
  var plan = Plan.of(crowded_choir(edit rng))
  plan.set_director(director)
  var other = flipped(plan)
  other.set_director(Director { ..director, across: -director.across })
  expect other.choir.risers.is_mirrored and faults(other) == faults(plan)
}

test "whenever she may mirror, it reverses each row, and doing it twice changes nothing" (
  steps: List<Step>,
) {
  set_time_limit(120s)
  var plan = plan_of(["Seth Sue Ann! Tom_", "Sal Amy? Abi Ben"])
  for id in [2, 8] { plan.pin(id) }
  for at, step in steps {
    take_step(edit plan, step, "Singer{at}")
    once = flipped(plan)
    expect flipped(once) == plan
    if plan.has_own_chart() or plan.chart() is none or plan.choir.singers.is_empty() {
      expect once == plan
    } else {
      expect once.usual.pins.keys() == plan.usual.pins.keys()
      expect rows_of(once.chart()).map(row => row.words().list())
        == rows_of(plan.chart()).map(row => row.words().list().reversed())
    }
  }
}

test "a pin that was saved off the risers, for nobody in the choir, doesn't stop mirroring" {
  (choir, places) = drawn(["Sue Sal Ann"])
  pins = Places.of_pairs([(99, Place { row: 0, column: 19 })])
  plan = Plan(choir, usual: Seating(places: places, pins: pins))
  expect rows_of(flipped(plan).chart()) == ["Ann Sal Sue"] and flipped(flipped(plan)) == plan
}

test "any one absence from the mirrored sample is closed up by at most four moves" {
  set_time_limit(120s)
  usual = flipped(Plan.of(sample_choir()))
  for singer in usual.choir.singers {
    var plan = copy usual
    plan.set_away(singer.id, true)
    (hidden, _, gap_count) = faults(plan)
    expect hidden == [] and gap_count == 0 and movers(plan).size <= 4
  }
}
