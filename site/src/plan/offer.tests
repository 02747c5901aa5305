import random
import ../rules/helpers { drawn }
import ../rules/risers { Place }
import ../rules/told { Told }
import ./plan { SavedPlan }
import ./sample { sample_choir }
import ./seating { Seating }

fn move_count(plan: Plan) -> Int { plan.moves()?.size else panic("no moves") }

// What she'd find by taking out the pin herself, and marking the absence again.
fn moves_without(take plan: Plan, pinned: Int, away: Int) -> Int {
  plan.unpin(pinned)
  plan.set_away(away, true)
  move_count(plan)
}

test "whoever is away, the offer is the best that she could find by trying each pin herself" {
  set_time_limit(5m)

  // Drags at random seldom make a long list, so each choir starts with two that can.
  var awkward = Plan.of(sample_choir()), rng = random.new(1), offered = 0
  awkward.move(5, Place { row: 2, column: 7 })
  awkward.move(9, Place { row: 0, column: 2 })
  for _ in 0..4 {
    var usual = copy awkward
    to = rng.choice(usual.choir.risers.places()) else panic("no places")
    usual.move(1 + rng.below(34), to) catch _ {}

    for away in 1..=11 {
      var plan = copy usual
      plan.set_away(away, true)
      fewest = plan.today.pins.keys().map(id => moves_without(plan, id, away)).min()
      is_due = move_count(plan) >= 10 and fewest is some(count) and 2 * count <= move_count(plan)
      expect best_offer(plan)?.move_count == if is_due { fewest } else { none }
      if is_due { offered += 1 }
    }
  }

  expect offered >= 3
}

// A row of 20, whose first is pinned, and in which `count` have changed places today. Some are away
// from its middle, and one move would do for each.
fn row_with_moves(count: Int, away: Int) -> Plan {
  (choir, places) = drawn([List.filled_by(20, at => "S{at}").join(" ")], formation: :mixed)
  pins = places.filter((id, _) => id == 1)
  var saved = SavedPlan { choir, usual: Seating(places: places, pins: pins) }, today = copy places
  for at in 0..away { saved.choir.singers[7 + at].is_away = true }
  movers = saved.choir.present().reversed()
  for at in 0..count { today[movers[at].id] = places[movers[(at + 1) % count].id] }
  saved.today = Seating(places: today, pins: pins)
  Plan.from_stand_in(saved) else panic("unreadable")
}

test "an offer needs a list of ten moves, and has to halve it" {
  expect best_offer(row_with_moves(9, 1)) is none
  expect best_offer(row_with_moves(10, 1))?.move_count == 1
  expect best_offer(row_with_moves(11, 6)) is none
  expect best_offer(row_with_moves(12, 6))?.move_count == 6
}

test "once they've been told, an offer goes by what's new, and counts those who join" {
  var plan = row_with_moves(12, 2)
  plan.tell()
  expect plan.moves_since_day_start()?.size == 12 and best_offer(plan) is none

  // The first wasn't on the told chart, and nine others have traded places since.
  var saved = row_with_moves(9, 0).stand_in()
  saved.told = Told { places: saved.usual.places.filter((id, _) => id != 1), gaps: [] }
  plan = Plan.from_stand_in(saved) else panic("unreadable")
  offer = best_offer(plan) else panic("no offer")
  expect move_count(plan) == 10 and offer.move_count == 1 and offer.after.told == plan.told
}
