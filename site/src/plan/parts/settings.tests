import ../../rules/helpers { rows_of }
import ../drawn_plans { plan_of }
import ../sample { sample_choir }

// What a change of formation would make of this seating, if it came with the step.
fn afresh(last: Seating, choir: Choir, step: Step) -> Seating {
  var seating = Seating(places: last.places, pins: last.pins)
  if step is :remove(id) { seating.forget(id) }
  seating.refit(choir, :afresh, seed: if step is :try_again(seed) { seed } else { 1 })
  seating
}

test "risers of another size get everyone arranged afresh" {
  var plan = plan_of(["Ben Ann Sue"])
  plan.set_risers(Risers { rows: 1, columns: 4 })
  spots = plan.chart()?.spots else panic("no chart")
  expect spots.sorted_by(spot => spot.place.column).map(spot => spot.singer.name)
    == ["Sue", "Ann", "Ben"]
}

test "most pins from a mixed formation outlast a change to sections, on small risers or large" {
  set_time_limit(120s)
  risers = Risers { rows: 4, columns: each(10, 13) }
  var plan = Plan.of(Choir { ..sample_choir(), risers, formation: :mixed })
  for at in 0..11 { plan.pin(1 + 3 * at) }
  plan.set_formation(:side_by_side)
  expect plan.chart() is not none and 8 <= plan.usual.pins.size < 11
}

test "her last chart comes back on any risers that it fits, even if some were away meanwhile" {
  var plan = plan_of(["Ben Tom Ann Sue", "Bob Tim Amy Sal"])
  plan.pin(8)
  usual = copy plan.usual
  for id in 0..each(0, 1, 5) { plan.set_away(id + 1, true) }
  plan.set_risers(Risers { rows: 1, columns: 4 })
  plan.try_again(7)
  plan.set_risers(Risers { rows: 2, columns: 3 })
  plan = read_plan(json.encode(plan)) else panic("unreadable")
  plan.set_risers(Risers { rows: each(2, 3), columns: each(4, 5) })
  expect plan.usual == usual and plan.moves() is not none
}

test "risers that have room for the choir, but not for her last chart, get a new one" {
  var plan = plan_of(["Ben Tom .", "Bob Tim ."])
  plan.set_risers(Risers { rows: 1, columns: 3 })
  plan.set_risers(Risers { rows: 1, columns: 4 })
  spots = plan.chart()?.spots else panic("no chart")
  expect spots.sorted_by(spot => spot.place.column).map(spot => spot.singer.part)
    == [:tenor, :tenor, :bass, :bass]
}

test "however a chart comes back, it's a fresh one if the last was made in another formation" (
  is_resized: Bool,
  chosen: Formation,
  steps: FewSteps,
) {
  set_time_limit(120s)
  var plan = plan_of(["Ben Tom Ann! Sue", "Bob Tim Amy? Sal"])
  plan.pin(3)
  var usual_made_in = plan.choir.formation, today_made_in = plan.choir.formation
  no_room = if is_resized { Step.resize(1, 0) } else { Step.add(:alto, :climbs) }
  for at, step in [no_room, :set_formation(chosen)] + steps {
    before = copy plan
    if not before.has_own_chart() { today_made_in = usual_made_in }
    take_step(edit plan, step, "Singer {at}")
    plan = read_plan(json.encode(plan)) else panic("unreadable")
    formation = plan.choir.formation
    if plan.has_own_chart() and plan.chart() is not none {
      if today_made_in != formation and plan.usual_chart() is none {
        expect plan.today == afresh(before.seating(), plan.choir, step)
      }

      today_made_in = formation
    }

    everyone = plan.usual_chart()?.choir else continue
    if usual_made_in != formation {
      expect plan.usual == afresh(before.usual, everyone, step)
    } else if before.usual_chart() is none and step is :resize(_, _) | :set_formation(_) {
      expect plan.usual == before.usual or Chart.of(everyone, before.usual.places) is none
    }

    usual_made_in = formation
  }
}

test "those who are here get the formation that was chosen while the whole choir didn't fit" {
  var plan = plan_of(["Sue Ann Tom Ben"])
  plan.add([Singer { id: 0, name: "Sal", part: :soprano, height: 165 }], :if_needed)
  plan.set_formation(:low_in_middle)
  plan.set_away(id_of(plan, "Sal"), true)
  expect rows_of(plan.chart()) == ["Sue Ben Tom Ann"]
}

test "going back from a formation for which no chart was found brings back her last one" {
  var saved = plan_of(["Ben Ann Sue"]).stand_in()
  saved.choir.formation = :low_in_middle
  saved.usual.change_formation(:side_by_side, :low_in_middle)
  var plan = Plan.from_stand_in(saved) else panic("unreadable")
  expect plan.chart() is none
  plan.set_formation(:side_by_side)
  expect rows_of(plan.chart()) == ["Ben Ann Sue"]
}
