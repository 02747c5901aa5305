// The helpers that the tests in parts/ share, and then the tests that span every subject.
import random
import ../rules/helpers { drawn }
import ../rules/singer { Confidence, Mobility, Part }
import ./drawn_plans { plan_of }

// The choir has been told to stand as it's drawn. Those in `away` weren't here, and have no usual
// places.
fn told_plan(rows: [Str], away: [Str] = [], formation: Formation = :side_by_side) -> Plan {
  (here, places) = drawn(rows, formation: formation)
  absent =
    drawn([away.join(" ")]).0.singers.map(it => Singer { ..it, id: it.id + 50, is_away: true })
  choir = Choir { ..here, singers: here.singers + absent }
  seating = Seating(places: places)
  Plan {
    choir,
    usual: seating,
    today: seating,
    told: Told.of(Chart.of(choir, places) else panic("no chart")),
  }
}

// Choirs other than the sample: 8 to 31 singers, on risers with little room to spare.
fn crowded_choir(edit rng: random.Rng) -> Choir {
  risers = Risers { rows: 2 + rng.below(3), columns: 5 + rng.below(4) }
  singers = List.filled_by(risers.capacity() - 1 - rng.below(2), id => Singer {
    id,
    name: "Singer {id}",
    part: Part.all[rng.below(4)],
    height: 150 + rng.below(45),
    confidence: Confidence.all[rng.below(3)],
    mobility: if id < 3 { Mobility.all[rng.below(3)] } else { :climbs },
  })

  Choir { singers, risers, formation: Formation.all[rng.below(4)] }
}

fn id_of(plan: Plan, name: Str) -> Int {
  plan.choir.singers.first_where(it => it.name == name)?.id else panic("no such singer")
}

fn movers(plan: Plan) -> List<Text> {
  (plan.moves() else panic("no moves")).map(
    move => "{move.spot.singer.name} to {move.spot.place.label()}"
  )
}

type Id = Int where 1 <= it <= 9
type Small = Int where 0 <= it <= 2

// Anything that she can do, for the tests that generate a whole sitting.
type Step =
  | add(Part, Mobility)
  | update(Id, Part, Mobility)
  | remove(Id)
  | set_away(Id, Bool)
  | end_day
  | move(Id, Small, Small)
  | pin(Id)
  | resize(Small, Small)
  | set_formation(Formation)
  | try_again(u8)
  | close_gaps
  | tell
  | mirror

type FewSteps = List<Step> where it.size <= 8

fn take_step(edit plan: Plan, step: Step, new_name: Str) {
  match step {
    :add(part, mobility) => {
      newcomers = [Singer { id: 0, name: new_name, part, height: 170, mobility }]
      if plan.choir.singers.size < 120 { return plan.add(newcomers, :if_needed) }
      expect plan.add(newcomers, :if_needed) fails TooManySingers {}
    }
    :update(id, part, mobility) =>
      plan.update(Singer { id, name: new_name, part, height: 150, mobility })
    :remove(id) => plan.remove(id)
    :set_away(id, is_away) => plan.set_away(id, is_away)
    :end_day => plan.end_day()
    :move(id, row, column) => plan.move(id, Place { row, column }) catch _ {}
    :pin(id) => plan.pin(id)
    :resize(rows, columns) =>
      plan.set_risers(Risers { ..plan.choir.risers, rows: rows + 1, columns: columns + 3 })
    :set_formation(formation) => plan.set_formation(formation)
    :try_again(seed) => plan.try_again(seed)
    :close_gaps => plan.close_gaps()
    :tell => plan.tell()
    :mirror => plan = flipped(plan)
  }
}

test "whatever she does, there's a chart that keeps the pins, unless there can't be" (
  steps: List<Step>,
) {
  set_time_limit(120s)
  var plan = plan_of(["Seth Sue Ann! Tom_", "Sal Amy? Abi Ben"])
  for at, step in steps {
    take_step(edit plan, step, "Singer {at}")
    expect read_plan(json.encode(plan)) == plan
    if plan.chart() is some(chart) {
      expect chart.spots.all(
        spot => (plan.seating().pins.get(spot.singer.id) else spot.place) == spot.place
      )
    } else {
      expect Plan.of(plan.choir).chart() is none
    }
  }
}

test "whatever she does, nobody is moved or unpinned except to make a chart" (steps: List<Step>) {
  set_time_limit(120s)
  var plan = plan_of(["Seth Sue Ann! Tom_", "Sal Amy? Abi Ben"])
  for id in [2, 4, 5, 8] { plan.pin(id) }
  for at, step in steps {
    var usual = copy plan.usual, shown = copy plan.seating()
    take_step(edit plan, step, "Singer {at}")
    if step is :remove(id) {
      usual.forget(id)
      shown.forget(id)
    }

    expect plan.usual_chart() is not none
      or (plan.usual.places, plan.usual.pins) == (usual.places, usual.pins)
    expect plan.chart() is not none
      or not plan.has_own_chart()
      or (plan.today.places, plan.today.pins) == (shown.places, shown.pins)
  }
}
