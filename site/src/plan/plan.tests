import random
import ../rules/chart { Places }
import ../rules/helpers { drawn, rows_of }
import ../rules/review { gaps, unsupported }
import ../rules/sight { blocked_views }
import ../rules/singer { Confidence, Mobility, Part }
import ./drawn_plans { plan_of }
import ./sample { sample_choir }

fn movers(plan: Plan) -> List<Text> {
  (plan.moves() else panic("no moves")).map(
    move => "{move.spot.singer.name} to {move.spot.place.label()}"
  )
}

test "an absence is closed up from the nearer end, and undone when the singer turns up" {
  var plan = plan_of(["Sue Sal Sam Ann Amy Abi"])
  usual = plan.chart()
  plan.set_away(2, true)
  expect movers(plan) == ["Sue to Floor, place 2"]
  plan.set_away(2, false)
  expect plan.chart() == usual
}

test "Sunday spends no moves on the sections' order" {
  var plan = plan_of(["Ben Tom Ann Sue Sal"])
  plan.set_away(5, true)
  plan.try_again(2)
  expect movers(plan) == []
}

test "a pinned singer stays put on Sunday" {
  var plan = plan_of(["Sue Sal Sam Ann"])
  plan.pin(1)
  plan.set_away(2, true)
  expect movers(plan) == ["Sam to Floor, place 2", "Ann to Floor, place 3"]
}

test "a move on Sunday lasts through the next absence, but not past the day" {
  var plan = plan_of(["Sue Sal Sam Sky Sia"])
  usual = plan.chart()
  plan.set_away(5, true)
  plan.move(1, Place { row: 0, column: 1 })
  plan.set_away(4, true)
  expect movers(plan).has("Sue to Floor, place 2")
  plan.end_day()
  expect plan.chart() == usual and plan.seating().pins.is_empty()
}

test "trying again on Sunday keeps the day's pins, however hard they were to arrange" {
  var plan = Plan.of(sample_choir())
  plan.set_away(11, true)
  for (id, row, column) in [(22, 2, 3), (15, 0, 7), (17, 1, 0)] {
    plan.move(id, Place { row, column })
  }

  for seed in 1..=3 {
    plan.try_again(seed)
    expect plan.today.pins.keys().sorted() == [15, 17, 22]
  }
}

test "trying again on Sunday finds another small adjustment" {
  var plan = Plan.of(sample_choir())
  for id in [1, 15, 25, 11, 29, 19] { plan.set_away(id, true) }
  var lists = Set.of([movers(plan)])
  for seed in 2..=6 {
    plan.try_again(seed)
    lists.add(movers(plan))
  }

  expect lists.size >= 3 and lists.all(list => list.size <= 14)
}

test "on Sunday, Close up closes the gap that a pin had kept open, wherever it is" {
  var plan = plan_of(["Sue Sal Sam Sky Sia Sol"])
  for id in [1, 6] { plan.pin(id) }
  plan.set_formation(:mixed)
  plan.set_away(each(2..=5), true)
  (freed, kept) = each((1, 6), (6, 1))
  plan.unpin(freed)
  expect gaps(plan.chart() else panic("no chart")).size == 1
  plan.close_gaps()
  expect gaps(plan.chart() else panic("no chart")) == [] and plan.today.pins.keys() == [kept]
}

test "a pin from one Sunday is gone by the next" {
  var plan = plan_of(["Sue Sal Sam Sky"])
  plan.set_away(4, true)
  plan.move(1, Place { row: 0, column: 1 })
  plan.set_away(4, false)
  plan.set_away(4, true)
  expect movers(plan) == [] and plan.seating().pins.is_empty()
}

test "a pin that an absence took out stays out for the day" {
  var plan = plan_of(["Sue Sal Sam Ann"])
  for id in [1, 3] { plan.pin(id) }
  for id in [4, 2] { plan.set_away(id, true) }
  plan.set_away(2, false)
  expect plan.today.pins.size == 1 and plan.usual.pins.size == 2
}

test "someone who turns up late gets their usual place back, while others are still away" {
  var plan = plan_of(["Sue Sal Sam Sky Sia"])
  for id in [2, 5] { plan.set_away(id, true) }
  plan.set_away(2, false)
  expect movers(plan) == []
}

test "a change to the choir on Sunday reaches today's chart and the usual one" {
  var plan = plan_of(["Sue Sal Sky .", "Sam . . ."])
  plan.set_away(1, true)
  plan.update(Singer { id: 4, name: "Sam", part: :soprano, height: 165, mobility: :chair })
  expect plan.chart()?.spot_of(4)?.place.row == 0 and plan.chart()?.spots.size == 3
  plan.end_day()
  expect plan.chart()?.spot_of(4)?.place.row == 0 and plan.chart()?.spots.size == 4
}

test "a newcomer on Sunday joins at their usual place, so that nobody else has to move" {
  (row, away, free) = each(("Sue Sal Sam .", 1, 3), (". Sue Sal Sam", 3, 0))
  var plan = plan_of([row])
  plan.set_away(away, true)
  plan.add([Singer { id: 0, name: "Sky", part: :soprano, height: 160 }], :if_needed)
  expect movers(plan) == ["Sky to Floor, place {free + 1}"]
}

test "a visitor who only fits while someone is away still joins from the day's list" {
  var plan = plan_of(["Sue Sal Sam"])
  plan.set_away(2, true)
  plan.add([Singer { id: 0, name: "Ann", part: :alto, height: 160 }], :if_needed)
  expect plan.usual_chart() is none
  expect movers(plan) == ["Sam to Floor, place 2", "Ann to Floor, place 3"]
}

test "risers of another size get everyone arranged afresh" {
  var plan = plan_of(["Ben Ann Sue"])
  plan.set_risers(Risers { rows: 1, columns: 4 })
  spots = plan.chart()?.spots else panic("no chart")
  expect spots.sorted_by(spot => spot.place.column).map(spot => spot.singer.name)
    == ["Sue", "Ann", "Ben"]
}

test "most pins from a mixed formation outlast a change to sections, on small risers or large" {
  set_time_limit(120s)
  risers = Risers { rows: 4, columns: each(10, 13) }
  var plan = Plan.of(Choir { ..sample_choir(), risers, formation: :mixed })
  for at in 0..11 { plan.pin(1 + 3 * at) }
  plan.set_formation(:side_by_side)
  expect plan.chart() is not none and 8 <= plan.usual.pins.size < 11
}

test "a choir can have 120 singers, and no more" {
  var plan = plan_of(["Sue . ."])
  altos = List.filled_by(120, id => Singer { id, name: "Alto {id}", part: :alto, height: 160 })
  plan.add(altos[1..], :if_needed)
  expect plan.add(altos[..1], :if_needed) fails TooManySingers {}
  expect read_plan(json.encode(plan))?.choir.singers.size == 120
  expect not is_sound(plan.choir.singers + altos[..1])
}

test "editing someone who's away leaves them away, and moves nobody" {
  var plan = plan_of(["Sue Sal Sam . Ann"])
  plan.set_away(1, true)
  before = copy plan
  plan.update(Singer { id: 1, name: "Susan", part: :soprano, height: 150 })
  expect plan.choir.away().map(singer => singer.name) == ["Susan"]
  expect plan.usual == before.usual and plan.today == before.today
}

test "someone who leaves takes their pin along, and their gap is closed from the nearer end" {
  var plan = plan_of(["Sue Sal Sam Ann Amy Abi"])
  plan.pin(2)
  plan.remove(2)
  expect plan.chart()?.spots.map(spot => spot.place.column) == [1, 2, 3, 4, 5]
  plan.add([Singer { id: 0, name: "Sky", part: :soprano, height: 160 }], :if_needed)
  expect plan.usual.pins.is_empty() and plan.chart()?.spot_of(2)?.place.column == 0
}

// Choirs other than the sample: 8 to 31 singers, on risers with little room to spare.
fn crowded_choir(edit rng: random.Rng) -> Choir {
  risers = Risers { rows: 2 + rng.below(3), columns: 5 + rng.below(4) }
  singers = List.filled_by(risers.capacity() - 1 - rng.below(2), id => Singer {
    id,
    name: "Singer {id}",
    part: Part.all[rng.below(4)],
    height: 150 + rng.below(45),
    confidence: Confidence.all[rng.below(3)],
    mobility: if id < 3 { Mobility.all[rng.below(3)] } else { :climbs },
  })

  Choir { singers, risers, formation: Formation.all[rng.below(4)] }
}

fn check_no_gaps(seed: u32) {
  var rng = random.new(seed)
  var plan = Plan.of(crowded_choir(edit rng))
  for id in rng.sample(plan.choir.singers.map(singer => singer.id), 4) {
    plan.set_away(id, true)
    expect gaps(plan.chart() else panic("no chart")) == []
  }
}

test "whoever is away, the rest get a chart with no gaps" (seed: u32) {
  set_time_limit(120s)
  check_no_gaps(seed)
}

test "a gap is closed even if that takes singers from three sections" { check_no_gaps(3100202572) }

test "one absence doesn't rearrange the choir if it cuts a pinned singer off from their section" {
  var plan = Plan.of(sample_choir())

  // Theo is the only other tenor whom Isaac then touches.
  plan.move(25, Place { row: 1, column: 8 })
  plan.set_away(27, true)
  expect movers(plan).size <= 8 and plan.today.pins.keys() == [25]
}

test "wherever she has dragged someone, an absence from their section moves few singers" {
  set_time_limit(120s)
  var plan = Plan.of(sample_choir())
  dragged = plan.choir.singer(each(4, 20, 24, 32)) else panic("no such singer")
  plan.move(dragged.id, Place { row: each(1, 2, 3), column: each(1, 4, 8) })
  for singer in plan.choir.singers.filter(singer => singer.part == dragged.part) {
    var sunday = copy plan
    sunday.set_away(singer.id, true)
    expect movers(sunday).size <= 11 and sunday.today.pins.has(dragged.id)
  }
}

test "the order in which absences are marked makes no difference" {
  var first = Plan.of(sample_choir()), second = copy first
  for id in [4, 16, 25] { first.set_away(id, true) }
  for id in [25, 4, 16] { second.set_away(id, true) }
  expect first.chart() == second.chart()
}

test "those who are present get a chart even if the whole choir doesn't fit" {
  var plan = plan_of(["Sue Sal Sam"])
  plan.add([Singer { id: 0, name: "Ann", part: :alto, height: 160 }], :if_needed)
  expect plan.chart() is none
  plan.set_away(2, true)
  expect plan.chart()?.spots.size == 3 and plan.moves() is none
}

test "with no usual chart, one more absence still moves only a few" {
  var plan = Plan.of(Choir { ..sample_choir(), risers: Risers { rows: 4, columns: 8 } })
  for id in [1, 13] { plan.set_away(id, true) }
  before = plan.chart()?.places() else panic("no chart")
  plan.set_away(26, true)
  expect moves_since(before, plan.chart() else panic("no chart")).size <= 4
}

test "a plan reads back as it was saved, but not with an id used twice" {
  var plan = plan_of(["Sue Sal Sam"])
  plan.pin(2)
  expect read_plan(json.encode(plan)) == plan
  expect read_plan(json.encode(plan).replace(`"id":1`, `"id":2`)) is none
}

test "a saved plan isn't read if a name is blank or is used twice" {
  saved = json.encode(plan_of(["Sue Sal Sam"])).replace("Sue", "Zoë Hart")
  expect read_plan(saved.replace("Sal", "Zoe Hart")) is not none
  name = each("", "  ", "Zoë Hart", "ZOË HART", " Zoë  Hart", "Zoe\u{308} Hart")
  expect read_plan(saved.replace("Sal", name)) is none
}

test "no change can give a singer a blank name, or someone else's" {
  var plan = plan_of(["Sue Sal ."])
  singer = Singer { id: 2, name: each(" ", "sue"), part: :alto, height: 160 }
  expect plan.add([singer], :if_needed) fails BadName {}
  expect plan.update(singer) fails BadName {}
  ann = Singer { ..singer, name: "Ann" }
  expect plan.add([ann, ann], :if_needed) fails BadName {}
  expect plan == plan_of(["Sue Sal ."])
}

test "a plan still reads back after a newcomer joins the largest id that can be read" {
  saved = json.encode(plan_of(["Sue . ."])).replace(`"id":1`, `"id":999999999`)
  var plan = read_plan(saved) else panic("unreadable")
  plan.add([Singer { id: 0, name: "Ann", part: :alto, height: 160 }], :if_needed)
  expect read_plan(json.encode(plan)) == plan
}

// The first release saved this, with Sal away, Sue pinned, and Ann pinned for the day.
const first_saved = `{"choir":{"singers":[{"id":1,"name":"Sue","part":"soprano","height":165,"confidence":"steady","mobility":"climbs","is_away":false},{"id":2,"name":"Sal","part":"soprano","height":165,"confidence":"steady","mobility":"climbs","is_away":true},{"id":3,"name":"Ann","part":"alto","height":165,"confidence":"steady","mobility":"climbs","is_away":false}],"risers":{"rows":1,"columns":3,"rise":20,"is_curved":false},"director":{"across":0,"distance":320,"podium":0,"height":165},"formation":"side_by_side"},"usual":{"places":[[1,{"row":0,"column":0}],[2,{"row":0,"column":1}],[3,{"row":0,"column":2}]],"pins":[[1,{"row":0,"column":0}]]},"today":{"places":[[1,{"row":0,"column":0}],[3,{"row":0,"column":1}]],"pins":[[1,{"row":0,"column":0}],[3,{"row":0,"column":1}]]}}`

test "what the first release saved is read, and is written back the same, and not mirrored" {
  plan = read_plan(first_saved) else panic("unreadable")
  expect movers(plan) == ["Ann to Floor, place 2"]
  expect plan.usual.pins.keys() == [1] and plan.today.pins.keys() == [1, 3]
  expect json.encode(plan)
    == first_saved.replace(`"is_curved":false`, `"is_curved":false,"is_mirrored":false`)
}

test "a Sunday that an earlier release saved starts from the usual chart that it has" {
  var plan = read_plan(first_saved) else panic("unreadable")
  plan.update(Singer { id: 3, name: "Ann", part: :soprano, height: 165 })
  plan.update(Singer { id: 2, name: "Sal", part: :bass, height: 165 })
  expect plan.usual.places[3].column == 1 and movers(plan) == ["Ann to Floor, place 2"]
}

test "a saved pin that isn't where its singer stands is left out" {
  stray = first_saved.replace(`[3,{"row":0,"column":1}]]}}`, `[3,{"row":0,"column":2}]]}}`)
  plan = read_plan(stray) else panic("unreadable")
  expect movers(plan) == ["Ann to Floor, place 2"] and plan.today.pins.keys() == [1]
}

type Id = Int where 1 <= it <= 9
type Small = Int where 0 <= it <= 2

type Step =
  | add(Part, Mobility)
  | update(Id, Part, Mobility)
  | remove(Id)
  | set_away(Id, Bool)
  | end_day
  | move(Id, Small, Small)
  | pin(Id)
  | resize(Small, Small)
  | set_formation(Formation)
  | try_again(u8)
  | close_gaps
  | tell
  | mirror

type FewSteps = List<Step> where it.size <= 8

fn take_step(edit plan: Plan, step: Step, new_name: Str) {
  match step {
    :add(part, mobility) => {
      newcomers = [Singer { id: 0, name: new_name, part, height: 170, mobility }]
      if plan.choir.singers.size < 120 { return plan.add(newcomers, :if_needed) }
      expect plan.add(newcomers, :if_needed) fails TooManySingers {}
    }
    :update(id, part, mobility) =>
      plan.update(Singer { id, name: new_name, part, height: 150, mobility })
    :remove(id) => plan.remove(id)
    :set_away(id, is_away) => plan.set_away(id, is_away)
    :end_day => plan.end_day()
    :move(id, row, column) => plan.move(id, Place { row, column }) catch _ {}
    :pin(id) => plan.pin(id)
    :resize(rows, columns) =>
      plan.set_risers(Risers { ..plan.choir.risers, rows: rows + 1, columns: columns + 3 })
    :set_formation(formation) => plan.set_formation(formation)
    :try_again(seed) => plan.try_again(seed)
    :close_gaps => plan.close_gaps()
    :tell => plan.tell()
    :mirror => plan = flipped(plan)
  }
}

test "whatever she does, there's a chart that keeps the pins, unless there can't be" (
  steps: List<Step>,
) {
  set_time_limit(120s)
  var plan = plan_of(["Seth Sue Ann! Tom_", "Sal Amy? Abi Ben"])
  for at, step in steps {
    take_step(edit plan, step, "Singer {at}")
    expect read_plan(json.encode(plan)) == plan
    if plan.chart() is some(chart) {
      expect chart.spots.all(
        spot => (plan.seating().pins.get(spot.singer.id) else spot.place) == spot.place
      )
    } else {
      expect Plan.of(plan.choir).chart() is none
    }
  }
}

test "whatever she does, nobody is moved or unpinned except to make a chart" (steps: List<Step>) {
  set_time_limit(120s)
  var plan = plan_of(["Seth Sue Ann! Tom_", "Sal Amy? Abi Ben"])
  for id in [2, 4, 5, 8] { plan.pin(id) }
  for at, step in steps {
    var usual = copy plan.usual, shown = copy plan.seating()
    take_step(edit plan, step, "Singer {at}")
    if step is :remove(id) {
      usual.forget(id)
      shown.forget(id)
    }

    expect plan.usual_chart() is not none
      or (plan.usual.places, plan.usual.pins) == (usual.places, usual.pins)
    expect plan.chart() is not none
      or not plan.has_own_chart()
      or (plan.today.places, plan.today.pins) == (shown.places, shown.pins)
  }
}

test "her last chart comes back on any risers that it fits, even if some were away meanwhile" {
  var plan = plan_of(["Ben Tom Ann Sue", "Bob Tim Amy Sal"])
  plan.pin(8)
  usual = copy plan.usual
  for id in 0..each(0, 1, 5) { plan.set_away(id + 1, true) }
  plan.set_risers(Risers { rows: 1, columns: 4 })
  plan.try_again(7)
  plan.set_risers(Risers { rows: 2, columns: 3 })
  plan = read_plan(json.encode(plan)) else panic("unreadable")
  plan.set_risers(Risers { rows: each(2, 3), columns: each(4, 5) })
  expect plan.usual == usual and plan.moves() is not none
}

test "risers that have room for the choir, but not for her last chart, get a new one" {
  var plan = plan_of(["Ben Tom .", "Bob Tim ."])
  plan.set_risers(Risers { rows: 1, columns: 3 })
  plan.set_risers(Risers { rows: 1, columns: 4 })
  spots = plan.chart()?.spots else panic("no chart")
  expect spots.sorted_by(spot => spot.place.column).map(spot => spot.singer.part)
    == [:tenor, :tenor, :bass, :bass]
}

// What a change of formation would make of this seating, if it came with the step.
fn afresh(last: Seating, choir: Choir, step: Step) -> Seating {
  var seating = Seating(places: last.places, pins: last.pins)
  if step is :remove(id) { seating.forget(id) }
  seating.refit(choir, :afresh, seed: if step is :try_again(seed) { seed } else { 1 })
  seating
}

test "however a chart comes back, it's a fresh one if the last was made in another formation" (
  is_resized: Bool,
  chosen: Formation,
  steps: FewSteps,
) {
  set_time_limit(120s)
  var plan = plan_of(["Ben Tom Ann! Sue", "Bob Tim Amy? Sal"])
  plan.pin(3)
  var usual_made_in = plan.choir.formation, today_made_in = plan.choir.formation
  no_room = if is_resized { Step.resize(1, 0) } else { Step.add(:alto, :climbs) }
  for at, step in [no_room, :set_formation(chosen)] + steps {
    before = copy plan
    if not before.has_own_chart() { today_made_in = usual_made_in }
    take_step(edit plan, step, "Singer {at}")
    plan = read_plan(json.encode(plan)) else panic("unreadable")
    formation = plan.choir.formation
    if plan.has_own_chart() and plan.chart() is not none {
      if today_made_in != formation and plan.usual_chart() is none {
        expect plan.today == afresh(before.seating(), plan.choir, step)
      }

      today_made_in = formation
    }

    everyone = plan.usual_chart()?.choir else continue
    if usual_made_in != formation {
      expect plan.usual == afresh(before.usual, everyone, step)
    } else if before.usual_chart() is none and step is :resize(_, _) | :set_formation(_) {
      expect plan.usual == before.usual or Chart.of(everyone, before.usual.places) is none
    }

    usual_made_in = formation
  }
}

test "those who are here get the formation that was chosen while the whole choir didn't fit" {
  var plan = plan_of(["Sue Ann Tom Ben"])
  plan.add([Singer { id: 0, name: "Sal", part: :soprano, height: 165 }], :if_needed)
  plan.set_formation(:low_in_middle)
  plan.set_away(id_of(plan, "Sal"), true)
  expect rows_of(plan.chart()) == ["Sue Ben Tom Ann"]
}

test "going back from a formation for which no chart was found brings back her last one" {
  var saved = plan_of(["Ben Ann Sue"]).stand_in()
  saved.choir.formation = :low_in_middle
  saved.usual.change_formation(:side_by_side, :low_in_middle)
  var plan = Plan.from_stand_in(saved) else panic("unreadable")
  expect plan.chart() is none
  plan.set_formation(:side_by_side)
  expect rows_of(plan.chart()) == ["Ben Ann Sue"]
}

// The choir has been told to stand as it's drawn. Those in `away` weren't here, and have no usual
// places.
fn told_plan(rows: [Str], away: [Str] = [], formation: Formation = :side_by_side) -> Plan {
  (here, places) = drawn(rows, formation: formation)
  absent =
    drawn([away.join(" ")]).0.singers.map(it => Singer { ..it, id: it.id + 50, is_away: true })
  choir = Choir { ..here, singers: here.singers + absent }
  seating = Seating(places: places)
  Plan {
    choir,
    usual: seating,
    today: seating,
    told: Told.of(Chart.of(choir, places) else panic("no chart")),
  }
}

fn id_of(plan: Plan, name: Str) -> Int {
  plan.choir.singers.first_where(it => it.name == name)?.id else panic("no such singer")
}

test "there's nothing to tell unless today has a chart of its own" {
  var plan = plan_of(["Sue Sal Sam Sky Sia"])
  plan.tell()
  expect plan.told is none
  plan.set_risers(Risers { rows: 1, columns: 3 })
  plan.set_away(1, true)
  plan.tell()
  expect plan.told is none
}

test "a late absence is closed up from where they were told to stand" {
  var plan = plan_of(["Sue Sal Sam Sky Sia Sol"])
  plan.set_away(2, true)
  plan.move(1, Place { row: 0, column: 5 })
  plan.unpin(1)
  plan.tell()
  expect rows_of(plan.chart()) == [". Sol Sam Sky Sia Sue"]
  plan.set_away(5, true)
  expect rows_of(plan.chart()) == [". Sol Sam Sky Sue ."]
}

test "once they've been told, the day's chart and pins outlast the last absence" {
  var plan = plan_of(["Sue Sal Sam Sky"])
  usual = copy plan.usual
  plan.set_away(2, true)
  plan.tell()
  plan.set_away(2, false)
  plan.pin(2)
  plan.set_away(4, true)
  expect rows_of(plan.chart()) == ["Sal Sue Sam ."]
    and plan.today.pins.keys() == [2]
    and plan.usual == usual
  plan.end_day()
  expect rows_of(plan.chart()) == ["Sue Sal Sam Sky"]
    and plan.seating().pins.is_empty()
    and plan.told is none
}

test "a new singer isn't taken for the one whose id they get, even in a backup that was edited" {
  var plan = told_plan(["Sue Sal Sam"])
  if each(true, false) {
    plan.remove(3)
  } else {
    plan = read_plan(json.encode(plan).replace(`"id":3`, `"id":9`)) else panic("unreadable")
  }

  plan.add([Singer { id: 0, name: "Sky", part: :soprano, height: 165 }], :if_needed)
  expect id_of(plan, "Sky") == 3 and plan.told?.places.keys().sorted() == [1, 2]
}

test "an edit that needs a move is adjusted from the told chart, and so is taking it back" {
  var plan = told_plan(["Sue Sal Sam", "Sky Sia Sol"])
  sky = copy plan.choir.singers[3]
  plan.update(Singer { ..sky, mobility: :no_steps })
  expect plan.today.places[sky.id].row == 0 and plan.usual.places[sky.id].row == 0
  plan.update(sky)
  expect rows_of(plan.chart()) == ["Sue Sal Sam", "Sky Sia Sol"]
}

test "a new name, or a change to someone who's away, moves nobody who has been told" {
  var plan = told_plan(["Sue Sal Sam Sky"], away: ["Ann", "Amy"])
  plan.move(1, Place { row: 0, column: 1 })
  plan.unpin(1)
  plan.update(Singer { id: 4, name: "Sia", part: :soprano, height: 150 })
  plan.update(Singer { id: id_of(plan, "Ann"), name: "Ann", part: :bass, height: 150 })
  plan.remove(id_of(plan, "Amy"))
  expect rows_of(plan.chart()) == ["Sal Sue Sam Sia"]
}

test "the told places return exactly, even with a gap that could be closed" {
  var plan = told_plan(["Sue Sal . Ann Amy Abi"], away: ["Sky"])
  id = id_of(plan, each("Sue", "Amy", "Sky"))
  is_away = plan.choir.singer(id)?.is_away == true
  for mark in [not is_away, is_away] { plan.set_away(id, mark) }
  expect rows_of(plan.chart()) == ["Sue Sal . Ann Amy Abi"]
  plan.try_again(each(1, 2))
  expect rows_of(plan.chart()) == ["Sue Sal . Ann Amy Abi"]
}

test "a gap that they were told is left alone until she closes it up" {
  var plan = told_plan(["Sue . Ann Amy Abi"])
  plan.set_away(id_of(plan, "Abi"), true)
  expect rows_of(plan.chart()) == ["Sue . Ann Amy ."]
  plan.close_gaps()
  expect rows_of(plan.chart()) == [". Sue Ann Amy ."]
}

test "the gap that's left by someone who's removed is closed" {
  var plan = told_plan(["Sue Sal Sam Sky"])
  plan.remove(id_of(plan, "Sam"))
  expect rows_of(plan.chart()) == ["Sue Sal Sky ."]
}

test "a latecomer fills the gap that a late absence left, though their usual place is empty" {
  var plan = plan_of(["Sue Sal Sam Sky Sia"])
  plan.set_away(1, true)
  plan.tell()
  plan.set_away(4, true)
  plan.set_away(1, false)
  expect rows_of(plan.chart()) == [". Sal Sam Sue Sia"]
}

test "a late absence that cuts off a pin takes it out, and moves as few as it then can" {
  var plan = told_plan(["Sue Sal Sam Ann"])
  for id in [1, 3] { plan.pin(id) }
  plan.set_away(2, true)
  expect rows_of(plan.chart()) == [". Sue Sam Ann"] and plan.today.pins.keys() == [3]
  plan.set_away(2, false)
  expect rows_of(plan.chart()) == ["Sue Sal Sam Ann"]
}

test "once they've been told, Try again stays as near to the told chart" {
  var plan = Plan.of(sample_choir())
  for id in [1, 15, 25, 11, 29, 19] { plan.set_away(id, true) }
  plan.tell()
  told = plan.told?.places else panic("not told")
  plan.set_away(20, true)
  for seed in 2..=6 {
    plan.try_again(seed)
    expect moves_since(told, plan.chart() else panic("no chart")).size <= 3
  }
}

test "a move that needs others to shift shifts as few as it can from the told chart" {
  var plan = told_plan(["Sue Sal Sam Sky Ann Amy"])
  plan.move(id_of(plan, "Sal"), Place { row: 0, column: 2 })
  plan.unpin_all()
  plan.move(id_of(plan, "Amy"), Place { row: 0, column: 0 })
  expect rows_of(plan.chart())[0].starts_with("Amy Ann Sam Sky")
}

test "following the list from the told chart gives the chart on show" (steps: List<Step>) {
  set_time_limit(120s)
  var plan = plan_of(["Seth Sue Ann! Tom_", "Sal Amy? Abi Ben"])

  // The model knows singers by name, since an id can pass to someone else.
  var told = Map<Text, Place>()
  for at, step in [Step.set_away(2, true), :set_away(7, true), :tell] + steps {
    before = copy plan
    take_step(edit plan, step, "Singer {at}")
    if step is :tell and before.has_own_chart() and before.chart() is some(chart) {
      told = by_name(chart)
    } else if step is :update(id, _, _) and before.choir.singer(id) is some(renamed) {
      if told.swap_remove(renamed.name) is some(place) { told["Singer {at}"] = place }
    }

    if plan.told is none { continue }
    chart = plan.chart() else continue
    var standing = told.filter((name, _) => chart.spots.any(spot => spot.singer.name == name))
    for move in plan.moves() else panic("no list") {
      (name, to) = (move.spot.singer.name, move.spot.place)
      expect standing.get(name) != to and move.from == told.get(name)
      standing[name] = to
    }

    expect standing == by_name(chart)
  }
}

// Names, unlike ids, never pass to someone else.
fn by_name(chart: Chart) -> Map<Text, Place> {
  Map.of(chart.spots, spot => (spot.singer.name, spot.place))
}

test "following the day's list from the chart that the day began with gives the chart on show" (
  steps: List<Step>,
) {
  set_time_limit(120s)
  var plan = plan_of(["Seth Sue Ann! Tom_ .", "Sal Amy? Abi Ben ."])
  var start: Map<Text, Place>? = none
  for at, step in [Step.set_away(2, true)] + steps {
    before = copy plan
    take_step(edit plan, step, "Singer {at}")
    plan = read_plan(json.encode(plan)) else panic("unreadable")
    is_same_day = before.has_own_chart() and plan.has_own_chart()
    is_replaced = step is :set_formation(_) or plan.choir.risers != before.choir.risers
    if start is none or is_replaced or not is_same_day {
      start = plan.usual_chart().map(chart => by_name(chart))
    } else if step is :update(id, _, _)
        and before.choir.singer(id) is some(renamed)
        and edit start is some(places) {
      if places.swap_remove(renamed.name) is some(place) { places["Singer {at}"] = place }
    }

    chart = plan.chart() else continue
    expect (plan.moves_since_day_start() is none) == (start is none)
    expect plan.told is not none or plan.moves() == plan.moves_since_day_start()
    began = start else continue
    var standing = began.filter((name, _) => by_name(chart).has(name))
    for move in plan.moves_since_day_start() else [] {
      (name, to) = (move.spot.singer.name, move.spot.place)
      expect standing.get(name) != to and move.from == began.get(name)
      standing[name] = to
    }

    expect standing == by_name(chart)
  }
}

// Returns their id.
fn add_visitor(edit plan: Plan, part: Part, mobility: Mobility) -> Int {
  plan.add([Singer { id: 0, name: "Visitor", part, height: 170, mobility }], :if_needed)
  id_of(plan, "Visitor")
}

fn is_for_the_day(step: Step, plan: Plan) -> Bool {
  match step {
    :set_away(_, _) | :end_day | :tell => true
    :move(_, _, _) | :pin(_) | :try_again(_) | :close_gaps => plan.has_own_chart()
    else => false
  }
}

test "a pin that a visitor cost her returns when he's removed" {
  var plan = plan_of(["Sue Sal Sam", ". . ."])
  for id in 1..=3 { plan.pin(id) }
  usual = copy plan.usual
  id = add_visitor(edit plan, :soprano, :no_steps)
  expect plan.usual.pins.size == 2
  plan.remove(id)
  expect plan.usual == usual
}

test "a visitor leaves no trace on the usual chart, whatever happens on the day" (
  earlier: FewSteps,
  visitor: (Part, Mobility),
  between: FewSteps,
) {
  set_time_limit(120s)
  var plan = plan_of(["Seth Sue Ann! Tom_ .", "Sal Amy? Abi Ben ."])
  for id in [2, 3, 8] { plan.pin(id) }
  for at, step in earlier { take_step(edit plan, step, "Singer {at}") }
  before = copy plan
  id = add_visitor(edit plan, visitor.0, visitor.1)
  for step in between {
    if is_for_the_day(step, plan) { take_step(edit plan, step, "") }
  }

  plan = read_plan(json.encode(plan)) else panic("unreadable")
  plan.remove(id)
  expect plan.usual == before.usual or before.usual_chart() is none
}

test "removing a visitor undoes nothing that she has changed since" (
  visitor: (Part, Mobility),
  between: FewSteps,
) {
  set_time_limit(120s)
  var plan = plan_of(["Seth Sue Ann! Tom_ .", "Sal Amy? Abi Ben ."])
  id = add_visitor(edit plan, visitor.0, visitor.1)
  added = copy plan
  for at, step in between { take_step(edit plan, step, "Singer {at}") }
  if plan.usual == added.usual and with_everyone(plan.choir) == added.choir { return }
  if plan.choir.singer(id)?.name != "Visitor" { return }

  var forgetful = Plan(plan.choir, usual: plan.usual)
  plan.remove(id)
  forgetful.remove(id)
  expect plan.usual == forgetful.usual
}

test "mirroring keeps a section together that only touches across a shoulder" {
  var plan = plan_of([". Sue Ann", "Sal Amy ."])
  plan.pin(id_of(plan, "Sal"))
  plan.set_mirrored(true)
  expect rows_of(plan.chart()) == ["Ann Sue .", ". Amy Sal"]
  expect plan.usual.pins.values() == [Place { row: 1, column: 2 }]
}

// Who can't see her, who has no strong neighbor, and how many gaps there are.
fn faults(plan: Plan) -> (List<Singer>, List<Singer>, Int) {
  chart = plan.chart() else panic("no chart")
  hidden = blocked_views(chart).map(view => view.viewer.singer)
  (hidden, unsupported(chart).map(spot => spot.singer), gaps(chart).size)
}

test "a mirrored chart has the same faults, if she stands at the matching spot" (
  seed: u32,
  director: Director,
) {
  set_time_limit(120s)
  var rng = random.new(seed)
  var plan = Plan.of(crowded_choir(edit rng))
  plan.set_director(director)
  var other = flipped(plan)
  other.set_director(Director { ..director, across: -director.across })
  expect other.choir.risers.is_mirrored and faults(other) == faults(plan)
}

test "whenever she may mirror, it reverses each row, and doing it twice changes nothing" (
  steps: List<Step>,
) {
  set_time_limit(120s)
  var plan = plan_of(["Seth Sue Ann! Tom_", "Sal Amy? Abi Ben"])
  for id in [2, 8] { plan.pin(id) }
  for at, step in steps {
    take_step(edit plan, step, "Singer{at}")
    once = flipped(plan)
    expect flipped(once) == plan
    if plan.has_own_chart() or plan.chart() is none or plan.choir.singers.is_empty() {
      expect once == plan
    } else {
      expect once.usual.pins.keys() == plan.usual.pins.keys()
      expect rows_of(once.chart()).map(row => row.words().list())
        == rows_of(plan.chart()).map(row => row.words().list().reversed())
    }
  }
}

test "a pin that was saved off the risers, for nobody in the choir, doesn't stop mirroring" {
  (choir, places) = drawn(["Sue Sal Ann"])
  pins = Places.of_pairs([(99, Place { row: 0, column: 19 })])
  plan = Plan(choir, usual: Seating(places: places, pins: pins))
  expect rows_of(flipped(plan).chart()) == ["Ann Sal Sue"] and flipped(flipped(plan)) == plan
}

test "any one absence from the mirrored sample is closed up by at most four moves" {
  set_time_limit(120s)
  usual = flipped(Plan.of(sample_choir()))
  for singer in usual.choir.singers {
    var plan = copy usual
    plan.set_away(singer.id, true)
    (hidden, _, gap_count) = faults(plan)
    expect hidden == [] and gap_count == 0 and movers(plan).size <= 4
  }
}
