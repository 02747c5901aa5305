import ../drawn_plans { plan_of }

// Names, unlike ids, never pass to someone else.
fn by_name(chart: Chart) -> Map<Text, Place> {
  Map.of(chart.spots, spot => (spot.singer.name, spot.place))
}

test "following the day's list from the chart that the day began with gives the chart on show" (
  steps: List<Step>,
) {
  set_time_limit(120s)
  var plan = plan_of(["Seth Sue Ann! Tom_ .", "Sal Amy? Abi Ben ."])
  var start: Map<Text, Place>? = none
  for at, step in [Step.set_away(2, true)] + steps {
    before = copy plan
    take_step(edit plan, step, "Singer {at}")
    plan = read_plan(json.encode(plan)) else panic("unreadable")
    is_same_day = before.has_own_chart() and plan.has_own_chart()
    is_replaced = step is :set_formation(_) or plan.choir.risers != before.choir.risers
    if start is none or is_replaced or not is_same_day {
      start = plan.usual_chart().map(chart => by_name(chart))
    } else if step is :update(id, _, _)
        and before.choir.singer(id) is some(renamed)
        and edit start is some(places) {
      if places.swap_remove(renamed.name) is some(place) { places["Singer {at}"] = place }
    }

    chart = plan.chart() else continue
    expect (plan.moves_since_day_start() is none) == (start is none)
    expect plan.told is not none or plan.moves() == plan.moves_since_day_start()
    began = start else continue
    var standing = began.filter((name, _) => by_name(chart).has(name))
    for move in plan.moves_since_day_start() else [] {
      (name, to) = (move.spot.singer.name, move.spot.place)
      expect standing.get(name) != to and move.from == began.get(name)
      standing[name] = to
    }

    expect standing == by_name(chart)
  }
}

test "following the list from the told chart gives the chart on show" (steps: List<Step>) {
  set_time_limit(120s)
  var plan = plan_of(["Seth Sue Ann! Tom_", "Sal Amy? Abi Ben"])

  // The model knows singers by name, since an id can pass to someone else.
  var told = Map<Text, Place>()
  for at, step in [Step.set_away(2, true), :set_away(7, true), :tell] + steps {
    before = copy plan
    take_step(edit plan, step, "Singer {at}")
    if step is :tell and before.has_own_chart() and before.chart() is some(chart) {
      told = by_name(chart)
    } else if step is :update(id, _, _) and before.choir.singer(id) is some(renamed) {
      if told.swap_remove(renamed.name) is some(place) { told["Singer {at}"] = place }
    }

    if plan.told is none { continue }
    chart = plan.chart() else continue
    var standing = told.filter((name, _) => chart.spots.any(spot => spot.singer.name == name))
    for move in plan.moves() else panic("no list") {
      (name, to) = (move.spot.singer.name, move.spot.place)
      expect standing.get(name) != to and move.from == told.get(name)
      standing[name] = to
    }

    expect standing == by_name(chart)
  }
}
