import ./drawn_plans { plan_of }

test "a change that's meant for someone who has left never reaches whoever got their id" {
  var plan = plan_of(["Sue Sal Sam"])
  sal = copy plan.choir.singers[1]
  plan.remove(sal.id)
  plan.add([Singer { ..sal, name: "Sky" }], :if_needed)
  expect plan.choir.singer(sal.id)?.name == "Sky"
  changes: List<Change> = [
    :move(sal, Place { row: 0, column: 0 }),
    :set_away(sal, true),
    :update(sal, sal),
    :remove(sal),
  ]

  expect outcome_of(each(changes), plan)
    == :refused("Sal was changed or removed meanwhile, so that wasn't done.")
}

test "a newer edit of a singer stops an edit or a removal, but not an absence" {
  var plan = plan_of(["Sue Sal Sam"])
  sal = copy plan.choir.singers[1]
  plan.update(Singer { ..sal, mobility: :chair })
  expect outcome_of(:update(sal, Singer { ..sal, height: 150 }), plan) is :refused(_)
  expect outcome_of(:remove(sal), plan) is :refused(_)
  expect outcome_of(:set_away(sal, true), plan) is :made(_)
}

test "a newcomer whose name has been taken meanwhile is refused" {
  plan = plan_of(["Sue Sal Sam"])
  expect outcome_of(:add([plan.choir.singers[0]], :if_needed), plan)
    == :refused("That would give two singers the same name, so it wasn't done.")
}

test "the controls show the choir that the waiting changes will make" {
  plan = plan_of(["Sue Sal Sam"])
  sal = copy plan.choir.singers[1]
  choices: List<Change> = [
    :try_again(1),
    :close_gaps,
    :move(sal, Place { row: 0, column: 0 }),
    :set_away(sal, true),
    :set_away(sal, false),
    :set_formation(:mixed),
    :resize(2, none),
    :resize(none, 4),
    :update(sal, Singer { ..sal, height: 150 }),
    :remove(sal),
    :quick(:pin(1)),
    :quick(:tell),
    :quick(:end_day),
    :quick(:set_curved(true)),
    :quick(:set_room(Room { rise: 30, director: Director { podium: 10 } })),
  ]

  changes = [each(choices), each(choices)]
  :made(first) = outcome_of(changes[0], plan) else panic("refused")
  if outcome_of(changes[1], first) is :made(second) {
    expect expected_choir(plan.choir, changes) == second.choir
  }
}

test "the controls show the switch as she left it, through the changes that wait with it" {
  plan = plan_of(["Sue Sal Sam"])
  others: List<Change> = [
    :try_again(1),
    :set_formation(:mixed),
    :resize(2, 4),
    :quick(:set_curved(true)),
    :quick(:set_mirrored(true)),
    :quick(:set_mirrored(false)),
  ]

  changes = [Change.quick(:set_mirrored(true)), each(others)]
  :made(first) = outcome_of(changes[0], plan) else panic("refused")
  :made(second) = outcome_of(changes[1], first) else panic("refused")
  expect expected_choir(plan.choir, changes) == second.choir
}
