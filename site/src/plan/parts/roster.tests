import ../drawn_plans { plan_of }

test "a choir can have 120 singers, and no more" {
  var plan = plan_of(["Sue . ."])
  altos = List.filled_by(120, id => Singer { id, name: "Alto {id}", part: :alto, height: 160 })
  plan.add(altos[1..], :if_needed)
  expect plan.add(altos[..1], :if_needed) fails TooManySingers {}
  expect read_plan(json.encode(plan))?.choir.singers.size == 120
  expect not is_sound(plan.choir.singers + altos[..1])
}

test "no change can give a singer a blank name, or someone else's" {
  var plan = plan_of(["Sue Sal ."])
  singer = Singer { id: 2, name: each(" ", "sue"), part: :alto, height: 160 }
  expect plan.add([singer], :if_needed) fails BadName {}
  expect plan.update(singer) fails BadName {}
  ann = Singer { ..singer, name: "Ann" }
  expect plan.add([ann, ann], :if_needed) fails BadName {}
  expect plan == plan_of(["Sue Sal ."])
}

test "someone who leaves takes their pin along, and their gap is closed from the nearer end" {
  var plan = plan_of(["Sue Sal Sam Ann Amy Abi"])
  plan.pin(2)
  plan.remove(2)
  expect plan.chart()?.spots.map(spot => spot.place.column) == [1, 2, 3, 4, 5]
  plan.add([Singer { id: 0, name: "Sky", part: :soprano, height: 160 }], :if_needed)
  expect plan.usual.pins.is_empty() and plan.chart()?.spot_of(2)?.place.column == 0
}

test "a new singer isn't taken for the one whose id they get, even in a backup that was edited" {
  var plan = told_plan(["Sue Sal Sam"])
  if each(true, false) {
    plan.remove(3)
  } else {
    plan = read_plan(json.encode(plan).replace(`"id":3`, `"id":9`)) else panic("unreadable")
  }

  plan.add([Singer { id: 0, name: "Sky", part: :soprano, height: 165 }], :if_needed)
  expect id_of(plan, "Sky") == 3 and plan.told?.places.keys().sorted() == [1, 2]
}
