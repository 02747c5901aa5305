import ../drawn_plans { plan_of }

// The first release saved this, with Sal away, Sue pinned, and Ann pinned for the day.
const first_saved = `{"choir":{"singers":[{"id":1,"name":"Sue","part":"soprano","height":165,"confidence":"steady","mobility":"climbs","is_away":false},{"id":2,"name":"Sal","part":"soprano","height":165,"confidence":"steady","mobility":"climbs","is_away":true},{"id":3,"name":"Ann","part":"alto","height":165,"confidence":"steady","mobility":"climbs","is_away":false}],"risers":{"rows":1,"columns":3,"rise":20,"is_curved":false},"director":{"across":0,"distance":320,"podium":0,"height":165},"formation":"side_by_side"},"usual":{"places":[[1,{"row":0,"column":0}],[2,{"row":0,"column":1}],[3,{"row":0,"column":2}]],"pins":[[1,{"row":0,"column":0}]]},"today":{"places":[[1,{"row":0,"column":0}],[3,{"row":0,"column":1}]],"pins":[[1,{"row":0,"column":0}],[3,{"row":0,"column":1}]]}}`

test "a plan reads back as it was saved, but not with an id used twice" {
  var plan = plan_of(["Sue Sal Sam"])
  plan.pin(2)
  expect read_plan(json.encode(plan)) == plan
  expect read_plan(json.encode(plan).replace(`"id":1`, `"id":2`)) is none
}

test "a saved plan isn't read if a name is blank or is used twice" {
  saved = json.encode(plan_of(["Sue Sal Sam"])).replace("Sue", "Zoë Hart")
  expect read_plan(saved.replace("Sal", "Zoe Hart")) is not none
  name = each("", "  ", "Zoë Hart", "ZOË HART", " Zoë  Hart", "Zoe\u{308} Hart")
  expect read_plan(saved.replace("Sal", name)) is none
}

test "a plan still reads back after a newcomer joins the largest id that can be read" {
  saved = json.encode(plan_of(["Sue . ."])).replace(`"id":1`, `"id":999999999`)
  var plan = read_plan(saved) else panic("unreadable")
  plan.add([Singer { id: 0, name: "Ann", part: :alto, height: 160 }], :if_needed)
  expect read_plan(json.encode(plan)) == plan
}

test "what the first release saved is read, and is written back the same, and not mirrored" {
  plan = read_plan(first_saved) else panic("unreadable")
  expect movers(plan) == ["Ann to Floor, place 2"]
  expect plan.usual.pins.keys() == [1] and plan.today.pins.keys() == [1, 3]
  expect json.encode(plan)
    == first_saved.replace(`"is_curved":false`, `"is_curved":false,"is_mirrored":false`)
}

test "a Sunday that an earlier release saved starts from the usual chart that it has" {
  var plan = read_plan(first_saved) else panic("unreadable")
  plan.update(Singer { id: 3, name: "Ann", part: :soprano, height: 165 })
  plan.update(Singer { id: 2, name: "Sal", part: :bass, height: 165 })
  expect plan.usual.places[3].column == 1 and movers(plan) == ["Ann to Floor, place 2"]
}

test "a saved pin that isn't where its singer stands is left out" {
  stray = first_saved.replace(`[3,{"row":0,"column":1}]]}}`, `[3,{"row":0,"column":2}]]}}`)
  plan = read_plan(stray) else panic("unreadable")
  expect movers(plan) == ["Ann to Floor, place 2"] and plan.today.pins.keys() == [1]
}
