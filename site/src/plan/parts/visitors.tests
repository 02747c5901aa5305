import ../../rules/singer { Mobility, Part }
import ../drawn_plans { plan_of }

// Returns their id.
fn add_visitor(edit plan: Plan, part: Part, mobility: Mobility) -> Int {
  plan.add([Singer { id: 0, name: "Visitor", part, height: 170, mobility }], :if_needed)
  id_of(plan, "Visitor")
}

fn is_for_the_day(step: Step, plan: Plan) -> Bool {
  match step {
    :set_away(_, _) | :end_day | :tell => true
    :move(_, _, _) | :pin(_) | :try_again(_) | :close_gaps => plan.has_own_chart()
    else => false
  }
}

test "a pin that a visitor cost her returns when he's removed" {
  var plan = plan_of(["Sue Sal Sam", ". . ."])
  for id in 1..=3 { plan.pin(id) }
  usual = copy plan.usual
  id = add_visitor(edit plan, :soprano, :no_steps)
  expect plan.usual.pins.size == 2
  plan.remove(id)
  expect plan.usual == usual
}

test "a visitor leaves no trace on the usual chart, whatever happens on the day" (
  earlier: FewSteps,
  visitor: (Part, Mobility),
  between: FewSteps,
) {
  set_time_limit(120s)
  var plan = plan_of(["Seth Sue Ann! Tom_ .", "Sal Amy? Abi Ben ."])
  for id in [2, 3, 8] { plan.pin(id) }
  for at, step in earlier { take_step(edit plan, step, "Singer {at}") }
  before = copy plan
  id = add_visitor(edit plan, visitor.0, visitor.1)
  for step in between {
    if is_for_the_day(step, plan) { take_step(edit plan, step, "") }
  }

  plan = read_plan(json.encode(plan)) else panic("unreadable")
  plan.remove(id)
  expect plan.usual == before.usual or before.usual_chart() is none
}

test "removing a visitor undoes nothing that she has changed since" (
  visitor: (Part, Mobility),
  between: FewSteps,
) {
  set_time_limit(120s)
  var plan = plan_of(["Seth Sue Ann! Tom_ .", "Sal Amy? Abi Ben ."])
  id = add_visitor(edit plan, visitor.0, visitor.1)
  added = copy plan
  for at, step in between { take_step(edit plan, step, "Singer {at}") }
  if plan.usual == added.usual and with_everyone(plan.choir) == added.choir { return }
  if plan.choir.singer(id)?.name != "Visitor" { return }

  var forgetful = Plan(plan.choir, usual: plan.usual)
  plan.remove(id)
  forgetful.remove(id)
  expect plan.usual == forgetful.usual
}
