import ../plan/change { outcome_of }
import ../plan/drawn_plans { plan_of }

fn said(change: Change, plan: Plan, is_entering_choir: Bool = false) -> List<Message> {
  messages_about(change, plan, outcome_of(change, plan), is_entering_choir)
}

test "a refusal is a warning, and is all that she's told" {
  plan = plan_of(["Sue Sal Sam"])
  text = "That would give two singers the same name, so it wasn't done."
  expect said(:add([plan.choir.singers[0]], :if_needed), plan)
    == [Message { text, is_warning: true, duration: 5s }]
}

test "a lost pin comes first, and new usual places last, unless she's entering a new choir" {
  var plan = plan_of(["Sue Sal Sam Ann"])
  for id in [1, 3] { plan.pin(id) }
  removal = Change.remove(plan.choir.singers[1])
  messages: List<Message> = [
    Message {
      text: "Unpinned Sue, so that everyone has a place.",
      is_warning: true,
      duration: 10s,
    },
    Message { text: "Removed Sal. Undo is at the top of the page.", duration: 5s },
    Message { text: "1 other singer has a new usual place: Sue.", duration: 10s },
  ]

  expect said(removal, plan) == messages
  expect said(removal, plan, is_entering_choir: true) == messages[..2]
}

test "new usual places aren't reported for a change of settings" {
  expect said(:set_formation(:low_in_middle), plan_of(["Sue Ann Tom Ben"])) == []
}
