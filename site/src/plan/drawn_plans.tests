// Small plans for tests, drawn as text.
import ../rules/choir { Formation }
import ../rules/helpers { drawn }
import ../rules/singer { Singer }
import ./plan { Plan }
import ./seating { Seating }

// A plan whose singers stand as they're drawn. `drawn` explains the notation. Any `names` replace
// the drawn ones, in the same order, so that a name needn't begin with its part's letter.
pub fn plan_of(rows: [Str], formation: Formation = :side_by_side, names: [Str] = []) -> Plan {
  (drawn_choir, places) = drawn(rows, formation: formation)
  var choir = copy drawn_choir
  for at, name in names { choir.singers[at].name = name }
  Plan(choir, usual: Seating(places: places))
}

pub fn change_singer(edit plan: Plan, name: Str, change: fn(edit Singer)) {
  var singer =
    copy plan.choir.singers.first_where(it => it.name == name) else panic("no such singer")
  change(edit singer)
  plan.update(singer)
}
