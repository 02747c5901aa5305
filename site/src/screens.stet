// Which of the page's screens is showing, and the changes of choir that open another.
import ./plan/plan { Plan }
import ./rules/choir { Choir }
import ./selection
import ./state

pub table Screen | label: Str {
  singers        | "Singers"
  arrange        | "Arrange"
  sunday         | "Sunday"
}

pub var screen = Screen.arrange

pub fn open(next: Screen) {
  @screen = next
  state.finish_entering()
  selection.clear()
}

// Keeps the risers and where she stands.
pub fn start_new_choir() {
  state.replace_plan(Plan(Choir { ..state.plan.choir, singers: [] }))
  open(:singers)
}

pub fn show_plan(opened: Plan) {
  state.replace_plan(opened)
  open(:arrange)
}
