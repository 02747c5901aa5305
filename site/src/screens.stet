// Which of the page's screens is showing, and the changes of choir that open another.
import ./plan/plan { Plan }
import ./rules/choir { Choir }
import ./rules/risers { Risers }
import ./selection
import ./state

pub table Screen | label: Str {
  singers        | "Singers"
  arrange        | "Arrange"
  sunday         | "Sunday"
}

pub var screen = Screen.arrange

pub fn open(next: Screen) {
  @screen = next
  state.finish_entering()
  selection.clear()
}

// Keeps the risers and where she stands, but isn't mirrored.
pub fn start_new_choir() {
  risers = Risers { ..state.plan.choir.risers, is_mirrored: false }
  state.replace_plan(Plan(Choir { ..state.plan.choir, singers: [], risers }))
  open(:singers)
}

pub fn show_plan(opened: Plan) {
  state.replace_plan(opened)
  open(:arrange)
}
