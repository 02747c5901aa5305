// Which of the page's screens is showing, and the changes to the roster that depend on that.
import ./plan/plan { Plan }
import ./rules/choir { Choir }
import ./rules/singer { Singer }
import ./selection
import ./state

pub table Screen | label: Str {
  singers        | "Singers"
  arrange        | "Arrange"
  sunday         | "Sunday"
}

pub var screen = Screen.arrange

// While she's entering a new choir, there's no chart that she's seen and might want to keep. So
// each newcomer gets everyone arranged afresh, and later ones are only fitted in.
var is_entering_choir = false

pub fn open(next: Screen) {
  @screen = next
  @is_entering_choir = false
  selection.clear()
}

// Keeps the risers and where she stands.
pub fn start_new_choir() {
  state.replace_plan(Plan(Choir { ..state.plan.choir, singers: [] }))
  open(:singers)
}

pub fn show_plan(opened: Plan) {
  state.replace_plan(opened)
  open(:arrange)
}

pub fn add_singers(newcomers: [Singer]) {
  if state.plan.choir.singers.is_empty() { @is_entering_choir = true }
  is_new = @is_entering_choir
  state.change(plan => plan.add(newcomers, if is_new { :afresh } else { :if_needed }))
}
