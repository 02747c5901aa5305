// The plan that's open, which is saved in the browser, and the history of changes to it.
import storage
import extra/undo
import widgets/toasts
import ./plan/change { Change, Room, outcome_of, with_room }
import ./plan/lost_pins { lost_pins }
import ./plan/plan { Plan, read_plan }
import ./plan/sample { sample_choir }
import ./plan/seating { Reach }
import ./rules/chart { Chart }
import ./rules/choir { Choir, Director }
import ./rules/review { Move, moves_since }
import ./rules/singer { Singer }
import ./words/changes { news_of }
import ./words/notes { unpinned_note }
import ./words/units { Units }

const sample_names = sample_choir().singers.map(singer => singer.name)

var history = undo.History<Plan>.new(max_steps: 200)

// The room while a slider or the director is being dragged. It's shown at once, and saved as one
// step at the end.
var trial: Room? = none

// While she's entering a new choir, there's no chart that she's seen and might want to keep. So
// each newcomer gets everyone arranged afresh, and later ones are only fitted in.
var is_entering_choir = false

live store =
  storage.slot("plan", Plan(Choir {}), from_text: read_plan, on.outside_change: forget_history())

live units_store = storage.slot("units", Units.metric)

live saved = @store.found else Plan.of(sample_choir())

pub live plan = if @trial is some(room) { with_room(@saved, room) } else { @saved }
pub live chart: Chart? = @plan.chart()
pub live moves: List<Move>? = @plan.moves()
pub live is_sample = @plan.choir.singers.map(singer => singer.name) == sample_names
pub live is_unreadable = @store.is_unreadable
pub live units = @units_store.value
pub live is_trying_room = @trial is not none
pub live can_undo = @history.can_undo()
pub live can_redo = @history.can_redo()

// Undo would otherwise erase what was done in another tab.
fn forget_history() {
  @history.clear()
  finish_entering()
  @trial = none
}

fn save(next: Plan) {
  @trial = none
  if next == @saved { return }
  @history.record(@saved)
  @store.set(next)
}

// Makes a change as one step that can be undone. She's told if it's refused, or if it cost anyone
// their pin.
pub fn change(asked: Change) {
  before = copy @saved
  match outcome_of(asked, before) {
    :refused(reason) => toasts.show(reason, kind: :warning)
    :made(next) => {
      save(next)
      unpinned = lost_pins(before, next).map(singer => singer.name)
      if not unpinned.is_empty() {
        toasts.show(unpinned_note(unpinned, @chart is not none), kind: :warning, duration: 10s)
      }

      if news_of(asked, before, next) is some(news) { toasts.show(news) }
    }
  }
}

// These three take out pins without a word, since that's what she asked for.

pub fn unpin(id: Int) {
  var next = copy @saved
  next.unpin(id)
  save(next)
}

pub fn unpin_all() {
  var next = copy @saved
  next.unpin_all()
  save(next)
}

pub fn replace_plan(next: Plan) { save(next) }

pub fn add_singers(newcomers: [Singer]) {
  if @saved.choir.singers.is_empty() { @is_entering_choir = true }
  reach: Reach = if @is_entering_choir { :afresh } else { :if_needed }
  change(:add(newcomers, reach))
}

pub fn finish_entering() { @is_entering_choir = false }

pub fn try_room(room: Room) { @trial = room }

pub fn keep_room() { change(:set_room(@trial else return)) }

pub fn drop_room() { @trial = none }

pub fn set_units(units: Units) { @units_store.set(units) }

pub fn undo_change() {
  var earlier = copy @saved
  @trial = none
  if @history.undo(edit earlier) { @store.set(earlier) }

  // One more step back may bring back a choir that she has already arranged.
  if earlier.choir.singers.is_empty() { finish_entering() }
}

pub fn redo_change() {
  var later = copy @saved
  @trial = none
  if @history.redo(edit later) { @store.set(later) }
}
