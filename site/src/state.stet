// The plan that's open, which is saved in the browser, and the history of changes to it.
import storage
import extra/undo
import widgets/toasts
import ./plan/change {
  Change, Outcome, Room, after_quick_change, expected_choir, outcome_of, with_room,
}
import ./plan/offer { Offer }
import ./plan/plan { Plan, read_plan }
import ./plan/sample { sample_choir }
import ./plan/seating { Reach }
import ./rules/chart { Chart }
import ./rules/choir { Choir, Director }
import ./rules/review { Move, moves_since }
import ./rules/singer { Singer }
import ./words/changes { messages_about }
import ./words/units { Units }
import ./work

const sample_names = sample_choir().singers.map(singer => singer.name)

var history = undo.History<Plan>.new(max_steps: 200)

// The room while a slider or the director is being dragged. It's shown at once, and saved as one
// step at the end.
var trial: Room? = none

// While she's entering a new choir, there's no chart that she's seen and might want to keep. So
// each newcomer gets everyone arranged afresh, and later ones are only fitted in.
var is_entering_choir = false

live store =
  storage.slot("plan", Plan(Choir {}), from_text: read_plan, on.outside_change: follow_other_tab())

live units_store = storage.slot("units", Units.metric)

pub live saved = @store.found else Plan.of(sample_choir())

live expected = expected_choir(@saved.choir, work.changes)
live room = @trial else Room { rise: @expected.risers.rise, director: @expected.director }

// For the controls, which show what she has asked for before the chart has caught up.
pub live asked_choir = expected_choir(@expected, [:quick(:set_room(@room))])

pub live plan = with_room(@saved, @room)
pub live chart: Chart? = @plan.chart()
pub live moves: List<Move>? = @plan.moves()
pub live moves_since_day_start: List<Move>? = @plan.moves_since_day_start()
pub live is_told = @saved.told is not none
pub live is_sample = @plan.choir.singers.map(singer => singer.name) == sample_names
pub live is_unreadable = @store.is_unreadable
pub live units = @units_store.value
pub live is_trying_room = @trial is not none
pub live can_undo = @history.can_undo()
pub live can_redo = @history.can_redo()

// Undo, or a late result, would otherwise erase what was done in another tab.
fn follow_other_tab() {
  @history.clear()
  finish_entering()
  @trial = none
  work.give_way_to_other_tab()
}

fn save(next: Plan) {
  if next == @saved { return }
  @history.record(@saved)
  @store.set(next)
}

pub action change(asked: Change) {
  overlap if running

  _ = await make(asked)
}

// Makes a change in its turn, as one step that can be undone. Returns false if it's refused,
// canceled or overtaken, and then nothing has changed.
fn make(asked: Change) -> Bool {
  @trial = none
  job = work.add(asked)
  on_exit(() => work.remove(job))
  loop {
    wanted = await work.wait_for_turn(job) else return false
    before = copy @saved
    outcome = if wanted is :quick(quick) {
      Outcome.made(after_quick_change(quick, before))
    } else {
      await search(job, wanted, before) else continue
    }

    // A tab that's been asleep may not have heard of another's change.
    @store.read_again()
    if not is_current(job, before) { continue }
    is_made = outcome is :made(_)
    if is_made and wanted is :add(_, :afresh) { @is_entering_choir = true }
    settle(wanted, outcome)
    return is_made
  }
}

fn is_current(job: Int, before: Plan) -> Bool { work.has(job) and @saved == before }

// Stops the worker, and returns none, as soon as its answer would be of no use.
fn search(job: Int, wanted: Change, before: Plan) -> Outcome? {
  await race(
    () => some(await work.outcome_in_worker(wanted, before)),
    () => {
      await until not is_current(job, before)
      none
    },
  )
}

// Saving and telling her go together, so that no pin is lost without a word.
fn settle(wanted: Change, outcome: Outcome) {
  messages = messages_about(wanted, @saved, outcome, @is_entering_choir)
  if outcome is :made(next) { save(next) }
  for message in messages {
    kind: toasts.Kind = if message.is_warning { :warning } else { :info }
    toasts.show(message.text, kind: kind, duration: message.duration)
  }
}

// These four take out pins without a word, since that's what she asked for.

pub fn unpin(id: Int) {
  var next = copy @saved
  next.unpin(id)
  save(next)
}

pub fn unpin_all() {
  var next = copy @saved
  next.unpin_all()
  save(next)
}

pub fn accept(offer: Offer) {
  @store.read_again()
  if @saved != offer.before {
    return toasts.show("The chart has changed since that offer.")
  }

  save(offer.after)
}

pub fn replace_plan(next: Plan) {
  work.give_way_to_other_choir()
  @trial = none
  save(next)
}

// Returns whether they were added.
pub fn add_singers(newcomers: [Singer]) -> Bool {
  is_new = @is_entering_choir or @saved.choir.singers.is_empty()
  await make(:add(newcomers, if is_new { :afresh } else { :if_needed }))
}

pub fn finish_entering() { @is_entering_choir = false }

pub fn try_room(tried: Room) { @trial = tried }

pub fn keep_room() { change(:quick(:set_room(@trial else return))) }

pub fn drop_room() { @trial = none }

pub fn set_units(units: Units) { @units_store.set(units) }

pub fn undo_change() {
  if work.is_busy {
    return toasts.show("To undo, wait for the page to finish, or press Cancel.")
  }

  var earlier = copy @saved
  @trial = none
  if @history.undo(edit earlier) { @store.set(earlier) }

  // One more step back may bring back a choir that she has already arranged.
  if earlier.choir.singers.is_empty() { finish_entering() }
}

pub fn redo_change() {
  if work.is_busy { return toasts.show("To redo, press Cancel first.") }
  var later = copy @saved
  @trial = none
  if @history.redo(edit later) { @store.set(later) }
}
