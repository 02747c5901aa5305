// The changes that she has asked for and that haven't been made yet. They take turns.
import browser { window }
import worker
import widgets/toasts
import ./plan/change { Change, Outcome, after_other_tab, outcome_of }
import ./plan/plan { Plan }
import ./words/changes { name_of }
import ./words/notes { listed }

data Job { number: Int, change: Change }

var jobs = List<Job>()
var last_number = 0

// The first is being worked on.
pub live changes = @jobs.map(job => job.change)
pub live is_busy = not @jobs.is_empty()

// Nothing here is saved yet. The router could ask too, but with it the page can shift under her
// first click after a reload.
task ask_before_leaving {
  window.on_beforeunload(event => if @is_busy { event.prevent_default() })
  await until false
}

// Returns the job's number.
pub fn add(asked: Change) -> Int {
  @last_number += 1
  @jobs.push(Job { number: @last_number, change: asked })
  @last_number
}

pub fn remove(number: Int) { @jobs.retain(job => job.number != number) }

pub fn has(number: Int) -> Bool { @jobs.any(job => job.number == number) }

// Returns the change to make, or none if it's no longer wanted.
pub fn wait_for_turn(number: Int) -> Change? {
  await until @jobs.first()?.number == number or not has(number)
  @jobs.first_where(job => job.number == number)?.change
}

// If the worker's script can't be loaded, as when she's offline, a pause is better than no chart.
pub fn outcome_in_worker(wanted: Change, before: Plan) -> Outcome {
  await worker.run(() => outcome_of(wanted, before)) else outcome_of(wanted, before)
}

// Those that are waiting go ahead.
pub fn cancel_first() {
  if @is_busy { toasts.show("Canceled {name_of(@jobs.remove(0).change)}.") }
}

pub fn give_way_to_other_tab() {
  report_stopped(
    "Another tab changed the choir, so this one",
    @changes.filter(it => after_other_tab(it) is none),
  )
  @jobs = @jobs.filter_map(job => Job { ..job, change: try after_other_tab(job.change) })
}

pub fn give_way_to_other_choir() {
  report_stopped("The choir was replaced, so the page", @changes)
  @jobs.clear()
}

fn report_stopped(lead: Str, stopped: [Change]) {
  if stopped.is_empty() { return }
  toasts.show("{lead} stopped {listed(stopped.map(name_of))}.", kind: :warning, duration: 0s)
}
