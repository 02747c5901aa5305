// Says what the page is working on, and lets her cancel it.
import ../offers
import ../words/changes { name_of }
import ../work

pub view WorkBar() {
  <div role="status">
    if work.changes.first() is some(change) {
      <Bar job={name_of(change)} waiting={work.changes.size - 1} on.stop={work.cancel_first()}/>
    } else if offers.is_looking {
      <Bar job="a way to move fewer singers" waiting={0} on.stop={offers.stop_looking()}/>
    }
  </div>
}

view Bar(job: Str, waiting: Int, on.stop) {
  <div class="work-bar">
    <span class="spinner" aria-hidden="true"></span>
    <p>
      "Working on {job}…"
      if waiting > 0 {
        " "
        <small class="muted">
          "{waiting.with_noun("more change is", "more changes are")} waiting."
        </small>
      }
    </p>
    // With a key, the second half of a double click can't cancel the next job too.
    <button key={job} class="small" on.click={on.stop()}>"Cancel"</button>
  </div>
}
