// Things that she should know, whichever screen she's on.
import ../plan/trouble { trouble_of }
import ../screens
import ../state

pub view Notices() {
  if state.is_unreadable {
    <p class="notice" role="alert">
      "The choir that was saved here couldn't be read. Open a backup if you have one."
    </p>
  }
  if state.is_sample {
    <p class="notice">
      "This is a made-up choir for you to play with."
      <button class="link" on.click={screens.start_new_choir()}>"Start your own"</button>
    </p>
  }
  if screens.screen != :sunday and state.plan.has_own_chart() {
    <p class="notice">
      if state.is_told {
        "The choir has been told, so moves and pins are for today only."
      } else {
        "With {state.plan.choir.away().size} marked away, moves and pins are for today only."
      }
      <button class="link" on.click={state.change(:quick(:end_day))}>
        if state.is_told { "End the day" } else { "Everyone's back" }
      </button>
    </p>
  }
  if screens.screen == :singers and state.chart is none {
    <p class="notice" role="status">
      {trouble_of(state.plan.choir).message()}
      <button class="link" on.click={screens.open(:arrange)}>"Change the risers"</button>
    </p>
  }
}
