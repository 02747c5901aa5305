// The panel in which she marks who's away.
import ../rules/singer { Part, Singer }
import ../state
import ../words/names { short_name }

pub view RollCall() {
  live choir = state.asked_choir

  <section class="card stack roll-call">
    <div>
      <h2>"Who's away today?"</h2>
      <p class="muted" role="status">"{@choir.present().size} here, {@choir.away().size} away"</p>
    </div>
    for part in Part.all {
      singers =
        @choir.singers.filter(singer => singer.part == part).sorted_by(singer => singer.name)
      if singers.is_empty() { continue }
      <div class="names part-{part.name}" role="group" aria-label={part.plural}>
        <h3>{part.plural}</h3>
        for singer in singers {
          <button
            class="plain"
            aria-label="{singer.name} is away"
            aria-pressed={singer.is_away}
            on.click={toggle(singer)}
          >
            {short_name(@choir.singers, singer)}
          </button>
        }
      </div>
    }
    <button
      disabled={@choir.away().is_empty() and not state.is_told}
      on.click={state.change(:quick(:end_day))}
    >
      if state.is_told { "End the day" } else { "Everyone's back" }
    </button>
    <small class="muted">
      "Your usual chart is kept, and returns when "
      if state.is_told { "you end the day." } else { "everyone does." }
    </small>
  </section>
}

fn toggle(singer: Singer) { state.change(:set_away(singer, not singer.is_away)) }
