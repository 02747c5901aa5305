// What to tell the choir on the day.
import icons { Icon }
import widgets/toasts
import ../rules/chart { Chart }
import ../rules/review { Move }
import ../screens
import ../state
import ../words/notes { move_note }
import ../work

pub view MoveList(chart: Chart) {
  live lines = (state.moves else []).map(move => move_note(chart, move))

  <section class="card stack moves" aria-label="Today's moves">
    <div class="row">
      <h2>
        if state.is_told {
          "Since you told them"
        } else if state.moves is none {
          "A new chart for today"
        } else if @lines.is_empty() {
          "Nobody has to move"
        } else {
          {@lines.size.with_noun("singer moves", "singers move")}
        }
      </h2>
      if not @lines.is_empty() {
        <button class="ghost small end" on.click={await copy_lines(@lines)}>
          <Icon name={icons.copy_icon}/>"Copy"
        </button>
      }
    </div>
    if state.is_told or state.moves != [] { <Lines chart={chart} moves={state.moves}/> }
    if screens.screen == :sunday {
      // It can't wait its turn, or it would record a chart that she hasn't seen.
      <button disabled={work.is_busy} on.click={state.change(:quick(:tell))}>
        <Icon name={icons.megaphone}/>"I've told them"
      </button>
    }
    if state.is_told {
      <details>
        <summary>"All moves from the usual chart"</summary>
        <Lines chart={chart} moves={state.moves_since_day_start}/>
      </details>
    }
  </section>
}

view Lines(chart: Chart, moves: List<Move>?) {
  match moves {
    none => <p>"The whole choir doesn't fit these risers, so there's no usual chart to adjust."</p>
    some([]) => <p>"Nobody has to move."</p>
    some(list) => <ol>
      for at, move in list key at { <li>{move_note(chart, move)}</li> }
    </ol>
  }
}

fn copy_lines(lines: List<Text>) {
  toasts.show(
    if await Clipboard.write(lines.join("\n")) {
      "Copied the moves."
    } else {
      "This browser wouldn't copy them."
    }
  )
}
