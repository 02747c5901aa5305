// What to tell the choir on the day.
import icons { Icon }
import widgets/toasts
import ../rules/chart { Chart }
import ../state
import ../words/notes { move_note }

pub view MoveList(chart: Chart) {
  live lines = (state.moves else []).map(move => move_note(chart, move))

  <section class="card stack moves" aria-label="Today's moves">
    if state.moves is none {
      <h2>"A new chart for today"</h2>
      <p>"The whole choir doesn't fit these risers, so there's no usual chart to adjust."</p>
    } else if @lines.is_empty() {
      <h2>"Nobody has to move"</h2>
    } else {
      <div class="row">
        <h2>{@lines.size.with_noun("singer moves", "singers move")}</h2>
        <button class="ghost small end" on.click={await copy_lines(@lines)}>
          <Icon name={icons.copy_icon}/>"Copy"
        </button>
      </div>
      <ol>
        for at, line in @lines key at { <li>{line}</li> }
      </ol>
    }
  </section>
}

fn copy_lines(lines: List<Text>) {
  toasts.show(
    if await Clipboard.write(lines.join("\n")) {
      "Copied the moves."
    } else {
      "This browser wouldn't copy them."
    }
  )
}
