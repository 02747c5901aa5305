// Adds many singers at once.
import icons { Icon }
import widgets/dialog
import ../rules/roster { most_singers, too_many_singers }
import ../state
import ../words/pasted { read_list }

const example = "Grace Okafor, soprano, 170, strong\nWalter Boyd, bass, 6'0, no steps\nDot Fisher, alto, 155, unsure, chair"

// It's kept here, so that neither closing the dialog nor leaving the screen loses a long list.
var text = ""

pub view PasteList() {
  var is_open = false

  live pasted = read_list(@text, state.asked_choir.singers)
  live is_too_many = state.asked_choir.singers.size + @pasted.singers.size > most_singers

  action add() {
    overlap if running

    singers = copy @pasted.singers
    typed = replace(edit @text, "")
    @is_open = false
    if not await state.add_singers(singers) {
      @text = if @text.is_empty() { typed } else { "{typed}\n{@text}" }
    }
  }

  <button on.click={@is_open = true}><Icon name={icons.clipboard_list}/>"Paste a list"</button>
  if @is_open {
    <dialog.Dialog aria-label="Paste a list of singers" on.close={@is_open = false}>
      <form on.submit={add()}>
        <h2>"Paste a list"</h2>
        <label>
          "One singer to a line"
          <textarea name="list" rows="8" placeholder={example} value={edit @text}></textarea>
          <small>
            "Give a name, a part and a height, and then any of: strong, unsure, no steps, chair. Rows from a spreadsheet work too."
          </small>
        </label>
        if not @pasted.problems.is_empty() or @is_too_many {
          <div class="alert danger problems" role="status">
            if @is_too_many { <p>{too_many_singers}</p> }
            for at, problem in @pasted.problems key at { <p>{problem}</p> }
          </div>
        }
        <footer>
          <button type="button" on.click={@is_open = false}>"Cancel"</button>
          <button
            class="primary"
            disabled={@pasted.singers.is_empty() or not @pasted.problems.is_empty() or @is_too_many}
          >
            "Add {@pasted.singers.size.with_noun("singer", "singers")}"
          </button>
        </footer>
      </form>
    </dialog.Dialog>
  }
}
