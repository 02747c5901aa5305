// The forms for adding a singer and for changing one.
import widgets/dialog
import ../rules/roster { most_singers, too_many_singers }
import ../rules/singer { Confidence, Mobility, Part, Singer }
import ../state
import ../words/draft { Draft, Names }

// It's kept here, so that leaving the screen doesn't lose it.
var newcomer = Draft {}

pub view AddSinger() {
  var problem = ""

  action add() {
    overlap if running

    singer = @newcomer.singer(Names.of(state.asked_choir.singers)) catch mistake {
      @problem = mistake.message()
      return
    }

    if state.asked_choir.singers.size >= most_singers {
      @problem = too_many_singers
      return
    }

    // People tend to enter one section at a time, so the part stays.
    blank = Draft { part: singer.part }
    typed = replace(edit @newcomer, blank)
    @problem = ""
    Window.focus("new-name")
    if not await state.add_singers([singer]) and @newcomer == blank { @newcomer = typed }
  }

  <form class="card" aria-label="Add a singer" on.submit={add()}>
    <h2>"Add a singer"</h2>
    <Fields draft={edit @newcomer} name_id="new-name" problem={@problem}/>
    <footer><button class="primary">"Add singer"</button></footer>
  </form>
}

pub view EditSinger(singer: Singer, on.close) {
  var draft = Draft.of(singer, state.units)
  var problem = ""

  fn save() {
    // The form writes back every field but whether they're away.
    if not state.asked_choir.has_unedited(singer) {
      @problem = "{singer.name} has been changed in another tab. Cancel, and look again."
      return
    }

    changed = @draft.changed(singer, state.units, state.asked_choir.singers) catch mistake {
      @problem = mistake.message()
      return
    }

    state.change(:update(singer, changed))
    on.close()
  }

  <dialog.Dialog aria-label="Edit {singer.name}" on.close={on.close()}>
    <form on.submit={save()}>
      <h2>"Edit {singer.name}"</h2>
      <Fields draft={edit @draft} name_id="edited-name" problem={@problem}/>
      <footer>
        <button type="button" on.click={on.close()}>"Cancel"</button>
        <button class="primary">"Save"</button>
      </footer>
    </form>
  </dialog.Dialog>
}

view Fields(edit draft: Draft, name_id: HtmlName, problem: Str) {
  <label>
    "Name" <input id={name_id} name="name" autocomplete="off" value={edit @draft.name}/>
  </label>
  <div class="pair">
    <label>
      "Height"
      <input
        name="height"
        autocomplete="off"
        placeholder={state.units.example}
        value={edit @draft.height}
      />
    </label>
    <label>
      "Part"
      <select name="part" value={edit @draft.part}>
        for part in Part.all { <option value={part.name}>{part.label}</option> }
      </select>
    </label>
  </div>
  <label>
    "Confidence"
    <select name="confidence" value={edit @draft.confidence}>
      for confidence in Confidence.all {
        <option value={confidence.name}>{confidence.label}</option>
      }
    </select>
    <small>
      "Where it can, the page puts an unsure singer beside a strong one of the same part."
    </small>
  </label>
  <label>
    "Steps"
    <select name="mobility" value={edit @draft.mobility}>
      for mobility in Mobility.all { <option value={mobility.name}>{mobility.label}</option> }
    </select>
  </label>
  if not problem.is_empty() { <p class="alert danger" role="alert">{problem}</p> }
}
