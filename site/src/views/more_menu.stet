// The menu for printing, backing up and starting over.
import browser
import icons { Icon }
import json
import uploads
import widgets/dialog
import widgets/menus
import widgets/toasts
import ../plan/plan { Plan, read_plan }
import ../plan/sample { sample_choir }
import ../screens
import ../state

pub view MoreMenu() {
  var is_opening = false

  <menus.Menu class="ghost icon" aria-label="More">
    view label() { <Icon name={icons.ellipsis}/> }
    <menus.MenuItem disabled={state.chart is none} on.click={Window.print()}>
      <Icon name={icons.printer}/>"Print the chart"
    </menus.MenuItem>
    <menus.MenuItem on.click={Files.download(File([json.encode(state.plan)], "choir.json"))}>
      <Icon name={icons.download}/>"Save a backup"
    </menus.MenuItem>
    <menus.MenuItem on.click={@is_opening = true}>
      <Icon name={icons.folder_open}/>"Open a backup"
    </menus.MenuItem>
    <menus.MenuItem on.click={if await may_replace() { screens.start_new_choir() }}>
      <Icon name={icons.file_plus}/>"Start a new choir"
    </menus.MenuItem>
    <menus.MenuItem
      on.click={if await may_replace() { screens.show_plan(Plan.of(sample_choir())) }}
    >
      <Icon name={icons.users}/>"Load the sample choir"
    </menus.MenuItem>
  </menus.Menu>
  if @is_opening { <OpenBackup on.close={@is_opening = false}/> }
}

// Undo can bring a choir back, but only until the page is closed, so she's asked first.
fn may_replace() -> Bool {
  if state.is_sample or state.plan.choir.singers.is_empty() { return true }
  await dialog.confirm(
    "Replace your choir?",
    detail: "It's kept only in this browser, so save a backup first if you might want it again.",
    accept: "Replace",
    is_destructive: true,
  )
}

view OpenBackup(on.close) {
  var problem = ""

  action open(files: List<File>) {
    skip if running

    text = await Files.read_text(files.first() else return) else ""
    opened = read_plan(text) else {
      @problem = "That file isn't a backup from this page."
      return
    }

    screens.show_plan(opened)
    toasts.show("Opened a choir of {opened.choir.singers.size}.", kind: :success)
    await on.close()
  }

  <dialog.Dialog aria-label="Open a backup" on.close={on.close()}>
    <div class="stack">
      <h2>"Open a backup"</h2>
      <uploads.DropZone class="empty" on.files={open(value)}>
        <p>"Drop the file here. It replaces the choir that's open now."</p>
        <uploads.FileButton accept=".json" multiple={false} on.files={open(value)}>
          "Choose a file"
        </uploads.FileButton>
      </uploads.DropZone>
      if not @problem.is_empty() { <p class="alert danger" role="alert">{@problem}</p> }
      <div class="row"><button class="end" on.click={on.close()}>"Cancel"</button></div>
    </div>
  </dialog.Dialog>
}
