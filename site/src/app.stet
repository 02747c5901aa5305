import widgets/shortcuts
import widgets/toasts
import ./selection
import ./state
import ./views/settings { Settings }
import ./views/singer_card { SingerCard }
import ./views/stage_panel { StagePanel }
import ./views/top_bar { TopBar }

type Shortcut = undo | redo | deselect

const commands = [
  shortcuts.Command { id: Shortcut.undo, label: "Undo", keys: "mod+z" },
  shortcuts.Command { id: Shortcut.redo, label: "Redo", keys: "mod+shift+z" },
  shortcuts.Command { id: Shortcut.deselect, label: "Deselect", keys: "escape" },
]

view Page() {
  var listener = shortcuts.Listener()

  <div on.keydown={if @listener.press(event, commands) is some(shortcut) { run(shortcut) }}>
    <TopBar/>
    <main class="workspace">
      <div class="stack"><StagePanel/></div>
      <aside class="stack">
        if state.chart is some(chart) and selection.spot is some(spot) {
          <SingerCard chart={chart} spot={spot}/>
        }
        <div class="card stack"><Settings/></div>
      </aside>
    </main>
    <toasts.ToastList/>
  </div>
}

fn run(shortcut: Shortcut) {
  match shortcut {
    :undo => state.undo_change()
    :redo => state.redo_change()
    :deselect => selection.clear()
  }
}
