import widgets/shortcuts
import widgets/toasts
import ./state
import ./views/settings { Settings }
import ./views/stage_panel { StagePanel }
import ./views/top_bar { TopBar }

type Shortcut = undo | redo

const commands = [
  shortcuts.Command { id: Shortcut.undo, label: "Undo", keys: "mod+z" },
  shortcuts.Command { id: Shortcut.redo, label: "Redo", keys: "mod+shift+z" },
]

view Page() {
  var listener = shortcuts.Listener()

  <div on.keydown={if @listener.press(event, commands) is some(shortcut) { run(shortcut) }}>
    <TopBar/>
    <main class="workspace">
      <div class="stack"><StagePanel/></div>
      <aside class="card stack"><Settings/></aside>
    </main>
    <toasts.ToastList/>
  </div>
}

fn run(shortcut: Shortcut) {
  match shortcut {
    :undo => state.undo_change()
    :redo => state.redo_change()
  }
}
