import site
import widgets/dialog
import widgets/shortcuts
import widgets/tabs
import widgets/toasts
import widgets/tooltips
import ./offers
import ./plan/plan { Plan }
import ./screens
import ./search/anneal
import ./selection
import ./state
import ./views/notices { Notices }
import ./views/paste_list { PasteList }
import ./views/print_sheet { PrintSheet }
import ./views/roll_call { RollCall }
import ./views/roster { Roster }
import ./views/settings { Settings }
import ./views/singer_card { SingerCard }
import ./views/singer_form { AddSinger }
import ./views/stage_panel { StagePanel }
import ./views/top_bar { TopBar }
import ./views/work_bar { WorkBar }
import ./work

// The released site then works from any folder.
const config = site.Config { base: "./" }

// Every change to the plan says whose pins it took out, unless that's what she asked for.
claim never uses state.save except [
  state.settle,
  state.unpin,
  state.unpin_all,
  state.accept,
  state.replace_plan,
]

// Nor can a change go round that, and write to the browser's storage itself.
claim never uses Storage.set except [
  state.save,
  state.undo_change,
  state.redo_change,
  state.set_units,
]

// A search can take minutes, so it goes to a worker. Only the sample is arranged on the spot.
claim never uses anneal.anneal except [work.outcome_in_worker, offers.offer_in_worker, Plan.of]

type Shortcut = undo | redo | deselect

const commands = [
  shortcuts.Command { id: Shortcut.undo, label: "Undo", keys: "mod+z" },
  shortcuts.Command { id: Shortcut.redo, label: "Redo", keys: "mod+shift+z" },
  shortcuts.Command { id: Shortcut.deselect, label: "Deselect", keys: "escape" },
]

view Page() {
  var listener = shortcuts.Listener()

  <div
    class="page"
    on.keydown={if @listener.press(event, commands) is some(shortcut) { run(shortcut) }}
  >
    <TopBar/>
    <WorkBar/>
    <Notices/>
    <main>
      <tabs.Panel id="screens" class="workspace">
        match screens.screen {
          :singers => <SingersScreen/>
          :arrange => <StageScreen><div class="card stack"><Settings/></div></StageScreen>
          :sunday => <StageScreen><RollCall/></StageScreen>
        }
      </tabs.Panel>
    </main>
    if state.chart is some(chart) { <PrintSheet chart={chart}/> }
    <dialog.ConfirmDialog/>
    <toasts.ToastList/>
    <tooltips.Tooltips/>
  </div>
}

view SingersScreen() {
  <div class="stack"><Roster/></div>
  <aside class="stack leading"><AddSinger/><PasteList/></aside>
}

// The picture, with a panel beside it.
view StageScreen(children: view()) {
  <div class="stack"><StagePanel/></div>
  <aside class="stack" class.leading={screens.screen == :sunday}>
    if state.chart is some(chart) and selection.spot is some(spot) {
      <SingerCard chart={chart} spot={spot}/>
    }
    children()
  </aside>
}

fn run(shortcut: Shortcut) {
  match shortcut {
    :undo => state.undo_change()
    :redo => state.redo_change()
    :deselect => selection.clear()
  }
}
