// The bar along the top of every screen.
import icons { Icon }
import widgets/tabs
import ../screens { Screen }
import ../state
import ../work
import ../words/units { Units }
import ./more_menu { MoreMenu }

pub view TopBar() {
  <header>
    <h1><Icon name={icons.music_4}/>"Choir Risers"</h1>
    <tabs.Tabs
      id="screens"
      class="screens"
      aria-label="Screens"
      items={Screen.all}
      selected={screens.screen}
      on.select={screens.open(value)}
    >
      view label(screen) { {screen.label} }
    </tabs.Tabs>
    <div class="tools">
      <div class="segmented" role="group" aria-label="Units">
        for units in Units.all {
          <button aria-pressed={units == state.units} on.click={state.set_units(units)}>
            {units.label}
          </button>
        }
      </div>
      <button
        class="ghost icon"
        aria-label="Undo"
        data-tip="Undo"
        disabled={work.is_busy or not state.can_undo}
        on.click={state.undo_change()}
      >
        <Icon name={icons.undo_2}/>
      </button>
      <button
        class="ghost icon"
        aria-label="Redo"
        data-tip="Redo"
        disabled={work.is_busy or not state.can_redo}
        on.click={state.redo_change()}
      >
        <Icon name={icons.redo_2}/>
      </button>
      <MoreMenu/>
    </div>
  </header>
}
