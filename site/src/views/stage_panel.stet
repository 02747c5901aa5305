// The picture of the choir, with the controls round it.
import icons { Icon }
import widgets/tabs
import ../rules/chart { Chart }
import ../state
import ../work
import ./floor_plan { FloorPlan }
import ./legend { Legend }
import ./move_list { MoveList }
import ./no_chart { NoChart, NoSingers }
import ./review_panel { ReviewPanel }
import ./zoomed_view { ZoomedView }

table Viewpoint | label: Str   | hint: Str {
  podium        | "Your view"  | "Select a singer to pin or move them."
  above         | "Floor plan" | "Drag a singer to a place, or drag yourself."
}

var viewpoint = Viewpoint.podium

pub view StagePanel() {
  live pinned = state.plan.choir.present().count(singer => state.plan.seating().pins.has(singer.id))

  <div class="toolbar">
    <tabs.Tabs
      id="viewpoints"
      aria-label="Pictures"
      items={Viewpoint.all}
      selected={@viewpoint}
      on.select={@viewpoint = value}
    >
      view label(choice) { {choice.label} }
    </tabs.Tabs>
    <span class="end"></span>
    if @pinned > 0 {
      <button class="ghost" disabled={work.is_busy} on.click={state.unpin_all()}>
        <Icon name={icons.pin_off}/>"Clear {@pinned.with_noun("pin", "pins")}"
      </button>
    } else if state.chart is some(chart) and not chart.spots.is_empty() {
      <span class="muted wide-only">{@viewpoint.hint}</span>
    }
    <button class="primary" disabled={state.plan.choir.present().is_empty()} on.click={try_again()}>
      <Icon name={icons.shuffle}/>"Try again"
    </button>
  </div>
  <tabs.Panel id="viewpoints" class="picture" class.sliding={state.is_trying_room}>
    if state.plan.choir.singers.is_empty() {
      <NoSingers/>
    } else if state.chart is some(chart) {
      <Picture chart={chart}/>
    } else {
      <NoChart choir={state.plan.choir}/>
    }
  </tabs.Panel>
  if state.chart is some(chart) and not chart.spots.is_empty() {
    <div class="reports">
      if state.plan.has_own_chart() { <MoveList chart={chart}/> }
      <ReviewPanel chart={chart}/>
    </div>
  }
}

view Picture(chart: Chart) {
  live pins = state.plan.seating().pins

  match @viewpoint {
    :podium => <ZoomedView chart={chart} pins={@pins} moves={state.moves else []}/>
    :above => <FloorPlan chart={chart} pins={@pins} moves={state.moves else []}/>
  }
  <Legend plan={state.plan} has_signs={@viewpoint == :above}/>
}

fn try_again() { state.change(:try_again(Random.below(1_000_000))) }
