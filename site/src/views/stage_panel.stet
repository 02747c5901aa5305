// The picture of the choir, with the controls round it.
import icons { Icon }
import extra/zoomable { Zoomable }
import ../state
import ./no_chart { NoChart }
import ./podium_view { PodiumView }
import ./review_panel { ReviewPanel }

pub view StagePanel() {
  live pins = state.plan.seating().pins

  <div class="toolbar">
    <button class="primary end" on.click={try_again()}>
      <Icon name={icons.shuffle}/>"Try again"
    </button>
  </div>
  <div class="picture">
    if state.chart is some(chart) {
      <Zoomable label="Your view" most={4.0}><PodiumView chart={chart} pins={@pins}/></Zoomable>
    } else {
      <NoChart choir={state.plan.choir}/>
    }
  </div>
  if state.chart is some(chart) { <ReviewPanel chart={chart}/> }
}

fn try_again() {
  seed = Random.below(1_000_000)
  state.rearrange(plan => plan.try_again(seed))
}
