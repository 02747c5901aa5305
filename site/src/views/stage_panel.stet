// The picture of the choir, with the controls round it.
import icons { Icon }
import ../state
import ./no_chart { NoChart }
import ./podium_view { PodiumView }

pub view StagePanel() {
  <div class="toolbar">
    <button class="primary end" on.click={try_again()}>
      <Icon name={icons.shuffle}/>"Try again"
    </button>
  </div>
  <div class="picture">
    if state.chart is some(chart) {
      <PodiumView chart={chart}/>
    } else {
      <NoChart choir={state.plan.choir}/>
    }
  </div>
}

fn try_again() {
  seed = Random.below(1_000_000)
  state.rearrange(plan => plan.try_again(seed))
}
