import icons { Icon }
import ./state
import ./views/podium_view { PodiumView }

view Page() {
  <main class="flow">
    <header>
      <h1>"Choir Risers"</h1>
      <button class="primary" on.click={state.try_again()}>
        <Icon name={icons.shuffle}/>"Try again"
      </button>
    </header>
    if state.chart is some(chart) { <PodiumView chart={chart}/> }
  </main>
}
