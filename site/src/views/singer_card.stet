// All about the singer who's selected, with the means to pin or move them.
import icons { Icon }
import ../rules/chart { Chart, Spot, can_stand }
import ../rules/review { supporters_of }
import ../rules/sight { blockers_of }
import ../selection
import ../state
import ../work
import ../words/notes { names_of }
import ./side_view { SideView }

pub view SingerCard(chart: Chart, spot: Spot) {
  live singer = spot.singer
  live blockers = blockers_of(chart, spot)
  live supporters = supporters_of(chart, spot)
  live is_pinned = state.plan.seating().pins.has(@singer.id)

  <section class="card singer-card" aria-label="Selected singer">
    <header>
      <h2><span class="swatch part-{@singer.part.name}"></span>" {@singer.name}"</h2>
      <button class="ghost icon small" aria-label="Deselect" on.click={selection.clear()}>
        <Icon name={icons.x}/>
      </button>
    </header>
    <p class="muted">
      "{@singer.part.label} · {state.units.height(@singer.height)} · {@singer.confidence.label}"
      if not @singer.can_climb() { " · {@singer.mobility.label}" }
    </p>
    <div class="wide-only"><SideView chart={chart} viewer={spot}/></div>
    if @blockers.is_empty() {
      <p>"Can see you."</p>
    } else {
      <p class="blocked">"Can't see you past {names_of(@blockers)}."</p>
    }
    if @singer.confidence == :unsure {
      <p>
        if @supporters.is_empty() {
          "Has no strong {@singer.part.name} alongside."
        } else {
          "Sings next to {names_of(@supporters)}."
        }
      </p>
    }
    <div class="row">
      <strong>{spot.place.label()}</strong>
      <button class="end" disabled={work.is_busy} on.click={toggle_pin(@singer.id)}>
        if @is_pinned {
          <Icon name={icons.pin_off}/>"Unpin"
        } else {
          <Icon name={icons.pin}/>"Pin here"
        }
      </button>
    </div>
    <MoveForm key={@singer.id} chart={chart} spot={spot}/>
  </section>
}

fn toggle_pin(id: Int) {
  if state.plan.seating().pins.has(id) { state.unpin(id) } else { state.change(:quick(:pin(id))) }
}

view MoveForm(chart: Chart, spot: Spot) {
  var choice = ""
  live places = chart.choir.risers.places()
    .filter(place => place != spot.place and can_stand(chart.choir, spot.singer, place))
  live target = @places.first_where(place => place.label() == @choice)

  fn move() {
    state.change(:move(spot.singer, @target else return))
    @choice = ""
  }

  <form on.submit={move()}>
    <select aria-label="New place" value={edit @choice}>
      <option value="">"Move to…"</option>
      for place in @places key place {
        <option value={place.label()}>
          "{place.label()}: {chart.spot_at(place)?.singer.name else "empty"}"
        </option>
      }
    </select>
    <button disabled={@target is none}>"Move"</button>
  </form>
}
