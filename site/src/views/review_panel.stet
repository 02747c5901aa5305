// How good the chart is, in figures, with a line for each thing that's wrong.
import icons { Icon }
import ../offers
import ../rules/chart { Chart }
import ../rules/order { is_in_order }
import ../rules/review { gaps, unsupported }
import ../rules/sight { blocked_views }
import ../selection
import ../state
import ../words/notes { alone_note, blocked_note, offer_note, order_note }
import ../work

pub view ReviewPanel(chart: Chart) {
  live blocked = blocked_views(chart)
  live alone = unsupported(chart)
  live unsure = chart.spots.count(spot => spot.singer.confidence == :unsure)
  live gap_count = gaps(chart).size
  live is_out_of_order = not (state.plan.has_own_chart() or is_in_order(chart))
  live has_pins = chart.spots.any(spot => state.plan.usual.pins.has(spot.singer.id))
  live may_offer = offers.is_looking or offers.current is not none
  live is_fine = @blocked.is_empty()
    and @alone.is_empty()
    and @gap_count == 0
    and not (@is_out_of_order or @may_offer)

  <section class="card stack" aria-label="Review">
    <ul class="scores" aria-live="polite">
      <Score good={chart.spots.size - @blocked.size} all={chart.spots.size} label="can see you"/>
      if @unsure > 0 {
        <Score good={@unsure - @alone.size} all={@unsure} label="unsure have a strong neighbor"/>
      }
    </ul>
    <ul class="notes">
      if offers.current is some(offer) {
        <li class="offer">
          <Icon name={icons.pin_off}/>
          <span>{offer_note(offer.singer.name, offer.move_count)}</span>
          <button class="link" disabled={work.is_busy} on.click={state.accept(offer)}>
            "Unpin for today"
          </button>
        </li>
      }
      for flag in @blocked key flag.viewer.singer.id {
        <li class="blocked">
          <Icon name={icons.eye_off}/>
          <button class="plain" on.click={selection.select(flag.viewer.singer.id)}>
            {blocked_note(flag)}
          </button>
        </li>
      }
      for spot in @alone key spot.singer.id {
        <li class="alone">
          <Icon name={icons.ear}/>
          <button class="plain" on.click={selection.select(spot.singer.id)}>
            {alone_note(chart, spot)}
          </button>
        </li>
      }
      if @is_out_of_order {
        <li><Icon name={icons.arrow_left_right}/><span>{order_note(@has_pins)}</span></li>
      }
      if @gap_count > 0 {
        <li>
          <Icon name={icons.fold_horizontal}/>
          <span>"The rows have {@gap_count.with_noun("gap", "gaps")}."</span>
          <button class="link" on.click={state.change(:close_gaps)}>"Close up"</button>
        </li>
      }
      if @is_fine {
        <li class="fine"><Icon name={icons.circle_check}/>"Nothing needs your attention."</li>
      }
    </ul>
  </section>
}

view Score(good: Int, all: Int, label: Str) {
  <li class.short={good < all}>
    <strong>"{good} of {all}"</strong>" "<span class="muted">{label}</span>
  </li>
}
