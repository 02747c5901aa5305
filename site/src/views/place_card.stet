// One singer's card on the floor plan.
import icons { Icon }
import ../picture/floor_map { Mark, card_height, card_width }
import ../rules/chart { Chart, Spot }
import ../rules/singer { Singer }
import ../selection
import ../words/names { short_name }
import ./pin { Pin }

// A longer name is squeezed to fit.
const most_letters = 9

pub view PlaceCard(chart: Chart, spot: Spot, at: Mark, is_pinned: Bool, is_blocked: Bool, ...g) {
  live singer = spot.singer

  <g
    class="place-card"
    class.blocked={is_blocked}
    style.transform="translate({at.x}px, {at.y}px)"
    role="button"
    tabindex="0"
    aria-label="{@singer.name}, {spot.place.label()}"
    aria-pressed={selection.is_selected(@singer.id)}
    on.click={selection.toggle(@singer.id)}
    on.keydown.enter={selection.toggle(@singer.id)}
    on.keydown.space.prevent={selection.toggle(@singer.id)}
    ...
  >
    <NamePlate chart={chart} singer={@singer}/>
    match @singer.confidence {
      :strong => <Sign drawing={icons.star} x={-11}/>
      :unsure => <Sign drawing={icons.ear} x={-11}/>
      :steady => {}
    }
    match @singer.mobility {
      :chair => <Sign drawing={icons.armchair} x={19}/>
      :no_steps => <Sign drawing={icons.arrow_down_to_line} x={19}/>
      :climbs => {}
    }
    if is_pinned {
      <Pin x={card_width / 2.0 - 3.0} y={3.0 - card_height / 2.0} size={17.0}/>
    }
  </g>
}

pub view NamePlate(chart: Chart, singer: Singer) {
  live name = short_name(chart.choir.singers, singer)

  <rect
    class="part-{singer.part.name}"
    x={-card_width / 2.0}
    y={-card_height / 2.0}
    width={card_width}
    height={card_height}
    rx="9"
  />
  <text
    class="name"
    y="-2"
    textLength={if @name.char_count() > most_letters { some(68) } else { none }}
    lengthAdjust="spacingAndGlyphs"
  >
    {@name}
  </text>
  <text class="letter" x="10" y="14">{singer.part.letter}</text>
}

view Sign(drawing: icons.Drawing, x: Int) {
  <g class="sign" transform="translate({x} 4)"><Icon name={drawing} width="12" height="12"/></g>
}
