// The things on the floor plan that are only drawn.
import ../picture/floor_map {
  Mark, card_height, card_width, director_mark, length_to_card, mark_of, row_label_mark,
  row_outline,
}
import ../rules/chart { Chart }
import ../rules/risers { Risers, row_name }
import ../selection

pub view SightLines(chart: Chart, blocked: [Int]) {
  live to = director_mark(chart.choir.director)

  for spot in chart.spots key spot.singer.id {
    from = mark_of(chart.choir.risers, spot.place)
    <line
      class="sight"
      class.blocked={blocked.has(spot.singer.id)}
      class.selected={selection.is_selected(spot.singer.id)}
      x1={from.x}
      y1={from.y}
      x2={@to.x}
      y2={@to.y}
    />
  }
}

pub view Steps(risers: Risers) {
  for row in 0..risers.rows {
    label = row_label_mark(risers, row)
    <polygon class="step" class.floor={row == 0} points={row_outline(risers, row)}/>
    <text class="row-name" x={label.x} y={label.y + 4.0}>{row_name(row)}</text>
  }
  for place in risers.places() key place { <Outline class="place" at={mark_of(risers, place)}/> }
}

// Each place's number along its row. They go over the cards, in a corner that those leave clear.
pub view PlaceNumbers(risers: Risers) {
  <g aria-hidden="true">
    for place in risers.places() key place {
      at = mark_of(risers, place)
      <text class="place-number" x={at.x - 27.0} y={at.y + 15.0}>"{place.column + 1}"</text>
    }
  </g>
}

pub view Outline(at: Mark, ...rect) {
  <rect
    x={at.x - card_width / 2.0}
    y={at.y - card_height / 2.0}
    width={card_width}
    height={card_height}
    rx="9"
    ...
  />
}

pub view You(at: Mark, label: Str = "You", ...g) {
  <g class="you" transform="translate({at.x} {at.y})" ...>
    <rect x="-36" y="-20" width="72" height="40" rx="20"/>
    <text y="5">{label}</text>
  </g>
}

// It has to be drawn under the cards, which then keep it off their names. Its tip is at the edge of
// the last.
pub view Arrow(from: Mark, to: Mark) {
  live heading = (to.y - from.y).atan2(to.x - from.x).to_degrees()
  live tip = length_to_card(from, to)

  <g class="arrow" transform="translate({from.x} {from.y}) rotate({@heading})">
    <circle r="3.5"/>
    <path d="M0 0 H{@tip - 2.0} l-7 -5 v10 l7 -5"/>
  </g>
}
