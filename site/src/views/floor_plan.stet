// The chart from above, with a card for each singer.
import ../picture/floor_map {
  Mark, card_height, card_width, director_mark, frame_of, mark_of, row_label_mark, row_outline,
}
import ../rules/chart { Chart, Places }
import ../rules/risers { Risers, row_name }
import ../rules/sight { blocked_views }
import ../selection
import ./place_card { PlaceCard }

pub view FloorPlan(chart: Chart, pins: Places) {
  live risers = chart.choir.risers
  live frame = frame_of(chart.choir)
  live director = director_mark(chart.choir.director)
  live blocked = blocked_views(chart).map(flag => flag.viewer.singer.id)

  <div class="scroller">
    <svg
      class="floor-plan"
      viewBox="{@frame.left} {@frame.top} {@frame.width} {@frame.height}"
      style.--natural-width="{@frame.width}px"
      role="group"
      aria-label="The choir, from above"
    >
      <Steps risers={@risers}/>
      for spot in chart.spots key spot.singer.id {
        from = mark_of(@risers, spot.place)
        <line
          class="sight"
          class.blocked={@blocked.has(spot.singer.id)}
          class.selected={selection.is_selected(spot.singer.id)}
          x1={from.x}
          y1={from.y}
          x2={@director.x}
          y2={@director.y}
        />
      }
      for spot in chart.spots key spot.singer.id {
        <PlaceCard
          chart={chart}
          spot={spot}
          at={mark_of(@risers, spot.place)}
          is_pinned={pins.has(spot.singer.id)}
          is_blocked={@blocked.has(spot.singer.id)}
        />
      }
      <You at={@director}/>
    </svg>
  </div>
}

view Steps(risers: Risers) {
  for row in 0..risers.rows {
    label = row_label_mark(risers, row)
    <polygon class="step" class.floor={row == 0} points={row_outline(risers, row)}/>
    <text class="row-name" x={label.x} y={label.y + 4.0}>{row_name(row)}</text>
  }
  for place in risers.places() key place {
    at = mark_of(risers, place)
    <rect
      class="place"
      x={at.x - card_width / 2.0}
      y={at.y - card_height / 2.0}
      width={card_width}
      height={card_height}
      rx="9"
    />
  }
}

view You(at: Mark, ...g) {
  <g class="you" transform="translate({at.x} {at.y})" ...>
    <circle r="25"/>
    <text y="5">"You"</text>
  </g>
}
