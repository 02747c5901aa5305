// The picture of the choir from where the director stands.
import ../picture/camera { Camera, Dot, band, picture_height, picture_width }
import ../words/names { short_name }
import ../rules/chart { Chart, Places, Spot }
import ../rules/review { Move }
import ../rules/risers { Risers }
import ../rules/sight { blocked_views }
import ../selection
import ../rules/stage { Point, crown_of, row_depth }
import ./figure { Figure }
import ./pin { Pin }

data Seen { spot: Spot, crown: Dot }

pub view PodiumView(chart: Chart, pins: Places, moves: [Move]) {
  live risers = chart.choir.risers
  live camera = Camera(chart)
  live blocked = blocked_views(chart).map(flag => flag.viewer.singer.id)

  // The farthest are drawn first, so that nearer singers hide them.
  live everyone = chart.spots
    .map(spot => Seen { spot, crown: @camera.see(crown_of(@risers, spot.singer, spot.place)) })
    .sorted_by(seen => seen.crown.scale)

  <svg
    class="podium-view"
    viewBox="0 0 {picture_width} {picture_height}"
    role="group"
    aria-label="The choir, from where you stand"
  >
    <Church floor={@camera.see(Point { x: 0, y: (@risers.rows + 3) * row_depth, z: 0 }).y}/>
    for row in reverse 1..@risers.rows { <Step camera={@camera} risers={@risers} row={row}/> }
    for seen in @everyone key seen.spot.singer.id {
      singer = seen.spot.singer
      <Placed
        at={seen.crown}
        role="button"
        tabindex="0"
        aria-label="{singer.name}, {seen.spot.place.label()}"
        aria-pressed={selection.is_selected(singer.id)}
        data-tip={singer.name}
        on.click={selection.toggle(singer.id)}
        on.keydown.enter={selection.toggle(singer.id)}
        on.keydown.space.prevent={selection.toggle(singer.id)}
      >
        <Figure singer={singer}/>
        <NameTag name={short_name(chart.choir.singers, singer)} is_pinned={pins.has(singer.id)}/>
      </Placed>
    }
    // These are drawn over everyone, since they're for faces that may be hidden.
    for seen in @everyone key seen.spot.singer.id {
      singer = seen.spot.singer
      (is_blocked, is_selected) = (@blocked.has(singer.id), selection.is_selected(singer.id))
      has_moved = moves.any(move => move.spot == seen.spot)
      if not (is_blocked or is_selected or has_moved) { continue }
      <Placed
        at={seen.crown}
        role="presentation"
        aria-hidden="true"
        on.click={selection.toggle(singer.id)}
      >
        <g
          class="marker"
          class.moved={has_moved}
          class.blocked={is_blocked}
          class.selected={is_selected}
        >
          <circle class="ring" cy="11.5" r="14"/>
          <NameTag name={short_name(chart.choir.singers, singer)} is_pinned={pins.has(singer.id)}/>
        </g>
      </Placed>
    }
  </svg>
}

view Placed(at: Dot, children: view(), ...g) {
  <g class="placed" style.transform="translate({at.x}px, {at.y}px) scale({at.scale})" ...>
    children()
  </g>
}

view NameTag(name: Str, is_pinned: Bool) {
  live width = min(F64(name.char_count()) * 4.6, 38.0)

  <rect class="tag" x={-@width / 2.0 - 3.0} y="25" width={@width + 6.0} height="11" rx="5.5"/>
  <text
    class="name"
    y="33.3"
    textLength={if @width == 38.0 { some(@width) } else { none }}
    lengthAdjust="spacingAndGlyphs"
  >
    {name}
  </text>
  if is_pinned {
    <g class="tag-pin"><Pin x={@width / 2.0 + 3.0} y={25.0} size={10.0}/></g>
  }
}

view Step(camera: Camera, risers: Risers, row: Int) {
  live front = camera.edge(risers, F64(row) - 0.5, row * risers.rise)

  <polygon
    class="tread"
    points={band(@front, camera.edge(risers, F64(row) + 0.5, row * risers.rise))}
  />
  <polygon
    class="rise"
    points={band(@front, camera.edge(risers, F64(row) - 0.5, (row - 1) * risers.rise))}
  />
}

// `floor` is where the back wall meets the floor.
view Church(floor: F64) {
  <g aria-hidden="true">
    <rect class="wall" width={picture_width} height={picture_height}/>
    for bay in 0..5 {
      <g class="window" transform="translate({140 + bay * 180} {if bay == 2 { 0 } else { 22 }})">
        <path d="M-38 230 V78 Q-38 36 0 14 Q38 36 38 78 V230Z"/>
        <path class="lead" d="M0 230 V92 M-38 112 Q-19 60 0 112 Q19 60 38 112 M-38 170 H38"/>
        <circle class="lead rose" cy="58" r="15"/>
      </g>
    }
    <rect class="floor" y={floor} width={picture_width} height={picture_height}/>
  </g>
}
