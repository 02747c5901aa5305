// The picture of the choir from where the director stands.
import ../picture/camera { Camera, Dot, band, picture_height, picture_width }
import ../picture/name_tags {
  Shift, Tag, clear_shifts, name_width, tag_height, tag_padding, tag_top, widest_name,
}
import ../words/names { short_name }
import ../rules/chart { Chart, Places, Spot }
import ../rules/review { Move }
import ../rules/risers { Risers }
import ../rules/sight { blocked_views }
import ../selection
import ../rules/stage { Point, crown_of, row_depth }
import ./figure { Figure }
import ./pin { Pin }

data Seen { spot: Spot, tag: Tag }

pub view PodiumView(chart: Chart, pins: Places, moves: [Move], name_scale: F64) {
  live risers = chart.choir.risers
  live camera = Camera(chart)
  live blocked = blocked_views(chart).map(flag => flag.viewer.singer.id)

  // The farthest are drawn first, so that nearer singers hide them.
  live everyone = chart.spots
    .map(spot => Seen {
      spot,
      tag: Tag {
        crown: @camera.see(crown_of(@risers, spot.singer, spot.place)),
        name: short_name(chart.choir.singers, spot.singer),
        is_pinned: pins.has(spot.singer.id),
      },
    })
    .sorted_by(seen => seen.tag.crown.scale)

  live shifts = clear_shifts(@everyone.map(seen => seen.tag), name_scale)

  <svg
    class="podium-view"
    viewBox="0 0 {picture_width} {picture_height}"
    style.--name-scale="{name_scale}"
    role="group"
    aria-label="The choir, from where you stand"
  >
    <Church floor={@camera.see(Point { x: 0, y: (@risers.rows + 3) * row_depth, z: 0 }).y}/>
    for row in reverse 1..@risers.rows { <Step camera={@camera} risers={@risers} row={row}/> }
    for at, seen in @everyone key seen.spot.singer.id {
      singer = seen.spot.singer
      <Placed
        at={seen.tag.crown}
        role="button"
        tabindex="0"
        aria-label="{singer.name}, {seen.spot.place.label()}"
        aria-pressed={selection.is_selected(singer.id)}
        data-tip={singer.name}
        on.click={selection.toggle(singer.id)}
        on.keydown.enter={selection.toggle(singer.id)}
        on.keydown.space.prevent={selection.toggle(singer.id)}
      >
        <Figure singer={singer}/>
        if @shifts[at] is none { <NameTag tag={seen.tag} shift={Shift {}}/> }
      </Placed>
    }
    // A name that covers nobody's eyes is drawn over those in front, so that they can't cut it off.
    for at, seen in @everyone key seen.spot.singer.id {
      shift = @shifts[at] else continue
      <Placed
        at={seen.tag.crown}
        role="presentation"
        aria-hidden="true"
        data-tip={seen.spot.singer.name}
        on.click={selection.toggle(seen.spot.singer.id)}
      >
        <NameTag tag={seen.tag} shift={shift}/>
      </Placed>
    }
    // These are drawn over everyone, since they're for faces that may be hidden.
    for at, seen in @everyone key seen.spot.singer.id {
      singer = seen.spot.singer
      (is_blocked, is_selected) = (@blocked.has(singer.id), selection.is_selected(singer.id))
      has_moved = moves.any(move => move.spot == seen.spot)
      if not (is_blocked or is_selected or has_moved) { continue }
      <Placed
        at={seen.tag.crown}
        role="presentation"
        aria-hidden="true"
        on.click={selection.toggle(singer.id)}
      >
        <g
          class="marker"
          class.moved={has_moved}
          class.blocked={is_blocked}
          class.selected={is_selected}
        >
          <circle class="ring" cy="11.5" r="14"/>
          <NameTag tag={seen.tag} shift={@shifts[at] else Shift {}}/>
        </g>
      </Placed>
    }
  </svg>
}

view Placed(at: Dot, children: view(), ...g) {
  <g class="placed" style.transform="translate({at.x}px, {at.y}px) scale({at.scale})" ...>
    children()
  </g>
}

view NameTag(tag: Tag, shift: Shift) {
  live width = name_width(tag.name)
  live edge = @width / 2.0 + tag_padding

  <g class="name-tag" style.translate="{shift.x}px {shift.y}px">
    <rect class="tag" x={-@edge} y={tag_top} width={2.0 * @edge} height={tag_height} rx="5.5"/>
    <text
      class="name"
      y="33.3"
      textLength={if @width == widest_name { some(@width) } else { none }}
      lengthAdjust="spacingAndGlyphs"
    >
      {tag.name}
    </text>
    if tag.is_pinned { <Pin x={@edge} y={tag_top} size={10.0}/> }
  </g>
}

view Step(camera: Camera, risers: Risers, row: Int) {
  live front = camera.edge(risers, F64(row) - 0.5, row * risers.rise)

  <polygon
    class="tread"
    points={band(@front, camera.edge(risers, F64(row) + 0.5, row * risers.rise))}
  />
  <polygon
    class="rise"
    points={band(@front, camera.edge(risers, F64(row) - 0.5, (row - 1) * risers.rise))}
  />
}

// `floor` is where the back wall meets the floor.
view Church(floor: F64) {
  <g aria-hidden="true">
    <rect class="wall" width={picture_width} height={picture_height}/>
    for bay in 0..5 {
      <g class="window" transform="translate({140 + bay * 180} {if bay == 2 { 0 } else { 22 }})">
        <path d="M-38 230 V78 Q-38 36 0 14 Q38 36 38 78 V230Z"/>
        <path class="lead" d="M0 230 V92 M-38 112 Q-19 60 0 112 Q19 60 38 112 M-38 170 H38"/>
        <circle class="lead rose" cy="58" r="15"/>
      </g>
    }
    <rect class="floor" y={floor} width={picture_width} height={picture_height}/>
  </g>
}
