// A drawing of one singer's sight line from the side. Lengths are centimeters, and up is negative.
import ../picture/profile { Outline, profile_of }
import ../rules/chart { Chart, Spot }
import ../rules/sight { head_radius, shoulder_drop }
import ../rules/stage { forehead, row_depth }

pub view SideView(chart: Chart, viewer: Spot) {
  live profile = profile_of(chart, viewer)
  live top = (
    @profile.passed.map(it => it.outline.crown) + [@profile.viewer.crown, @profile.director.crown]
  ).max() else 0

  <svg
    viewBox="-40 {-@top - 15} {@profile.director.along + 80} {@top + 22}"
    role="img"
    aria-label="The sight line, from the side"
  >
    <rect class="block" x="-40" width={@profile.director.along + 80} height="7"/>
    <Peg outline={@profile.viewer} class="part-{viewer.singer.part.name}"/>
    for passed in @profile.passed key passed.spot.singer.id {
      <Peg
        outline={passed.outline}
        class="passed part-{passed.spot.singer.part.name}"
        class.head-aside={passed.is_head_aside}
        class.blocking={passed.is_blocking}
      />
    }
    <Peg outline={@profile.director} class="director"/>
    <line
      class.blocked={@profile.passed.any(it => it.is_blocking)}
      x1="0"
      y1={forehead - @profile.viewer.crown}
      x2={@profile.director.along}
      y2={forehead - @profile.director.crown}
    />
  </svg>
}

view Peg(outline: Outline, ...g) {
  <g transform="translate({outline.along} 0)" ...>
    <rect
      class="block"
      x={-row_depth / 2}
      y={-outline.feet}
      width={row_depth}
      height={outline.feet}
    />
    <rect
      class="body"
      x="-14"
      y={shoulder_drop - outline.crown}
      width="28"
      height={outline.crown - outline.feet - shoulder_drop}
      rx="10"
    />
    <circle class="head" cy={head_radius - outline.crown} r={head_radius}/>
  </g>
}
