// The chart from above, with a card for each singer. The cards and the director can be dragged.
import page
import extra/sortable/dragging
import ../picture/floor_map {
  Frame, Mark, director_at, director_mark, frame_of, mark_of, place_near,
}
import ../plan/change { Room }
import ../rules/chart { Chart, Places }
import ../rules/review { Move }
import ../rules/sight { blocked_views }
import ../state
import ./floor_parts { Arrow, Outline, PlaceNumbers, SightLines, Steps, You }
import ./place_card { PlaceCard }

type Piece = singer(id: Int) | director

// The frame is kept from the start of a drag, or it would follow the director and shift under her.
data Held { piece: Piece, frame: Frame, at: Mark? = none }

pub view FloorPlan(chart: Chart, pins: Places, moves: [Move]) {
  var held: Held? = none

  live risers = chart.choir.risers
  live frame = @held?.frame else frame_of(chart.choir)
  live blocked = blocked_views(chart).map(flag => flag.viewer.singer.id)
  live drag = dragging.drag<Piece>(
    on.lift: lift(value),
    on.follow: follow(),
    on.drop: drop(),
    on.cancel: cancel(),
  )

  fn lift(piece: Piece) {
    @held = Held { piece, frame: @frame }
    follow()
  }

  fn follow() {
    at = mark_under(@drag.pointer, @frame) else return
    if edit @held is some(it) { it.at = at }
    if @held?.piece == :director {
      state.try_room(Room { rise: @risers.rise, director: director_at(chart.choir.director, at) })
    }
  }

  fn drop() {
    dropped = replace(edit @held, none) else return
    match dropped.piece {
      :director => state.keep_room()
      :singer(id) => {
        to = place_near(@risers, dropped.at else return) else return
        state.change(:move(chart.choir.singer(id) else return, to))
      }
    }
  }

  fn cancel() {
    @held = none
    state.drop_room()
  }

  // A plan that's wider than the window opens at its middle.
  task scroll_to_middle {
    await next_draw()
    (plan, scroller) = (page.rect("#floor-plan") else return, page.rect("#scroller") else return)
    Window.scroll("scroller", ((plan.width - scroller.width) / 2.0).to_int_clamped(0, 10_000), 0)
  }

  task cancel_on_escape {
    run while @held is not none

    await Window.wait_for_key("Escape")
    @drag.stop()
    cancel()
  }

  <div id="scroller" class="scroller" on.touchmove={if @drag.is_lifted { event.prevent_default() }}>
    <svg
      id="floor-plan"
      class="floor-plan"
      viewBox="{@frame.left} {@frame.top} {@frame.width} {@frame.height}"
      style.--natural-width="{@frame.width}px"
      role="group"
      aria-label="The choir, from above"
    >
      <Steps risers={@risers}/>
      <SightLines chart={chart} blocked={@blocked}/>
      for move in moves key move.spot.singer.id {
        from = move.from else continue
        <Arrow from={mark_of(@risers, from)} to={mark_of(@risers, move.spot.place)}/>
      }
      for spot in chart.spots key spot.singer.id {
        id = spot.singer.id
        <PlaceCard
          chart={chart}
          spot={spot}
          at={mark_of(@risers, spot.place)}
          class.moved={moves.any(move => move.spot == spot)}
          is_pinned={pins.has(id)}
          is_blocked={@blocked.has(id)}
          on.pointerdown={@drag.begin(:singer(id), event.handle)}
        />
      }
      <PlaceNumbers risers={@risers}/>
      <You
        at={director_mark(chart.choir.director)}
        on.pointerdown={@drag.begin(:director, event.handle, on_handle: true)}
      />
      if @held is some(Held { piece: :singer(id), at: some(at), .. }) {
        <Carried chart={chart} id={id} at={at}/>
      }
    </svg>
  </div>
}

fn mark_under(pointer: dragging.Point, frame: Frame) -> Mark? {
  box = try page.rect("#floor-plan")
  scale = frame.width / box.width
  Mark { x: frame.left + (pointer.x - box.x) * scale, y: frame.top + (pointer.y - box.y) * scale }
}

// The card that's being dragged, and the place where it would land.
view Carried(chart: Chart, id: Int, at: Mark) {
  spot = chart.spot_of(id) else return

  <g class="carried" aria-hidden="true">
    if place_near(chart.choir.risers, at) is some(place) {
      <Outline class="target" at={mark_of(chart.choir.risers, place)}/>
    }
    <PlaceCard chart={chart} spot={spot} at={at} is_pinned={true} is_blocked={false}/>
  </g>
}
