// What's printed in place of the page. It's for the choir-room wall, so it leaves out heights and
// who's unsure.
import ../picture/floor_map { director_mark, frame_of, mark_of }
import ../rules/chart { Chart }
import ../rules/risers { row_name }
import ../state
import ../words/notes { move_note, names_of }
import ./floor_parts { PlaceNumbers, Steps, You }
import ./place_card { NamePlate }

pub view PrintSheet(chart: Chart) {
  live frame = frame_of(chart.choir)
  live seated =
    chart.spots.filter(spot => spot.singer.mobility == :chair).sorted_by(spot => spot.place.column)
  live away = chart.choir.away().map(singer => singer.name)

  <article class="print-sheet">
    <h1>"Where we stand"</h1>
    <svg
      viewBox="{@frame.left} {@frame.top} {@frame.width} {@frame.height}"
      role="img"
      aria-label="The choir, from above"
    >
      <Steps risers={chart.choir.risers}/>
      for spot in chart.spots key spot.singer.id {
        at = mark_of(chart.choir.risers, spot.place)
        <g transform="translate({at.x} {at.y})">
          <NamePlate chart={chart} singer={spot.singer}/>
        </g>
      }
      <PlaceNumbers risers={chart.choir.risers}/>
      <You at={director_mark(chart.choir.director)} label="Director"/>
    </svg>
    <p>"Each row is listed from the director's left, with the numbers of the places."</p>
    for row in reverse 0..chart.choir.risers.rows {
      spots = chart.spots.filter(spot => spot.place.row == row).sorted_by(spot => spot.place.column)
      if spots.is_empty() { continue }
      names = spots.map(spot => "{spot.singer.name} ({spot.place.column + 1})")
      <p><strong>"{row_name(row)}: "</strong>{names.join(", ")}</p>
    }
    if not @seated.is_empty() { <p><strong>"Chairs for: "</strong>{names_of(@seated)}</p> }
    if not @away.is_empty() { <p><strong>"Away: "</strong>{@away.join(", ")}</p> }
    for move in state.moves_since_day_start else [] key move.spot.singer.id {
      <p>{move_note(chart, move)}</p>
    }
  </article>
}
