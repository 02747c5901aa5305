// The search for a late change, which starts from where the choir was told to stand.
import ../rules/chart { Chart, Places }
import ../rules/choir { Choir }
import ../rules/review { gaps, unsupported }
import ../rules/risers { Place }
import ../rules/sight { blocked_views }
import ../rules/singer { Singer }
import ../rules/stage { feet_at }
import ../rules/told { Told }
import ./anneal { Effort, Found }
import ./arrange { best_of, checked, is_answer }
import ./board { Board }
import ./single_move { best_single_move }
import ./start { first_occupants }
import ./wishes { late_wishes }

// The many short, cool searches stay near the told chart, where the answer usually is.
const efforts: List<Effort> = List.filled(4, Effort { steps: 200, first_temperature: 120.0 })
  + List.filled(20, Effort { steps: 20, first_temperature: 25.0 })

// Moves as few as it can from their told places, and gives up if there's no chart close by. `shown`
// is where they stand on the page, so that an unlucky search can't make that worse.
pub fn adjust_late(
  choir: Choir,
  told: Told,
  usual: Places,
  shown: Places,
  pins: Places,
  seed: Int,
) -> Chart? {
  claim if result is some(chart) { is_answer(chart, choir, pins) }

  if choir.present().size > choir.risers.capacity() { return none }
  unmoved = match choir.present().filter(singer => not told.places.has(singer.id)) {
    [] if not told.has_leavers(choir) => standing_at(choir, told.places, told, pins)
    [latecomer] => fit_in(latecomer, choir, told, usual.get(latecomer.id), pins)
    else => none
  }

  unmoved else checked(choir, try search_late(choir, told, usual, shown, pins, seed)?.places, pins)
}

fn search_late(
  choir: Choir,
  told: Told,
  usual: Places,
  shown: Places,
  pins: Places,
  seed: Int,
) -> Found? {
  wishes = late_wishes(choir, told, usual)
  board = Board(choir, wishes, try first_occupants(choir, wishes, pins), kept_gaps: told.gaps)
  var results: List<Found?> = [best_of(board, pins, efforts, seed), best_single_move(board, pins)]
  if checked(choir, shown, pins) is not none {
    occupants =
      choir.risers.places().map(place => wishes.find_where(it => shown.get(it.singer.id) == place))
    results.push(Found {
      places: shown,
      cost: Board(choir, wishes, occupants, kept_gaps: told.gaps).cost(),
    })
  }

  results.filter_map(it => it).min_by(found => found.cost)
}

// The chart that has just these places, if it has no gap that the told one didn't.
fn standing_at(choir: Choir, places: Places, told: Told, pins: Places) -> Chart? {
  chart = try checked(choir, places, pins)
  if gaps(chart).all(gap => told.gaps.has(gap)) { chart } else { none }
}

// The best empty place for a latecomer, with everyone else where they were told.
fn fit_in(latecomer: Singer, choir: Choir, told: Told, usual: Place?, pins: Places) -> Chart? {
  claim if result is some(chart) { is_answer(chart, choir, pins) }

  choices = choir.risers.places().filter_map(place => {
    var places = copy told.places
    places[latecomer.id] = place
    chart = try standing_at(choir, places, told, pins)
    if brings_blocked_view(chart, latecomer) { return none }
    is_alone = unsupported(chart).any(spot => spot.singer == latecomer)
    (chart, (is_alone, distance(choir, usual else place, place)))
  })

  choices.min_by(choice => choice.1)?.0
}

// Someone whom others already hide is no worse off.
fn brings_blocked_view(chart: Chart, latecomer: Singer) -> Bool {
  blocked_views(chart).any(view => {
    view.viewer.singer == latecomer or view.blockers.all(spot => spot.singer == latecomer)
  })
}

// It's in steps from place to place, and then as the crow flies.
fn distance(choir: Choir, from: Place, to: Place) -> (Int, Int) {
  (a, b) = (feet_at(choir.risers, from), feet_at(choir.risers, to))
  (from.steps_to(to), (a.x - b.x).pow(2) + (a.y - b.y).pow(2))
}
