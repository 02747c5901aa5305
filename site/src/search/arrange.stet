// The searches, for a new arrangement and for a small adjustment to one. Nothing about how
// they search is proved. Each answer has to get past `Chart.of`, and the check of the pins here.
import random
import ../rules/chart { Chart, Places }
import ../rules/choir { Choir }
import ../rules/order { is_in_order }
import ../rules/review { gaps, unsupported }
import ../rules/sight { blocked_views }
import ./anneal { Effort, Found, anneal }
import ./board { Board }
import ./efforts {
  fresh_efforts, full_effort, hot_effort, hot_efforts, ordering_tries, quick_efforts,
}
import ./outline { formation_order, outline_in_order, outline_of }
import ./start { first_occupants }
import ./wishes { fresh_wishes, staying_wishes }

// The chart is for this choir, and has everyone who's pinned at their pin.
pub spec fn is_answer(chart: Chart, choir: Choir, pins: Places) -> Bool {
  chart.choir == choir and every spot in chart.spots {
    if pins.get(spot.singer.id) is some(pin) { spot.place == pin }
  }
}

// Starts afresh, and returns none if it finds no way to keep the rules and the pins. `before` is
// only a last resort to start from, for pins that are hard to join up. The same seed gives the same
// chart.
pub fn arrange(choir: Choir, before: Places, pins: Places, seed: Int) -> Chart? {
  claim if result is some(chart) { is_answer(chart, choir, pins) }

  if choir.present().size > choir.risers.capacity() { return none }
  chart = try checked(choir, try search_afresh(choir, before, pins, seed)?.places, pins)
  if is_in_order(chart) { chart } else { put_in_order(chart, pins, seed) else chart }
}

// Looks for a chart whose sections are in order, and that has no more blocked views or lone singers
// than this one.
fn put_in_order(chart: Chart, pins: Places, seed: Int) -> Chart? {
  claim if result is some(found) { is_answer(found, chart.choir, pins) }

  choir = chart.choir
  wishes = fresh_wishes(choir, outline_of(choir))
  occupants = try first_occupants(choir, wishes, pins)
  var rng = random.new(seed)
  for attempt in ordering_tries(choir.risers) {
    board = Board(choir, wishes, occupants, minds_gaps: attempt.minds_gaps, needs_order: true)
    places = anneal(board, pins, attempt.effort, edit rng)?.places else continue
    found = checked(choir, places, pins) else continue
    if blocked_views(found).size <= blocked_views(chart).size
        and unsupported(found).size <= unsupported(chart).size {
      return found
    }
  }

  none
}

// Tries to move as few singers as it can from their places in `before`, while it closes the gaps
// and mends whatever breaks a rule.
pub fn adjust(choir: Choir, before: Places, pins: Places, seed: Int) -> Chart? {
  claim if result is some(chart) { is_answer(chart, choir, pins) }

  if choir.present().size > choir.risers.capacity() { return none }
  quick = search_near(choir, before, pins, quick_efforts, seed)
  if quick is some(found)
      and checked(choir, found.places, pins) is some(chart)
      and not has_needless_gap(chart, pins) {
    return chart
  }

  best = cheapest([quick, search_near(choir, before, pins, hot_efforts, seed)])
    else try search_back(choir, before, pins, seed)
  checked(choir, best.places, pins)
}

// With no pin to hold it open, a gap may only mean that the search settled too soon.
fn has_needless_gap(chart: Chart, pins: Places) -> Bool {
  pins.is_empty() and not gaps(chart).is_empty()
}

// A quick adjustment, which gives up if there's none close by. It always finds a chart if `before`
// is one.
pub fn nudge(choir: Choir, before: Places, pins: Places, seed: Int) -> Chart? {
  claim if result is some(chart) { is_answer(chart, choir, pins) }
  claim if checked(choir, before, pins) is not none { result is not none }

  if choir.present().size <= choir.risers.capacity()
      and search_near(choir, before, pins, quick_efforts, seed) is some(found)
      and checked(choir, found.places, pins) is some(chart) {
    return chart
  }

  checked(choir, before, pins)
}

// The chart that has just these places, if they keep the rules and the pins.
pub fn checked(choir: Choir, places: Places, pins: Places) -> Chart? {
  claim if result is some(chart) { is_answer(chart, choir, pins) and chart.shows(choir, places) }
  claim every chart: Chart {
    if chart.shows(choir, places) and is_answer(chart, choir, pins) { result == chart }
  }

  chart = try Chart.of(choir, places)
  if chart.spots.all(spot => (pins.get(spot.singer.id) else spot.place) == spot.place) {
    chart
  } else {
    none
  }
}

fn search_afresh(choir: Choir, before: Places, pins: Places, seed: Int) -> Found? {
  var rng = random.new(seed), order = formation_order(choir)
  for attempt, effort in fresh_efforts {
    wishes = fresh_wishes(choir, outline_in_order(choir, order))
    board = Board(choir, wishes, try first_occupants(choir, wishes, pins))
    if anneal(board, pins, effort, edit rng) is some(found) { return found }

    // The formation's own order gets two tries, and then the parts take any order.
    if attempt > 0 { rng.shuffle(edit order) }
  }

  occupants = try first_occupants(choir, staying_wishes(choir, before), pins)
  board = Board(choir, fresh_wishes(choir, outline_of(choir)), occupants)
  anneal(board, pins, full_effort, edit rng)
}

fn search_near(choir: Choir, before: Places, pins: Places, efforts: [Effort], seed: Int) -> Found? {
  wishes = staying_wishes(choir, before)
  best_of(Board(choir, wishes, try first_occupants(choir, wishes, pins)), pins, efforts, seed)
}

pub fn best_of(board: Board, pins: Places, efforts: [Effort], seed: Int) -> Found? {
  var rng = random.new(seed), results = List<Found>()
  for effort in efforts {
    if anneal(board, pins, effort, edit rng) is some(found) { results.push(found) }
  }

  results.min_by(found => found.cost)
}

// Of two that cost the same, it's the first.
pub fn cheapest(results: [Found?]) -> Found? {
  results.filter_map(it => it).min_by(found => found.cost)
}

// An adjustment's last resort is to arrange afresh, and then send back as many as it can.
fn search_back(choir: Choir, before: Places, pins: Places, seed: Int) -> Found? {
  fresh = try search_afresh(choir, before, pins, seed)
  occupants = try first_occupants(choir, staying_wishes(choir, fresh.places), pins)
  board = Board(choir, staying_wishes(choir, before), occupants)
  var rng = random.new(seed)
  anneal(board, pins, hot_effort(1), edit rng)
}
