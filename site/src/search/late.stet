// The search for a late change, which starts from where the choir was told to stand.
import ../rules/chart { Chart, Places, Spot }
import ../rules/choir { Choir }
import ../rules/review { gaps, unsupported }
import ../rules/risers { Place }
import ../rules/sight { blockers_of, blocks }
import ../rules/singer { Singer }
import ../rules/stage { feet_at }
import ../rules/told { Told }
import ./anneal { Found }
import ./arrange { best_of, cheapest, checked, is_answer }
import ./board { Board }
import ./efforts { efforts_from_shown, efforts_from_told, hot_efforts }
import ./single_move { best_single_move }
import ./start { first_occupants }
import ./wishes { late_wishes, staying_wishes }

// They're the only one here who isn't on the told chart.
spec fn is_lone(latecomer: Singer, choir: Choir, told: Told) -> Bool {
  choir.present().has(latecomer)
    and every singer in choir.present() { told.places.has(singer.id) == (singer != latecomer) }
}

// The chart has everyone at their told place. Either the same singers are here, or there's a lone
// latecomer, who can see and who takes away nobody's view.
pub spec fn needs_no_moves(chart: Chart, told: Told) -> Bool {
  spec latecomers = chart.choir.present().filter(singer => not told.places.has(singer.id))
  told.is_kept_in(chart)
    and (told.has_same_singers(chart.choir)
      or (latecomers.size == 1 and not brings_blocked_view(chart, latecomers[0])))
}

// Moves as few as it can from their told places, and gives up if there's no chart close by. `shown`
// is where they stand on the page, which it also starts from, so that it can't do worse.
pub fn adjust_late(
  choir: Choir,
  told: Told,
  usual: Places,
  shown: Places,
  pins: Places,
  seed: Int,
) -> Chart? {
  claim if result is some(chart) { is_answer(chart, choir, pins) }

  claim every chart: Chart {
    if needs_no_moves(chart, told) and is_answer(chart, choir, pins) {
      result is some(found) and told.is_kept_in(found)
    }
  }

  unmoved = match choir.present().filter(singer => not told.places.has(singer.id)) {
    [] if not told.has_leavers(choir) => standing_at(choir, told.places, told, pins)
    [latecomer] => fit_in(latecomer, choir, told, usual.get(latecomer.id), pins)
    else => none
  }

  prove every chart: Chart {
    if needs_no_moves(chart, told) and is_answer(chart, choir, pins) { unmoved is not none }
  }

  unmoved else checked(choir, try search_late(choir, told, usual, shown, pins, seed)?.places, pins)
}

fn search_late(
  choir: Choir,
  told: Told,
  usual: Places,
  shown: Places,
  pins: Places,
  seed: Int,
) -> Found? {
  if choir.present().size > choir.risers.capacity() { return none }
  wishes = late_wishes(choir, told, usual)
  as_told = Board(choir, wishes, try first_occupants(choir, wishes, pins), kept_gaps: told.gaps)
  staying = staying_wishes(choir, shown)
  as_shown = Board(choir, wishes, try first_occupants(choir, staying, pins), kept_gaps: told.gaps)
  near = cheapest([
    best_of(as_told, pins, efforts_from_told, seed),
    best_single_move(as_told, pins),
    best_of(as_shown, pins, efforts_from_shown, seed),
  ])

  if near is some(found) and moves_under_half(told, found.places) { return near }
  cheapest([near, best_of(as_told, pins, hot_efforts, seed)])
}

fn moves_under_half(told: Told, places: Places) -> Bool {
  2 * places.count((id, place) => (told.places.get(id) else place) != place) < places.size
}

// The chart that has just these places, if it has no gap that the told one didn't.
fn standing_at(choir: Choir, places: Places, told: Told, pins: Places) -> Chart? {
  claim if result is some(chart) {
    is_answer(chart, choir, pins)
      and chart.shows(choir, places)
      and every gap in gaps(chart) { told.gaps.has(gap) }
  }

  claim every chart: Chart {
    if chart.shows(choir, places) and is_answer(chart, choir, pins) and told.is_kept_in(chart) {
      result == chart
    }
  }

  chart = try checked(choir, places, pins)
  if gaps(chart).all(gap => told.gaps.has(gap)) { chart } else { none }
}

// The best empty place for a latecomer, with everyone else where they were told.
fn fit_in(latecomer: Singer, choir: Choir, told: Told, usual: Place?, pins: Places) -> Chart? {
  proved require is_lone(latecomer, choir, told)
  claim if result is some(chart) { is_answer(chart, choir, pins) and told.is_kept_in(chart) }
  claim every chart: Chart {
    if is_answer(chart, choir, pins)
        and told.is_kept_in(chart)
        and not brings_blocked_view(chart, latecomer) {
      result is not none
    }
  }

  choices =
    choir.risers.places().filter_map(place => joined_at(place, latecomer, choir, told, pins))
  prove every chart: Chart {
    if chart.choir == choir {
      any spot in chart.spots {
        spot.singer == latecomer and choir.risers.places().has(spot.place)
      }
    }
  }

  prove every place in choir.risers.places() {
    if joined_at(place, latecomer, choir, told, pins) is not none { not choices.is_empty() }
  }

  prove every chart in choices { is_answer(chart, choir, pins) and told.is_kept_in(chart) }
  choices.min_by(chart => rank(chart, latecomer, usual))
}

fn joined_at(place: Place, latecomer: Singer, choir: Choir, told: Told, pins: Places) -> Chart? {
  proved require is_lone(latecomer, choir, told)
  claim if result is some(chart) { is_answer(chart, choir, pins) and told.is_kept_in(chart) }
  claim every chart: Chart {
    if is_answer(chart, choir, pins)
        and told.is_kept_in(chart)
        and chart.spots.has(Spot { singer: latecomer, place })
        and not brings_blocked_view(chart, latecomer) {
      result is not none
    }
  }

  var places = copy told.places
  places[latecomer.id] = place
  chart = try standing_at(choir, places, told, pins)
  if brings_blocked_view(chart, latecomer) { none } else { chart }
}

// A strong neighbor comes first, for someone who's unsure, and then being near their usual place.
fn rank(chart: Chart, latecomer: Singer, usual: Place?) -> (Bool, (Int, Int)) {
  spot = chart.spot_of(latecomer.id) else panic("the latecomer has a place")
  (unsupported(chart).has(spot), distance(chart.choir, usual else spot.place, spot.place))
}

// Someone whom others already hide is no worse off.
fn brings_blocked_view(chart: Chart, latecomer: Singer) -> Bool {
  claim result == any viewer in chart.spots {
    (any other in chart.spots { blocks(chart.choir, viewer, other) })
      and (viewer.singer == latecomer or every other in chart.spots {
        if blocks(chart.choir, viewer, other) { other.singer == latecomer }
      })
  }

  chart.spots.any(viewer => {
    blockers = blockers_of(chart, viewer)
    not blockers.is_empty()
      and (viewer.singer == latecomer or blockers.all(spot => spot.singer == latecomer))
  })
}

// It's in steps from place to place, and then as the crow flies.
fn distance(choir: Choir, from: Place, to: Place) -> (Int, Int) {
  (a, b) = (feet_at(choir.risers, from), feet_at(choir.risers, to))
  (choir.risers.steps_between(from, to), (a.x - b.x).pow(2) + (a.y - b.y).pow(2))
}
