// Where everyone stands and who's pinned, and how that follows a change to the choir.
import ../rules/chart { Chart, Places, can_stand, has_chart }
import ../rules/choir { Choir, Formation }
import ../rules/mirror { mirrored }
import ../rules/risers { Place, Risers }
import ../rules/singer { Singer }
import ../rules/told { Told }
import ../search/arrange { adjust, arrange, checked, is_answer, nudge }
import ../search/efforts { allows_long_searches }
import ../search/late { adjust_late, needs_no_moves }

// The places outlast a change that leaves no room, so that they're still there once it's put right.
pub type Seating {
  pub readonly places: Places = Places(),
  pub readonly pins: Places = Places(),
  // The formation that the places were made for, while she has chosen another.
  pub readonly old_formation: Formation? = none,
}
  // Whoever has a pin and a place is at their pin, whatever has been done to the seating.
  claim every id, pin in @pins { (@places.get(id) else pin) == pin }

// Leaves out any pin that isn't where its singer stands.
pub fn Seating.new(places: Places = Places(), pins: Places = Places()) -> Seating {
  claim identical(result.places, places)
  claim every id, pin in pins { result.pins.has(id) == ((places.get(id) else pin) == pin) }

  Seating { places, pins: pins.filter((id, pin) => (places.get(id) else pin) == pin) }
}

pub data SavedSeating {
  places: Places = Places(),
  pins: Places = Places(),
  old_formation: Formation? = none,
}

// A stray pin in what was saved costs her that pin, and not her whole choir.
pub Seating is StandIn {
  fn stand_in(self) -> SavedSeating {
    SavedSeating { places: @places, pins: @pins, old_formation: @old_formation }
  }

  fn from_stand_in(take saved: SavedSeating) -> Seating? {
    Seating {
      ..Seating(places: saved.places, pins: saved.pins),
      old_formation: saved.old_formation,
    }
  }
}

// The places keep all of a chart's rules, and were made for the choir's formation.
pub spec fn Seating.is_chart_of(self, choir: Choir) -> Bool {
  @old_formation is none and has_chart(choir, @places)
}

// Places that were made for another formation are never a chart, even if they keep the rules.
pub fn Seating.chart(self, choir: Choir) -> Chart? {
  claim (result is not none) == @is_chart_of(choir)
  claim if result is some(chart) { chart.shows(choir, @places) }

  if @old_formation is not none { return none }
  Chart.of(choir, @places)
}

pub fn Seating.change_formation(edit self, from: Formation, to: Formation) {
  made_for = @old_formation else from
  @old_formation = if made_for == to { none } else { made_for }
}

// How much may move: nobody unless a rule needs it, a few so as to close the gaps, or everyone.
pub type Reach = if_needed | close_gaps | afresh

// Follows a change to the choir. The first four claims are those of `search_from`.
pub fn Seating.refit(edit self, choir: Choir, asked: Reach, seed: Int = 1) {
  spec usable = usable_pins(choir, old @pins)
  spec reach = if old @old_formation is none { asked } else { Reach.afresh }
  claim identical(self, old self) or every id, pin in @pins { usable.get(id) == pin }
  claim identical(self, old self) or @is_chart_of(choir)
  claim if search(choir, old @places, usable, reach, seed) is not none {
    @pins == usable and @is_chart_of(choir)
  }

  claim if checked(choir, old @places, usable) is not none {
    @pins == usable and @is_chart_of(choir)
  }

  // After a change of formation, the next chart is a fresh one, however long it is in coming.
  claim if old @old_formation is not none
      and search(choir, old @places, usable, :afresh, seed) is some(fresh) {
    fresh.shows(choir, @places)
  }

  // If the rules and the pins are still kept, then nobody has to move.
  claim if reach == :if_needed and checked(choir, old @places, usable) is not none {
    identical(@places, old @places) and @pins == usable
  }

  if @old_formation is not none { return @search_from(copy @places, choir, :afresh, seed) }
  pins = usable_pins(choir, @pins)
  if asked == :if_needed and checked(choir, @places, pins) is not none {
    @pins = pins
  } else {
    @search_from(copy @places, choir, asked, seed)
  }
}

// Looks for new places, starting from `start`, or failing that from where everyone stands now. A
// pin gives way if it would leave someone without a place.
pub fn Seating.search_from(edit self, start: Places, choir: Choir, reach: Reach, seed: Int) {
  // Nobody is moved or unpinned except to make a chart, so a choir that has one never loses it.
  claim identical(self, old self) or @is_chart_of(choir)

  // No pin is added or moved. One that can be stood at comes out only after a search with the pins
  // has failed.
  spec usable = usable_pins(choir, old @pins)
  claim identical(self, old self) or every id, pin in @pins { usable.get(id) == pin }
  claim if search(choir, start, usable, reach, seed) is some(chart) {
    @pins == usable and chart.shows(choir, @places) and @old_formation is none
  }

  // However the search fares, no pin comes out if the places already keep them all.
  claim if checked(choir, old @places, usable) is not none {
    @pins == usable and @is_chart_of(choir)
  }

  pins = usable_pins(choir, @pins)
  if (search(choir, start, pins, reach, seed) else nudge(choir, @places, pins, seed))
      is some(chart) {
    self = Seating { places: chart.places(), pins }
  } else if search_with_fewer_pins(choir, start, pins, reach, seed) is some(chart) {
    self = Seating(places: chart.places(), pins: pins)
  }
}

// Follows a late change, with as few moves from the told chart as it can find. Its claims about
// pins are those of `search_from`.
pub fn Seating.follow_told(edit self, told: Told, usual: Places, choir: Choir, seed: Int) {
  spec usable = usable_pins(choir, old @pins)
  claim identical(self, old self) or @is_chart_of(choir)
  claim identical(self, old self) or every id, pin in @pins { usable.get(id) == pin }
  claim if adjust_late(choir, told, usual, old @places, usable, seed) is some(chart) {
    @pins == usable and chart.shows(choir, @places) and @old_formation is none
  }

  claim if checked(choir, old @places, usable) is not none {
    @pins == usable and @is_chart_of(choir)
  }

  claim every chart: Chart {
    if needs_no_moves(chart, told) and is_answer(chart, choir, old @pins) {
      @old_formation is none
        and any found: Chart { found.shows(choir, @places) and told.is_kept_in(found) }
    }
  }

  pins = usable_pins(choir, @pins)
  if adjust_late(choir, told, usual, @places, pins, seed) is some(chart) {
    self = Seating { places: chart.places(), pins }
    return
  }

  @search_from(told.places, choir, :close_gaps, seed)

  // With a pin out of the way, there may be a chart close by after all.
  if @pins.size < pins.size
      and adjust_late(choir, told, usual, @places, @pins, seed) is some(chart) {
    self = Seating { places: chart.places(), pins: @pins }
  }
}

// An adjustment in which no pin gives way, from the told chart if there is one.
pub fn Seating.adjusted_from(self, usual: Places, told: Told?, choir: Choir) -> Seating? {
  claim if result is some(seating) { identical(seating.pins, @pins) }

  chart = match told {
    some(start) =>
      adjust_late(choir, start, usual, @places, @pins, 1) else adjust(choir, start.places, @pins, 1)
    none => adjust(choir, usual, @pins, 1)
  }

  Seating { places: try chart?.places(), pins: @pins }
}

fn usable_pins(choir: Choir, pins: Places) -> Places {
  claim every id, pin in result { pins.get(id) == pin }
  claim every id, pin in pins {
    result.has(id)
      == (choir.singer(id) is some(singer)
        and pin.row < choir.risers.rows
        and pin.column < choir.risers.columns
        and (pin.row == 0 or singer.mobility == :climbs))
  }

  pins.filter((id, place) => choir.singer(id) is some(singer) and can_stand(choir, singer, place))
}

fn search(choir: Choir, before: Places, pins: Places, reach: Reach, seed: Int) -> Chart? {
  claim if result is some(chart) { is_answer(chart, choir, pins) }

  if reach == :afresh {
    arrange(choir, before, pins, seed)
  } else {
    adjust(choir, before, pins, seed)
  }
}

// For pins that can't all be kept. It mends the chart without them, and then puts back one at a
// time those that this cost, so that an awkward pin doesn't take harmless ones with it.
fn search_with_fewer_pins(
  choir: Choir,
  start: Places,
  pins: Places,
  reach: Reach,
  seed: Int,
) -> Chart? {
  claim if result is some(chart) { chart.choir == choir }

  var mended = try adjust(choir, start, Places(), seed)
  for id, pin in pins {
    places = mended.places()
    var wanted = pins_kept(mended, pins)
    if wanted.has(id) { continue }
    wanted[id] = pin
    found = if allows_long_searches(choir.risers) {
      adjust(choir, places, wanted, seed)
    } else {
      nudge(choir, places, wanted, seed)
    }

    mended = found else continue
  }

  search(choir, start, pins_kept(mended, pins), reach, seed) else mended
}

fn pins_kept(chart: Chart, pins: Places) -> Places {
  Seating(places: chart.places(), pins: pins).pins
}

pub fn Seating.mirror(edit self, risers: Risers) {
  self = Seating { ..self, places: mirrored(risers, @places), pins: mirrored(risers, @pins) }
}

pub fn Seating.forget(edit self, id: Int) {
  @places.swap_remove(id)
  @pins.swap_remove(id)
}

// Pins a singer where they stand. Someone who's away may have had a pin there, which comes out.
pub fn Seating.pin(edit self, id: Int) {
  claim identical(@places, old @places)
  claim every other, pin in old @pins { pin == @places.get(id) or @pins.get(other) == pin }

  here = copy @places.get(id) else return
  @pins.retain((_, place) => place != here)
  @pins[id] = here
}

pub fn Seating.unpin(edit self, id: Int) { @pins.swap_remove(id) }

pub fn Seating.unpin_all(edit self) { @pins.clear() }

pub type Refusal = no_place | cannot_climb(Singer) | pinned_there(Singer) | would_split(Singer)

pub fn Refusal.message(self) -> Text {
  match self {
    :no_place => "That singer has no place at the moment."
    :cannot_climb(singer) => "{singer.name} has to stay on the floor."
    :pinned_there(singer) => "{singer.name} is pinned there. Take out that pin first."
    :would_split(singer) =>
      "No way was found to keep the sections together with {singer.name} there."
  }
}

// Pins a singer at a place, in exchange for whoever's there. Others move only if a rule needs it,
// and then as few as can be from the told chart, if there is one.
pub fn Seating.move(edit self, choir: Choir, id: Int, to: Place, told: Told? = none) {
  claim if fails { identical(self, old self) } else { @pins.get(id) == to }
  claim if succeeds { @is_chart_of(choir) and @places.get(id) == to }

  // Pinning someone where they stand is never refused, and moves nobody.
  claim if old @chart(choir) is some(chart) and chart.spot_of(id)?.place == to {
    succeeds and chart.shows(choir, @places)
  }

  // No other pin is added or moved. One comes out only if it's at that very place.
  claim every other, pin in @pins { other == id or (old @pins).get(other) == pin }
  claim every other, pin in old @pins { other == id or pin == to or @pins.get(other) == pin }

  chart = @chart(choir) else fail Refusal.no_place
  mover = chart.spot_of(id) else fail Refusal.no_place
  if to.row > 0 and not mover.singer.can_climb() { fail Refusal.cannot_climb(mover.singer) }

  var swapped = chart.places()
  swapped[id] = to
  if chart.spot_at(to) is some(other) and other.singer.id != id {
    if @pins.has(other.singer.id) { fail Refusal.pinned_there(other.singer) }
    swapped[other.singer.id] = mover.place
  }

  // Someone who's away may still have a pin at this place.
  var pins = @pins.filter((_, place) => place != to)
  pins[id] = to
  prove if mover.place == to {
    chart.shows(choir, swapped) and is_answer(chart, choir, pins)
  }

  moved = checked(choir, swapped, pins)
    else (if told is some(start) {
      adjust_late(choir, start, @places, @places, pins, 1)
    } else {
      none
    })
    else adjust(choir, @places, pins, 1)
    else fail Refusal.would_split(mover.singer)
  prove if mover.place == to { moved == chart }
  self = Seating { places: moved.places(), pins }
}
