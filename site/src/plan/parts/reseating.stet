// Moves, pins, Try again and Close up, which change only the seating that's on show.
part of plan

// Nothing but the seating on show has changed.
pub spec fn Plan.is_reseating_of(self, before: Plan) -> Bool {
  @choir == before.choir
    and identical(@told, before.told)
    and identical(@day_start, before.day_start)
    and identical(@visit, before.visit)
    and if before.has_own_chart() { identical(@usual, before.usual) }
}

// If a chart was on show, one still is, and whoever was pinned on it has the same pin.
pub spec fn Plan.keeps_pins_of(self, before: Plan) -> Bool {
  if before.chart() is some(chart) {
    @chart() is not none and every spot in chart.spots {
      @seating().pins.get(spot.singer.id) == before.seating().pins.get(spot.singer.id)
    }
  }
}

// While today has its own chart, this tries another adjustment, and leaves the usual seating alone.
pub fn Plan.try_again(edit self, seed: Int) {
  claim @is_reseating_of(old self) and @keeps_pins_of(old self)

  if @has_own_chart() {
    @adjust_today(:afresh, seed: seed)
  } else {
    @usual.refit(@choir, :afresh, seed: seed)
  }
}

pub fn Plan.close_gaps(edit self) {
  claim @is_reseating_of(old self) and @keeps_pins_of(old self)

  choir = copy @choir
  if @told is some(told) {
    // She no longer puts up with the gaps that it had.
    @today.follow_told(Told { ..told, gaps: [] }, @usual.places, choir, 1)
  } else {
    @seating().refit(choir, :close_gaps)
  }
}

pub fn Plan.move(edit self, id: Int, to: Place) {
  claim @is_reseating_of(old self)
  claim if fails {
    identical(self, old self)
  } else {
    @seating().pins.get(id) == to
      and @seating().places.get(id) == to
      and @seating().is_chart_of(@choir)
  }

  (choir, told) = (copy @choir, copy @told)
  @seating().move(choir, id, to, told: told)
}

pub fn Plan.pin(edit self, id: Int) {
  claim @is_reseating_of(old self)
  claim if old @chart() is some(chart) and chart.spot_of(id) is some(spot) {
    @seating().pins.get(id) == spot.place and chart.shows(@choir, @seating().places)
  }

  if @chart()?.spot_of(id) is not none { @seating().pin(id) }
}

pub fn Plan.unpin(edit self, id: Int) {
  claim @is_reseating_of(old self) and identical(@seating().places, old @seating().places)
  claim every other: Int {
    @seating().pins.get(other) == if other == id { none } else { (old @seating().pins).get(other) }
  }

  @seating().unpin(id)
}

pub fn Plan.unpin_all(edit self) {
  claim @is_reseating_of(old self) and identical(@seating().places, old @seating().places)
  claim @seating().pins.is_empty()

  @seating().unpin_all()
}

// Today's chart adjusted again without one pin. It's none if no chart is found with all the others.
pub fn Plan.without_pin_today(self, id: Int) -> Plan? {
  claim if result is some(plan) {
    plan.choir == @choir
      and identical(plan.usual, @usual)
      and identical(plan.told, @told)
      and identical(plan.day_start, @day_start)
      and identical(plan.visit, @visit)
      and every other: Int {
        plan.today.pins.get(other) == if other == id { none } else { @today.pins.get(other) }
      }
  }

  var today = copy @today
  today.unpin(id)
  Plan { ..self, today: try today.adjusted_from(@usual.places, @told, @choir) }
}
