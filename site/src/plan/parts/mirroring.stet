// Turning the chart the other way round.
part of plan

pub table Hindrance | message: Str {
  told              | "The choir has been told. End the day to mirror the chart."
  absences          | "Someone is away. The chart can be mirrored once everyone's back."
  no_chart          | "There's no chart to mirror."
}

// What keeps her from turning Mirrored on or off, if anything does.
pub fn Plan.mirror_hindrance(self) -> Hindrance? {
  claim (result is none)
    == (@told is none
      and (every singer in @choir.singers { not singer.is_away })
      and @chart() is some(chart)
      and not chart.spots.is_empty())

  if @told is not none { return :told }
  if @has_absences() { return :absences }
  if @choir.singers.is_empty() or @chart() is none { return :no_chart }
  none
}

// The shift between the rows is mirrored too, so everyone keeps their neighbors without a search.
pub fn Plan.set_mirrored(edit self, is_mirrored: Bool) {
  spec is_turned = is_mirrored != old @choir.risers.is_mirrored and old @mirror_hindrance() is none
  spec risers = Risers { ..old @choir.risers, is_mirrored }
  claim if is_turned {
    @choir == Choir { ..old @choir, risers } and @told is none
  } else {
    identical(self, old self)
  }

  // There's still a chart. It's the usual one, and has everyone at the matching place.
  claim if is_turned and old @chart() is some(before) {
    @chart() is some(after) and @usual_chart() == after and every spot in before.spots {
      after.spot_of(spot.singer.id) is some(moved)
        and moved.place.row == spot.place.row
        and moved.place.column == risers.columns - 1 - spot.place.column
    }
  }

  // Pins go with their singers.
  claim if is_turned {
    every id: Int {
      @usual.places.get(id) == (old @usual.places).get(id).map(place => opposite(risers, place))
        and @usual.pins.get(id) == (old @usual.pins).get(id).map(place => opposite(risers, place))
    }
  }

  // Nobody changes rows, and no pin comes out or is added.
  claim every id: Int {
    @usual.places.get(id)?.row == (old @usual.places).get(id)?.row
      and @usual.pins.has(id) == (old @usual.pins).has(id)
  }

  if is_mirrored == @choir.risers.is_mirrored or @mirror_hindrance() is not none { return }
  spec shown = @chart()
  @usual.mirror(@choir.risers)
  @choir.risers.is_mirrored = is_mirrored
  proof if shown is some(chart) { mirror_image_is_a_chart(chart, @usual.places) }
}

// Mirroring twice gives back the same plan, with just the same places and pins.
pub proof fn mirroring_twice_changes_nothing(before: Plan) {
  claim if flipped(before) returns once and flipped(once) returns twice { twice == before }
}

fn flipped(take plan: Plan) -> Plan {
  plan.set_mirrored(not plan.choir.risers.is_mirrored)
  plan
}
