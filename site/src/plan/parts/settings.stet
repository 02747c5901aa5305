// The risers, the formation and where she stands.
part of plan

// Nobody moves for this, so that she can see what it does to the sight lines.
pub fn Plan.set_director(edit self, director: Director) {
  claim identical(self, Plan { ..old self, choir: Choir { ..old @choir, director } })

  @choir.director = director
}

pub fn Plan.set_shape(edit self, rise: Rise, is_curved: Bool) {
  spec risers = Risers { ..old @choir.risers, rise, is_curved }
  claim identical(self, Plan { ..old self, choir: Choir { ..old @choir, risers } })

  @choir.risers = Risers { ..@choir.risers, rise, is_curved }
}

pub fn Plan.set_risers(edit self, risers: Risers) {
  claim @choir == Choir { ..old @choir, risers }
  claim if risers.rows == old @choir.risers.rows and risers.columns == old @choir.risers.columns {
    identical(self, Plan { ..old self, choir: @choir })
  } else {
    @told is none and @day_start is none
  }

  // If the whole choir is left with no chart, its places and pins wait for one.
  claim if not @usual.is_chart_of(with_everyone(@choir)) { identical(@usual, old @usual) }

  // They're the chart again as soon as they keep the rules, unless the formation has changed.
  claim if old @usual_chart() is none and (old @usual).is_chart_of(with_everyone(@choir)) {
    identical(@usual, old @usual) and @usual_chart() is not none
  }

  is_same_size = risers.rows == @choir.risers.rows and risers.columns == @choir.risers.columns
  had_chart = @usual_chart() is not none
  @choir.risers = risers
  if not is_same_size { @rearrange(had_chart) }
}

pub fn Plan.set_formation(edit self, formation: Formation) {
  claim @choir == Choir { ..old @choir, formation } and @told is none and @day_start is none

  // If it leaves no chart, her last places wait with the formation that they were made for.
  spec made_for = old @usual.old_formation else old @choir.formation
  claim if not @usual.is_chart_of(with_everyone(@choir)) {
    identical(@usual.places, old @usual.places)
      and identical(@usual.pins, old @usual.pins)
      and @usual.old_formation == if made_for == formation { none } else { made_for }
  }

  had_chart = @usual_chart() is not none
  @usual.change_formation(@choir.formation, formation)
  @today.change_formation(@choir.formation, formation)
  @choir.formation = formation
  @rearrange(had_chart)
}

// After a change of size or formation, everyone is arranged afresh, unless it has brought back her
// last chart.
fn Plan.rearrange(edit self, had_chart: Bool) {
  @told = none
  @day_start = none
  if had_chart or @usual_chart() is none {
    @arrange_afresh()
  } else if @has_absences() {
    @adjust_today(:close_gaps)
  }
}

// A resize that leaves no chart, and is then reversed, costs her no place and no pin.
pub proof fn a_slip_costs_nothing(before: Plan, slip: Risers) {
  claim if resized(before, slip) returns slipped
      and resized(slipped, before.choir.risers) returns reversed
      and before.usual_chart() is not none
      and slipped.usual_chart() is none {
    identical(reversed.usual, before.usual) and reversed.usual_chart() == before.usual_chart()
  }
}

fn resized(take plan: Plan, risers: Risers) -> Plan {
  plan.set_risers(risers)
  plan
}
