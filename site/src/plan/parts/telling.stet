// Recording the chart that the choir has been told, from which late changes start.
part of plan

// Records today's chart as the one that the choir has been told.
pub fn Plan.tell(edit self) {
  // Nobody is moved or unpinned, today or in the usual chart.
  claim identical(self, Plan { ..old self, told: @told }) and @chart() == old @chart()
  claim if old @has_own_chart() and old @chart() is some(chart) {
    @told is some(told)
      and chart.shows(@choir, told.places)
      and told.has_same_singers(@choir)
      and told.is_kept_in(chart)
  } else {
    identical(self, old self)
  }

  if @has_own_chart() and @chart() is some(chart) { @told = Told.of(chart) }
}

// Whoever has come and gone since she told them, the told chart returns exactly with its singers.
// `later` is the plan just before the last of those marks, and has no new pin.
pub proof fn told_places_return(before: Plan, later: Plan, id: Int, is_away: Bool) {
  claim if before.has_own_chart()
      and before.chart() is some(chart)
      and after_telling(before) returns first
      and identical(later.told, first.told)
      and (every pinned, pin in later.today.pins { before.today.pins.get(pinned) == pin })
      and later.choir.singer(id) is not none
      and marked(later, id, is_away) returns last
      and last.choir == before.choir {
    last.chart() == chart
  }
}

fn after_telling(take plan: Plan) -> Plan {
  plan.tell()
  plan
}

fn marked(take plan: Plan, id: Int, is_away: Bool) -> Plan {
  plan.set_away(id, is_away)
  plan
}
