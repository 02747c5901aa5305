// How the usual chart and today's follow a change to the choir.
part of plan

// Once they've been told, a change that doesn't affect who can stand where today moves nobody
// today, whatever it does to the usual chart.
fn Plan.refit(edit self, reach: Reach, affects_today: Bool = true) {
  claim identical(self, Plan { ..old self, usual: @usual, today: @today })
  claim identical(@usual, old @usual) or @usual.is_chart_of(with_everyone(@choir))

  before = copy @usual.places
  @usual.refit(with_everyone(@choir), reach)
  may_stay = if @told is none {
    reach == :if_needed and @usual.places == before
  } else {
    not affects_today
  }

  @refit_today(reach, may_stay)
}

fn Plan.refit_today(edit self, reach: Reach, may_stay: Bool) {
  claim identical(self, Plan { ..old self, today: @today })

  if not @has_own_chart() { return }
  if may_stay { @today.refit(@choir, :if_needed) } else { @adjust_today(reach) }
}

// Stays near the told chart, or else the usual one. If the whole choir doesn't fit, there may be
// neither. Today's own is then refitted, as far as `reach` allows.
fn Plan.adjust_today(edit self, reach: Reach, seed: Int = 1) {
  claim identical(self, Plan { ..old self, today: @today })
  claim every id, pin in @today.pins { (old @today.pins).get(id) == pin }
  claim if @has_own_chart() { @keeps_pins_of(old self) }
  claim if @told is some(told) {
    every chart: Chart {
      if needs_no_moves(chart, told) and is_answer(chart, @choir, old @today.pins) {
        @today.old_formation is none and any found: Chart {
          found.shows(@choir, @today.places) and told.is_kept_in(found)
        }
      }
    }
  }

  if @told is some(told) { return @today.follow_told(told, @usual.places, @choir, seed) }

  if @usual_chart() is none { return @today.refit(@choir, reach, seed: seed) }

  @today.search_from(@usual.places, @choir, :close_gaps, seed)
}
