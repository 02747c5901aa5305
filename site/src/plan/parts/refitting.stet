// How the usual chart and today's follow a change to the choir.
part of plan

type RosterChange = added(Reach) | edited(id: Int) | removed(id: Int)

// How much of a chart may move for it.
table reach_of(change: RosterChange) -> Reach {
  :added(reach) => reach
  :edited(_)    => :if_needed
  :removed(_)   => :close_gaps
}

fn Plan.arrange_afresh(edit self) {
  claim identical(self, Plan { ..old self, usual: @usual, today: @today })
  claim identical(@usual, old @usual) or @usual.is_chart_of(with_everyone(@choir))

  @usual.refit(with_everyone(@choir), :afresh)
  if @has_own_chart() { @adjust_today(:afresh) }
}

// Refits both charts, once the roster has changed. `before` is the plan from before that.
fn Plan.follow(edit self, change: RosterChange, before: Plan) {
  claim identical(self, Plan { ..old self, usual: @usual, today: @today })
  claim if change is :removed(id) and before.usual_before(id) is some(earlier) {
    identical(@usual, earlier)
  } else {
    identical(@usual, old @usual) or @usual.is_chart_of(with_everyone(@choir))
  }

  // A visitor's removal takes back what their coming did.
  if change is :removed(id) and before.usual_before(id) is some(earlier) {
    @usual = earlier
  } else {
    @usual.refit(with_everyone(@choir), reach_of(change))
  }

  if not @has_own_chart() { return }
  if @is_today_upset_by(change, before) {
    @adjust_today(reach_of(change))
  } else {
    @today.refit(@choir, :if_needed)
  }
}

// Whether today's chart is adjusted again. If it isn't, nobody moves today unless a rule needs it.
fn Plan.is_today_upset_by(self, change: RosterChange, before: Plan) -> Bool {
  // Until they've been told, today's chart follows the usual one.
  if @told is none {
    return reach_of(change) != :if_needed or @usual.places != before.usual.places
  }

  // After that, all that counts is who's here and where they can stand.
  match change {
    :added(_) => true
    :edited(id) | :removed(id) => needs_today(@choir, id) != needs_today(before.choir, id)
  }
}

// A singer's part, and whether they can climb. It's none if they aren't here.
fn needs_today(choir: Choir, id: Int) -> (Part, Bool)? {
  singer = try choir.singer(id)
  if singer.is_away { none } else { (singer.part, singer.can_climb()) }
}

// Stays near the told chart, or else the usual one. If the whole choir doesn't fit, there may be
// neither. Today's own is then refitted, as far as `reach` allows.
fn Plan.adjust_today(edit self, reach: Reach, seed: Int = 1) {
  claim identical(self, Plan { ..old self, today: @today })
  claim every id, pin in @today.pins { (old @today.pins).get(id) == pin }
  claim if @has_own_chart() { @keeps_pins_of(old self) }
  claim if @told is some(told) {
    every chart: Chart {
      if needs_no_moves(chart, told) and is_answer(chart, @choir, old @today.pins) {
        @today.old_formation is none and any found: Chart {
          found.shows(@choir, @today.places) and told.is_kept_in(found)
        }
      }
    }
  }

  if @told is some(told) { return @today.follow_told(told, @usual.places, @choir, seed) }

  if @usual_chart() is none { return @today.refit(@choir, reach, seed: seed) }

  @today.search_from(@usual.places, @choir, :close_gaps, seed)
}
