// Marking who's away, and ending the day.
part of plan

pub fn Plan.set_away(edit self, id: Int, is_away: Bool) {
  // The usual chart and the told one never change. Unless they've been told, the usual one is on
  // show again once the last singer is back.
  claim identical(@usual, old @usual) and @usual_chart() == old @usual_chart()
  claim identical(@told, old @told) and identical(@visit, old @visit)
  claim if not @has_absences() and @told is none { @chart() == old @usual_chart() }

  // That singer is marked, and nothing else about the choir changes.
  claim @choir == Choir { ..old @choir, singers: @choir.singers }
    and @choir.singers.size == old @choir.singers.size
  claim every at, singer in old @choir.singers {
    @choir.singers[at] == if singer.id == id { Singer { ..singer, is_away } } else { singer }
  }

  // The day's list starts from the usual chart as it is at the first absence.
  claim @keeps_start_of(old self)
  claim if not old @has_own_chart() { @starting_places() == old @usual_chart()?.places() }

  // The first absence starts from the usual pins, and not from those of an earlier Sunday.
  claim if @has_own_chart() and not old @has_own_chart() {
    every pinned, pin in @today.pins { @usual.pins.get(pinned) == pin }
  }

  // If there's a chart in which nobody who was told has to move, then nobody does.
  claim if @told is some(told) and @choir.singer(id) is not none {
    every chart: Chart {
      if needs_no_moves(chart, told) and is_answer(chart, @choir, old @today.pins) {
        @chart() is some(shown) and told.is_kept_in(shown)
      }
    }
  }

  at = @choir.singers.find_where(singer => singer.id == id) else return
  if not @has_own_chart() {
    @today = @usual
    @day_start = none
  }

  @choir.singers[at].is_away = is_away
  if @has_own_chart() { @adjust_today(:close_gaps) }
}

pub fn Plan.end_day(edit self) {
  claim identical(@usual, old @usual) and not @has_absences() and @told is none
  claim @chart() == old @usual_chart() and identical(@seating(), old @usual)
  claim identical(@visit, old @visit)

  @told = none
  @choir = with_everyone(@choir)
}
