// The whole document: a choir, its usual seating, today's if it has its own, and the charts that
// the day's lists start from.
import json { Json }
import ../rules/chart { Chart, Places }
import ../rules/choir { Choir, Director, Formation }
import ../rules/mirror { mirror_image_is_a_chart, opposite }
import ../rules/review { Move, moves_since }
import ../rules/risers { Place, Rise, Risers }
import ../rules/roster { is_roster, is_sound, most_singers }
import ../rules/singer { Singer }
import ../rules/told { Told, in_reading_order, is_in_reading_order }
import ../search/arrange { is_answer }
import ../search/late { needs_no_moves }
import ./seating { Reach, Seating }

// The last singer to be added, with the usual seating from before they came. It also has the choir
// and the seating as they then became, so that any later change to either shows.
pub data Visit { id: Int, before: Seating, choir: Choir, usual: Seating }

// Today's seating is made from the usual one, which absences never change. So it's all still there
// when everyone is back.
pub type Plan {
  pub readonly choir: Choir,
  pub readonly usual: Seating = Seating(),
  pub readonly today: Seating = Seating(),
  pub readonly told: Told? = none,
  // The usual places as the day began. They're set aside by the day's first change to the roster.
  pub readonly day_start: Places? = none,
  pub readonly visit: Visit? = none,
}
  // No change, and nothing that's read, can give two singers one name.
  claim is_roster(@choir.singers)
  // An id that's free for a new singer is never on the told chart.
  claim if @told is some(told) {
    every id, _ in told.places {
      any singer in @choir.singers { singer.id == id }
    }
  }
  // Nor is it on the chart that the day began with.
  claim if @day_start is some(places) {
    every id, _ in places {
      any singer in @choir.singers { singer.id == id }
    }
  }

pub data SavedPlan {
  choir: Choir,
  usual: Seating = Seating(),
  today: Seating = Seating(),
  told: Told? = none,
  day_start: Places? = none,
  visit: Visit? = none,
}

pub Plan is StandIn {
  fn stand_in(self) -> SavedPlan {
    SavedPlan {
      choir: @choir,
      usual: @usual,
      today: @today,
      told: @told,
      day_start: @day_start,
      visit: @visit,
    }
  }

  fn from_stand_in(take saved: SavedPlan) -> Plan? {
    if not is_sound(saved.choir.singers) { return none }
    if edit saved.told is some(told) {
      told.places.retain((id, _) => saved.choir.singer(id) is not none)
    }

    if edit saved.day_start is some(places) {
      places.retain((id, _) => saved.choir.singer(id) is not none)
    }

    SavedPlan { choir, usual, today, told, day_start, visit } = take saved
    Plan { choir, usual, today, told, day_start, visit }
  }
}

pub Plan is Json { is_saved = true }

pub fn Plan.new(choir: Choir, usual: Seating = Seating()) -> Plan {
  require is_sound(choir.singers)

  Plan { choir, usual }
}

// A plan in which everyone has been arranged.
pub fn Plan.of(choir: Choir) -> Plan {
  var plan = Plan(choir)
  plan.refit(:afresh)
  plan
}

// Returns none for text that this page couldn't have saved.
pub fn read_plan(text: Str) -> Plan? { json.try_decode<Plan>(text) }

pub fn Plan.has_absences(self) -> Bool {
  claim result == any singer in @choir.singers { singer.is_away }

  @choir.singers.any(singer => singer.is_away)
}

// Whether today has a chart of its own. Once they've been told, it has one even with nobody away.
pub fn Plan.has_own_chart(self) -> Bool { @has_absences() or @told is not none }

// The seating that's on show.
pub fn Plan.seating(self) -> edit Seating {
  if @has_own_chart() { @today } else { @usual }
}

pub fn Plan.chart(self) -> Chart? {
  spec shown = if @has_absences() or @told is not none { @today } else { @usual }

  // It's of the singers who are here today, at today's places and pins.
  claim if result is some(chart) {
    chart.spots.map(spot => spot.singer) == @choir.singers.filter(singer => not singer.is_away)
      and chart.shows(@choir, shown.places)
      and is_answer(chart, @choir, shown.pins)
  }

  claim (result is not none) == shown.is_chart_of(@choir)

  @seating().chart(@choir)
}

// The chart of the whole choir.
fn Plan.usual_chart(self) -> Chart? {
  claim if result is some(chart) { chart.shows(with_everyone(@choir), @usual.places) }
  claim (result is not none) == @usual.is_chart_of(with_everyone(@choir))

  @usual.chart(with_everyone(@choir))
}

// Where the day's list starts from: the usual chart as the day began, or else the day's first.
pub fn Plan.starting_places(self) -> Places? {
  claim if result is some(places) {
    every id, _ in places {
      any singer in @choir.singers { singer.id == id }
    }
  }

  // Until the roster changes, it's the usual chart.
  claim if @day_start is none or not @has_own_chart() {
    (result is not none) == @usual.is_chart_of(with_everyone(@choir))
      and if result is some(places) {
        every singer in @choir.singers { places.get(singer.id) == @usual.places.get(singer.id) }
      }
  }

  if @has_own_chart() and @day_start is some(places) { return places }
  @usual_chart()?.places()
}

// A change to the roster may change the usual chart, and the choir hasn't seen the new one.
fn Plan.set_day_start_aside(edit self) {
  claim identical(self, Plan { ..old self, day_start: @day_start })
  claim if @has_own_chart() { identical(@day_start, old @starting_places()) }

  @day_start = if @has_own_chart() { @starting_places() } else { none }
}

// While the day lasts, everyone who's still in the choir starts from where they did.
spec fn Plan.keeps_start_of(self, before: Plan) -> Bool {
  if before.has_own_chart() and @has_own_chart() and before.starting_places() is some(earlier) {
    @starting_places() is some(start)
      and every singer in @choir.singers { start.get(singer.id) == earlier.get(singer.id) }
  }
}

// Who stands somewhere other than at the start of the day. It's none if there's no chart to compare
// with.
pub fn Plan.moves_since_day_start(self) -> List<Move>? {
  claim (result is not none) == (@starting_places() is not none and @chart() is not none)
  claim if result is some(moves) and @chart() is some(today) and @starting_places() is some(start) {
    every spot in today.spots {
      (any move in moves { move.spot == spot }) == (start.get(spot.singer.id) != spot.place)
    }
  }

  claim if result is some(moves) and @chart() is some(today) and @starting_places() is some(start) {
    every move in moves {
      today.spots.has(move.spot) and move.from == start.get(move.spot.singer.id)
    }
  }

  moves_since(try @starting_places(), try @chart())
}

// What she has to read out. Once they've been told, that's only what has changed since.
pub fn Plan.moves(self) -> List<Move>? {
  claim if @told is none {
    result == @moves_since_day_start()
  } else {
    (result is none) == (@chart() is none)
  }

  // Whoever has no line is at their told place, and each line sends someone to their place on show.
  claim if @told is some(told) and result is some(moves) and @chart() is some(today) {
    every spot in today.spots {
      told.places.get(spot.singer.id) == spot.place or any move in moves { move.spot == spot }
    }
  }

  // No line is needless, or comes twice.
  claim if @told is some(told) and result is some(moves) and @chart() is some(today) {
    moves.size == today.spots.count(spot => told.places.get(spot.singer.id) != spot.place)
      and every move in moves {
        today.spots.has(move.spot)
          and move.from == told.places.get(move.spot.singer.id)
          and move.from != move.spot.place
      }
  }

  claim if @told is not none and result is some(moves) { is_in_reading_order(moves) }

  told = @told else return @moves_since_day_start()
  in_reading_order(moves_since(told.places, try @chart()))
}

fn with_everyone(choir: Choir) -> Choir {
  claim result == Choir { ..choir, singers: result.singers }
    and result.singers.size == choir.singers.size
  claim every at, singer in choir.singers {
    result.singers[at] == Singer { ..singer, is_away: false }
  }

  Choir { ..choir, singers: choir.singers.map(singer => Singer { ..singer, is_away: false }) }
}

// Nothing but the seating on show has changed.
pub spec fn Plan.is_reseating_of(self, before: Plan) -> Bool {
  @choir == before.choir
    and identical(@told, before.told)
    and identical(@day_start, before.day_start)
    and identical(@visit, before.visit)
    and if before.has_own_chart() { identical(@usual, before.usual) }
}

// If a chart was on show, one still is, and whoever was pinned on it has the same pin.
pub spec fn Plan.keeps_pins_of(self, before: Plan) -> Bool {
  if before.chart() is some(chart) {
    @chart() is not none and every spot in chart.spots {
      @seating().pins.get(spot.singer.id) == before.seating().pins.get(spot.singer.id)
    }
  }
}

// While today has its own chart, this tries another adjustment, and leaves the usual seating alone.
pub fn Plan.try_again(edit self, seed: Int) {
  claim @is_reseating_of(old self) and @keeps_pins_of(old self)

  if @has_own_chart() {
    @adjust_today(:afresh, seed: seed)
  } else {
    @usual.refit(@choir, :afresh, seed: seed)
  }
}

pub fn Plan.close_gaps(edit self) {
  claim @is_reseating_of(old self) and @keeps_pins_of(old self)

  choir = copy @choir
  if @told is some(told) {
    // She no longer puts up with the gaps that it had.
    @today.follow_told(Told { ..told, gaps: [] }, @usual.places, choir, 1)
  } else {
    @seating().refit(choir, :close_gaps)
  }
}

pub fn Plan.move(edit self, id: Int, to: Place) {
  claim @is_reseating_of(old self)
  claim if fails {
    identical(self, old self)
  } else {
    @seating().pins.get(id) == to
      and @seating().places.get(id) == to
      and @seating().is_chart_of(@choir)
  }

  (choir, told) = (copy @choir, copy @told)
  @seating().move(choir, id, to, told: told)
}

pub fn Plan.pin(edit self, id: Int) {
  claim @is_reseating_of(old self)
  claim if old @chart() is some(chart) and chart.spot_of(id) is some(spot) {
    @seating().pins.get(id) == spot.place and chart.shows(@choir, @seating().places)
  }

  if @chart()?.spot_of(id) is not none { @seating().pin(id) }
}

pub fn Plan.unpin(edit self, id: Int) {
  claim @is_reseating_of(old self) and identical(@seating().places, old @seating().places)
  claim every other: Int {
    @seating().pins.get(other) == if other == id { none } else { (old @seating().pins).get(other) }
  }

  @seating().unpin(id)
}

// Today's chart adjusted again without one pin. It's none if no chart is found with all the others.
pub fn Plan.without_pin_today(self, id: Int) -> Plan? {
  claim if result is some(plan) {
    plan.choir == @choir
      and identical(plan.usual, @usual)
      and identical(plan.told, @told)
      and identical(plan.day_start, @day_start)
      and identical(plan.visit, @visit)
      and every other: Int {
        plan.today.pins.get(other) == if other == id { none } else { @today.pins.get(other) }
      }
  }

  var today = copy @today
  today.unpin(id)
  Plan { ..self, today: try today.adjusted_from(@usual.places, @told, @choir) }
}

pub fn Plan.unpin_all(edit self) {
  claim @is_reseating_of(old self) and identical(@seating().places, old @seating().places)
  claim @seating().pins.is_empty()

  @seating().unpin_all()
}

// Records today's chart as the one that the choir has been told.
pub fn Plan.tell(edit self) {
  // Nobody is moved or unpinned, today or in the usual chart.
  claim identical(self, Plan { ..old self, told: @told }) and @chart() == old @chart()
  claim if old @has_own_chart() and old @chart() is some(chart) {
    @told is some(told)
      and chart.shows(@choir, told.places)
      and told.has_same_singers(@choir)
      and told.is_kept_in(chart)
  } else {
    identical(self, old self)
  }

  if @has_own_chart() and @chart() is some(chart) { @told = Told.of(chart) }
}

pub fn Plan.set_away(edit self, id: Int, is_away: Bool) {
  // The usual chart and the told one never change. Unless they've been told, the usual one is on
  // show again once the last singer is back.
  claim identical(@usual, old @usual) and @usual_chart() == old @usual_chart()
  claim identical(@told, old @told) and identical(@visit, old @visit)
  claim if not @has_absences() and @told is none { @chart() == old @usual_chart() }

  // That singer is marked, and nothing else about the choir changes.
  claim @choir == Choir { ..old @choir, singers: @choir.singers }
    and @choir.singers.size == old @choir.singers.size
  claim every at, singer in old @choir.singers {
    @choir.singers[at] == if singer.id == id { Singer { ..singer, is_away } } else { singer }
  }

  // The day's list starts from the usual chart as it is at the first absence.
  claim @keeps_start_of(old self)
  claim if not old @has_own_chart() { @starting_places() == old @usual_chart()?.places() }

  // The first absence starts from the usual pins, and not from those of an earlier Sunday.
  claim if @has_own_chart() and not old @has_own_chart() {
    every pinned, pin in @today.pins { @usual.pins.get(pinned) == pin }
  }

  // If there's a chart in which nobody who was told has to move, then nobody does.
  claim if @told is some(told) and @choir.singer(id) is not none {
    every chart: Chart {
      if needs_no_moves(chart, told) and is_answer(chart, @choir, old @today.pins) {
        @chart() is some(shown) and told.is_kept_in(shown)
      }
    }
  }

  at = @choir.singers.find_where(singer => singer.id == id) else return
  if not @has_own_chart() {
    @today = @usual
    @day_start = none
  }

  @choir.singers[at].is_away = is_away
  if @has_own_chart() { @adjust_today(:close_gaps) }
}

// Whoever has come and gone since she told them, the told chart returns exactly with its singers.
// `later` is the plan just before the last of those marks, and has no new pin.
pub proof fn told_places_return(before: Plan, later: Plan, id: Int, is_away: Bool) {
  claim if before.has_own_chart()
      and before.chart() is some(chart)
      and after_telling(before) returns first
      and identical(later.told, first.told)
      and (every pinned, pin in later.today.pins { before.today.pins.get(pinned) == pin })
      and later.choir.singer(id) is not none
      and marked(later, id, is_away) returns last
      and last.choir == before.choir {
    last.chart() == chart
  }
}

fn after_telling(take plan: Plan) -> Plan {
  plan.tell()
  plan
}

fn marked(take plan: Plan, id: Int, is_away: Bool) -> Plan {
  plan.set_away(id, is_away)
  plan
}

pub fn Plan.end_day(edit self) {
  claim identical(@usual, old @usual) and not @has_absences() and @told is none
  claim @chart() == old @usual_chart() and identical(@seating(), old @usual)
  claim identical(@visit, old @visit)

  @told = none
  @choir = with_everyone(@choir)
}

// Nobody moves for this, so that she can see what it does to the sight lines.
pub fn Plan.set_director(edit self, director: Director) {
  claim identical(self, Plan { ..old self, choir: Choir { ..old @choir, director } })

  @choir.director = director
}

pub fn Plan.set_shape(edit self, rise: Rise, is_curved: Bool) {
  spec risers = Risers { ..old @choir.risers, rise, is_curved }
  claim identical(self, Plan { ..old self, choir: Choir { ..old @choir, risers } })

  @choir.risers = Risers { ..@choir.risers, rise, is_curved }
}

pub fn Plan.set_risers(edit self, risers: Risers) {
  claim @choir == Choir { ..old @choir, risers }
  claim if risers.rows == old @choir.risers.rows and risers.columns == old @choir.risers.columns {
    identical(self, Plan { ..old self, choir: @choir })
  } else {
    @told is none and @day_start is none
  }

  // If the whole choir is left with no chart, its places and pins wait for one.
  claim if not @usual.is_chart_of(with_everyone(@choir)) { identical(@usual, old @usual) }

  // They're the chart again as soon as they keep the rules, unless the formation has changed.
  claim if old @usual_chart() is none and (old @usual).is_chart_of(with_everyone(@choir)) {
    identical(@usual, old @usual) and @usual_chart() is not none
  }

  is_same_size = risers.rows == @choir.risers.rows and risers.columns == @choir.risers.columns
  had_chart = @usual_chart() is not none
  @choir.risers = risers
  if not is_same_size { @rearrange(had_chart) }
}

// After a change of size or formation, everyone is arranged afresh, unless it has brought back her
// last chart.
fn Plan.rearrange(edit self, had_chart: Bool) {
  @told = none
  @day_start = none
  if had_chart or @usual_chart() is none {
    @refit(:afresh)
  } else if @has_absences() {
    @adjust_today(:close_gaps)
  }
}

// A resize that leaves no chart, and is then reversed, costs her no place and no pin.
pub proof fn a_slip_costs_nothing(before: Plan, slip: Risers) {
  claim if resized(before, slip) returns slipped
      and resized(slipped, before.choir.risers) returns reversed
      and before.usual_chart() is not none
      and slipped.usual_chart() is none {
    identical(reversed.usual, before.usual) and reversed.usual_chart() == before.usual_chart()
  }
}

fn resized(take plan: Plan, risers: Risers) -> Plan {
  plan.set_risers(risers)
  plan
}

pub fn Plan.set_formation(edit self, formation: Formation) {
  claim @choir == Choir { ..old @choir, formation } and @told is none and @day_start is none

  // If it leaves no chart, her last places wait with the formation that they were made for.
  spec made_for = old @usual.old_formation else old @choir.formation
  claim if not @usual.is_chart_of(with_everyone(@choir)) {
    identical(@usual.places, old @usual.places)
      and identical(@usual.pins, old @usual.pins)
      and @usual.old_formation == if made_for == formation { none } else { made_for }
  }

  had_chart = @usual_chart() is not none
  @usual.change_formation(@choir.formation, formation)
  @today.change_formation(@choir.formation, formation)
  @choir.formation = formation
  @rearrange(had_chart)
}

pub table Hindrance | message: Str {
  told              | "The choir has been told. End the day to mirror the chart."
  absences          | "Someone is away. The chart can be mirrored once everyone's back."
  no_chart          | "There's no chart to mirror."
}

// What keeps her from turning Mirrored on or off, if anything does.
pub fn Plan.mirror_hindrance(self) -> Hindrance? {
  claim (result is none)
    == (@told is none
      and (every singer in @choir.singers { not singer.is_away })
      and @chart() is some(chart)
      and not chart.spots.is_empty())

  if @told is not none { return :told }
  if @has_absences() { return :absences }
  if @choir.singers.is_empty() or @chart() is none { return :no_chart }
  none
}

// The shift between the rows is mirrored too, so everyone keeps their neighbors without a search.
pub fn Plan.set_mirrored(edit self, is_mirrored: Bool) {
  spec is_turned = is_mirrored != old @choir.risers.is_mirrored and old @mirror_hindrance() is none
  spec risers = Risers { ..old @choir.risers, is_mirrored }
  claim if is_turned {
    @choir == Choir { ..old @choir, risers } and @told is none
  } else {
    identical(self, old self)
  }

  // There's still a chart. It's the usual one, and has everyone at the matching place.
  claim if is_turned and old @chart() is some(before) {
    @chart() is some(after) and @usual_chart() == after and every spot in before.spots {
      after.spot_of(spot.singer.id) is some(moved)
        and moved.place.row == spot.place.row
        and moved.place.column == risers.columns - 1 - spot.place.column
    }
  }

  // Pins go with their singers.
  claim if is_turned {
    every id: Int {
      @usual.places.get(id) == (old @usual.places).get(id).map(place => opposite(risers, place))
        and @usual.pins.get(id) == (old @usual.pins).get(id).map(place => opposite(risers, place))
    }
  }

  // Nobody changes rows, and no pin comes out or is added.
  claim every id: Int {
    @usual.places.get(id)?.row == (old @usual.places).get(id)?.row
      and @usual.pins.has(id) == (old @usual.pins).has(id)
  }

  if is_mirrored == @choir.risers.is_mirrored or @mirror_hindrance() is not none { return }
  spec shown = @chart()
  @usual.mirror(@choir.risers)
  @choir.risers.is_mirrored = is_mirrored
  proof if shown is some(chart) { mirror_image_is_a_chart(chart, @usual.places) }
}

// Mirroring twice gives back the same plan, with just the same places and pins.
pub proof fn mirroring_twice_changes_nothing(before: Plan) {
  claim if flipped(before) returns once and flipped(once) returns twice { twice == before }
}

fn flipped(take plan: Plan) -> Plan {
  plan.set_mirrored(not plan.choir.risers.is_mirrored)
  plan
}

pub data TooManySingers {}

// The name is blank, or is someone else's.
pub data BadName {}

// Gives each newcomer an id, in place of the one that they come with.
pub fn Plan.add(edit self, newcomers: [Singer], reach: Reach) {
  claim if fails {
    identical(self, old self)
  } else {
    @choir.singers.size == old @choir.singers.size + newcomers.size
      and @choir.singers[..old @choir.singers.size] == old @choir.singers
  }

  claim if succeeds {
    every at, singer in newcomers {
      spec added = @choir.singers[old @choir.singers.size + at]
      added == Singer { ..singer, id: added.id }
    }
  }

  // The told chart is as it was, and has none of them.
  claim identical(@told, old @told)
  claim if @told is some(told) {
    every at in old @choir.singers.size..@choir.singers.size {
      not told.places.has(@choir.singers[at].id)
    }
  }

  claim @keeps_start_of(old self)

  // A lone newcomer's removal would bring back the usual chart as it was.
  claim if succeeds and newcomers.size == 1 and old @usual_chart() is not none {
    @usual_before(@choir.singers[old @choir.singers.size].id) is some(earlier)
      and identical(earlier, old @usual)
  }

  if @choir.singers.size + newcomers.size > most_singers { fail TooManySingers {} }
  var singers = copy @choir.singers
  for singer in newcomers { singers.push(Singer { ..singer, id: unused_id(singers) }) }
  if not is_sound(singers) { fail BadName {} }
  (before, had_chart) = (copy @usual, @usual_chart() is not none)
  @set_day_start_aside()
  @choir.singers = singers
  @refit(reach)
  @visit = if had_chart and newcomers.size == 1 {
    id = @choir.singers[@choir.singers.size - 1].id
    Visit { id, before, choir: with_everyone(@choir), usual: @usual }
  } else {
    none
  }
}

// The usual seating from before this singer was added, unless anything has changed since.
fn Plan.usual_before(self, id: Int) -> Seating? {
  visit = try @visit
  if visit.id != id or visit.choir != with_everyone(@choir) or visit.usual != @usual { return none }
  visit.before
}

// `later` is the plan after any absences, telling and moves for the day, whose claims say that they
// leave these three things alone.
pub proof fn a_visitor_leaves_no_trace(before: Plan, visitor: Singer, reach: Reach, later: Plan) {
  claim if before.usual_chart() is not none
      and (with_visitor(before, visitor, reach) returns added)
      and added.choir.singers.size > before.choir.singers.size
      and identical(later.visit, added.visit)
      and identical(later.usual, added.usual)
      and with_everyone(later.choir) == with_everyone(added.choir)
      and without(later, added.choir.singers[before.choir.singers.size].id) returns last {
    identical(last.usual, before.usual)
  }
}

fn with_visitor(take plan: Plan, visitor: Singer, reach: Reach) -> Plan {
  plan.add([visitor], reach) catch _ {}
  plan
}

fn without(take plan: Plan, id: Int) -> Plan {
  plan.remove(id)
  plan
}

fn unused_id(singers: [Singer]) -> Int {
  var id = 1
  while singers.any(singer => singer.id == id) { id += 1 }
  id
}

// Changes all but whether they're away.
pub fn Plan.update(edit self, changed: Singer) {
  claim if fails {
    identical(self, old self)
  } else {
    @choir.singers.size == old @choir.singers.size and every at, singer in old @choir.singers {
      @choir.singers[at]
        == if singer.id == changed.id {
          Singer { ..changed, is_away: singer.is_away }
        } else {
          singer
        }
    }
  }

  claim identical(@told, old @told) and @keeps_start_of(old self)

  at = @choir.singers.find_where(singer => singer.id == changed.id) else return
  before = copy @choir.singers[at]
  var singers = copy @choir.singers
  singers[at] = Singer { ..changed, is_away: before.is_away }
  if not is_sound(singers) { fail BadName {} }
  @set_day_start_aside()
  @choir.singers = singers
  has_same_needs = changed.part == before.part and changed.can_climb() == before.can_climb()
  @refit(:if_needed, affects_today: not (before.is_away or has_same_needs))
}

pub fn Plan.remove(edit self, id: Int) {
  claim @choir.singers == (old @choir.singers).filter(singer => singer.id != id)

  // They leave the told chart, and nobody else's place on it changes.
  claim (@told is none) == (old @told is none)
  claim if @told is some(told) and old @told is some(before) {
    every other: Int {
      told.places.get(other) == if other == id { none } else { before.places.get(other) }
    }
  }

  claim @keeps_start_of(old self)
  claim if old @usual_before(id) is some(earlier) { identical(@usual, earlier) }

  was_here = @choir.singer(id)?.is_away == false
  earlier = @usual_before(id)
  @visit = none
  @set_day_start_aside()
  if edit @day_start is some(places) { places.swap_remove(id) }
  if edit @told is some(told) { told.places.swap_remove(id) }
  @choir.singers.retain(singer => singer.id != id)
  @today.forget(id)
  if earlier is some(usual) {
    @usual = usual
  } else {
    @usual.forget(id)
    @usual.refit(with_everyone(@choir), :close_gaps)
  }

  may_stay = @told is not none and not was_here
  @refit_today(:close_gaps, may_stay)
}

// Once they've been told, a change that doesn't affect who can stand where today moves nobody
// today, whatever it does to the usual chart.
fn Plan.refit(edit self, reach: Reach, affects_today: Bool = true) {
  claim identical(self, Plan { ..old self, usual: @usual, today: @today })
  claim identical(@usual, old @usual) or @usual.is_chart_of(with_everyone(@choir))

  before = copy @usual.places
  @usual.refit(with_everyone(@choir), reach)
  may_stay = if @told is none {
    reach == :if_needed and @usual.places == before
  } else {
    not affects_today
  }

  @refit_today(reach, may_stay)
}

fn Plan.refit_today(edit self, reach: Reach, may_stay: Bool) {
  claim identical(self, Plan { ..old self, today: @today })

  if not @has_own_chart() { return }
  if may_stay { @today.refit(@choir, :if_needed) } else { @adjust_today(reach) }
}

// Stays near the told chart, or else the usual one. If the whole choir doesn't fit, there may be
// neither. Today's own is then refitted, as far as `reach` allows.
fn Plan.adjust_today(edit self, reach: Reach, seed: Int = 1) {
  claim identical(self, Plan { ..old self, today: @today })
  claim every id, pin in @today.pins { (old @today.pins).get(id) == pin }
  claim if @has_own_chart() { @keeps_pins_of(old self) }
  claim if @told is some(told) {
    every chart: Chart {
      if needs_no_moves(chart, told) and is_answer(chart, @choir, old @today.pins) {
        @today.old_formation is none and any found: Chart {
          found.shows(@choir, @today.places) and told.is_kept_in(found)
        }
      }
    }
  }

  if @told is some(told) { return @today.follow_told(told, @usual.places, @choir, seed) }

  if @usual_chart() is none { return @today.refit(@choir, reach, seed: seed) }

  @today.search_from(@usual.places, @choir, :close_gaps, seed)
}
