// The whole document: a choir, its usual seating, and today's while anyone is away.
import json { Json }
import ../rules/chart { Chart }
import ../rules/choir { Choir, Director, Formation }
import ../rules/review { Move, moves_since }
import ../rules/risers { Place, Risers, most_columns, most_rows }
import ../rules/singer { Singer }
import ./seating { Reach, Seating }

pub const most_singers = most_rows * most_columns

// Today's seating is made from the usual one, which absences never change. So it's all still there
// when everyone is back.
pub data Plan { choir: Choir, usual: Seating = Seating(), today: Seating = Seating() }

pub Plan is Json { is_saved = true }

pub fn Plan.of(choir: Choir) -> Plan {
  var plan = Plan { choir }
  plan.refit(:afresh)
  plan
}

// Returns none for text that this page couldn't have saved.
pub fn read_plan(text: Str) -> Plan? {
  plan = try json.try_decode<Plan>(text)
  ids = plan.choir.singers.map(singer => singer.id)
  is_sound = ids.size <= most_singers
    and Set.of(ids).size == ids.size
    and ids.all(id => 0 <= id < 1_000_000_000)
  if is_sound { plan } else { none }
}

pub fn Plan.has_absences(self) -> Bool { @choir.singers.any(singer => singer.is_away) }

// The seating that's on show.
pub fn Plan.seating(self) -> edit Seating {
  if @has_absences() { @today } else { @usual }
}

pub fn Plan.chart(self) -> Chart? { Chart.of(@choir, @seating().places) }

// Who stands somewhere other than usual today. It's none if there's no usual chart to compare with.
pub fn Plan.moves(self) -> List<Move>? {
  usual = try Chart.of(with_everyone(@choir), @usual.places)
  moves_since(usual.places(), try @chart())
}

fn with_everyone(choir: Choir) -> Choir {
  Choir { ..choir, singers: choir.singers.map(singer => Singer { ..singer, is_away: false }) }
}

// While anyone is away, this tries another adjustment, and leaves the usual seating alone.
pub fn Plan.try_again(edit self, seed: Int) {
  if @has_absences() {
    @adjust_today(:afresh, seed: seed)
  } else {
    @usual.refit(@choir, :afresh, seed: seed)
  }
}

pub fn Plan.close_gaps(edit self) {
  choir = copy @choir
  @seating().refit(choir, :close_gaps)
}

pub fn Plan.move(edit self, id: Int, to: Place) {
  choir = copy @choir
  @seating().move(choir, id, to)
}

pub fn Plan.pin(edit self, id: Int) { @move(id, @chart()?.spot_of(id)?.place else return) }

pub fn Plan.unpin(edit self, id: Int) { @seating().unpin(id) }

pub fn Plan.unpin_all(edit self) { @seating().unpin_all() }

pub fn Plan.set_away(edit self, id: Int, is_away: Bool) {
  claim identical(@usual, old @usual)

  at = @choir.singers.find_where(singer => singer.id == id) else return
  if not @has_absences() { @today = @usual }
  @choir.singers[at].is_away = is_away
  if @has_absences() { @adjust_today(:close_gaps) }
}

pub fn Plan.bring_everyone_back(edit self) {
  claim identical(@usual, old @usual) and not @has_absences()

  @choir = with_everyone(@choir)
}

// Nobody moves for this, so that she can see what it does to the sight lines.
pub fn Plan.set_director(edit self, director: Director) { @choir.director = director }

pub fn Plan.set_risers(edit self, risers: Risers) {
  is_same_size = risers.rows == @choir.risers.rows and risers.columns == @choir.risers.columns
  @choir.risers = risers
  if not is_same_size { @refit(:afresh) }
}

pub fn Plan.set_formation(edit self, formation: Formation) {
  @choir.formation = formation
  @refit(:afresh)
}

pub data TooManySingers {}

// Gives each newcomer an id, in place of the one that they come with.
pub fn Plan.add(edit self, newcomers: [Singer], reach: Reach) {
  if @choir.singers.size + newcomers.size > most_singers { fail TooManySingers {} }
  next_id = (@choir.singers.map(singer => singer.id).max() else 0) + 1
  for at, singer in newcomers { @choir.singers.push(Singer { ..singer, id: next_id + at }) }
  @refit(reach)
}

// Changes all but whether they're away.
pub fn Plan.update(edit self, changed: Singer) {
  at = @choir.singers.find_where(singer => singer.id == changed.id) else return
  @choir.singers[at] = Singer { ..changed, is_away: @choir.singers[at].is_away }
  @refit(:if_needed)
}

pub fn Plan.remove(edit self, id: Int) {
  @choir.singers.retain(singer => singer.id != id)
  @usual.forget(id)
  @today.forget(id)
  @refit(:close_gaps)
}

fn Plan.refit(edit self, reach: Reach) {
  before = copy @usual.places
  @usual.refit(with_everyone(@choir), reach)
  if not @has_absences() { return }
  if reach == :if_needed and @usual.places == before {
    @today.refit(@choir, reach)
  } else {
    @adjust_today(reach)
  }
}

// If the whole choir doesn't fit, there's no usual chart to stay near. Today's own is then
// refitted, as far as `reach` allows.
fn Plan.adjust_today(edit self, reach: Reach, seed: Int = 1) {
  claim identical(@usual, old @usual)

  if Chart.of(with_everyone(@choir), @usual.places) is none {
    return @today.refit(@choir, reach, seed: seed)
  }

  @today.search_from(@usual.places, @choir, :close_gaps, seed)
}
