// A change to the plan as a value, so that it can wait its turn, and be made on another thread.
import ../rules/choir { Director, Formation }
import ../rules/risers { Columns, Place, Rise, Risers, Rows }
import ../rules/roster { most_singers }
import ../rules/singer { Singer }
import ./plan { BadName, Plan, TooManySingers }
import ./seating { Reach, Refusal }

// What the sliders set. Nobody moves for it.
pub data Room { rise: Rise, director: Director }

// A singer is given as she saw them, since an id can pass to someone else.
pub type Change =
  | try_again(seed: Int)
  | close_gaps
  | move(singer: Singer, to: Place)
  | pin(Singer)
  | set_away(singer: Singer, is_away: Bool)
  | bring_everyone_back
  | set_formation(Formation)
  | resize(rows: Rows?, columns: Columns?)
  | set_curved(Bool)
  | set_room(Room)
  | add(newcomers: List<Singer>, reach: Reach)
  | update(singer: Singer, changed: Singer)
  | remove(Singer)

pub type Outcome = made(Plan) | refused(reason: Text)

pub fn outcome_of(change: Change, take plan: Plan) -> Outcome {
  if mistaken_singer(change, plan) is some(singer) {
    return :refused("{singer.name} was changed or removed meanwhile, so that wasn't done.")
  }

  apply(change, edit plan) catch failure {
    return :refused(match failure {
      Refusal(refusal) => refusal.message()
      TooManySingers(_) => "A choir can have up to {most_singers} singers."
      BadName(_) => "That would give two singers the same name, so it wasn't done."
    })
  }

  :made(plan)
}

// The singer whom the change is about, if they're no longer as she saw them. An edit or a removal
// would erase any difference, while the other changes only have to reach the right person.
fn mistaken_singer(change: Change, plan: Plan) -> Singer? {
  singers = plan.choir.singers
  match change {
    :update(seen, _) | :remove(seen) => if singers.any(
      it => Singer { ..it, is_away: seen.is_away } == seen
    ) {
      none
    } else {
      seen
    }
    :move(seen, _) | :pin(seen) | :set_away(seen, _) => if singers.any(
      it => it.id == seen.id and it.name == seen.name
    ) {
      none
    } else {
      seen
    }
    else => none
  }
}

fn apply(change: Change, edit plan: Plan) {
  risers = plan.choir.risers
  match change {
    :try_again(seed) => plan.try_again(seed)
    :close_gaps => plan.close_gaps()
    :move(singer, to) => plan.move(singer.id, to)
    :pin(singer) => plan.pin(singer.id)
    :set_away(singer, is_away) => plan.set_away(singer.id, is_away)
    :bring_everyone_back => plan.bring_everyone_back()
    :set_formation(formation) => plan.set_formation(formation)
    :resize(rows, columns) => plan.set_risers(resized(risers, rows, columns))
    :set_curved(is_curved) => plan.set_risers(Risers { ..risers, is_curved })
    :set_room(room) => plan = with_room(plan, room)
    :add(newcomers, reach) => plan.add(newcomers, reach)
    :update(_, changed) => plan.update(changed)
    :remove(singer) => plan.remove(singer.id)
  }
}

fn resized(risers: Risers, rows: Rows?, columns: Columns?) -> Risers {
  Risers { ..risers, rows: rows else risers.rows, columns: columns else risers.columns }
}

pub fn with_room(take plan: Plan, room: Room) -> Plan {
  plan.set_director(room.director)
  plan.set_risers(Risers { ..plan.choir.risers, rise: room.rise })
  plan
}
