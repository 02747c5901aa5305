// A change to the plan as a value, so that it can wait its turn, and be made on another thread.
import ../rules/choir { Choir, Director, Formation }
import ../rules/risers { Columns, Place, Rise, Risers, Rows }
import ../rules/roster { too_many_singers }
import ../rules/singer { Singer }
import ./plan { BadName, Plan, TooManySingers }
import ./seating { Reach, Refusal }

// What the sliders set. Nobody moves for it.
pub data Room { rise: Rise, director: Director }

// A singer is given as she saw them, since an id can pass to someone else.
pub type Change =
  | try_again(seed: Int)
  | close_gaps
  | move(singer: Singer, to: Place)
  | set_away(singer: Singer, is_away: Bool)
  | set_formation(Formation)
  | resize(rows: Rows?, columns: Columns?)
  | add(newcomers: List<Singer>, reach: Reach)
  | update(singer: Singer, changed: Singer)
  | remove(Singer)
  | quick(QuickChange)

// These need no search.
pub type QuickChange =
  | pin(id: Int)
  | tell
  | end_day
  | set_curved(Bool)
  | set_mirrored(Bool)
  | set_room(Room)

pub type Outcome = made(Plan) | refused(reason: Text)

pub fn outcome_of(change: Change, take plan: Plan) -> Outcome {
  if mistaken_singer(change, plan) is some(singer) {
    return :refused("{singer.name} was changed or removed meanwhile, so that wasn't done.")
  }

  apply(change, edit plan) catch failure {
    return :refused(match failure {
      Refusal(refusal) => refusal.message()
      TooManySingers(_) => too_many_singers
      BadName(_) => "That would give two singers the same name, so it wasn't done."
    })
  }

  :made(plan)
}

// The singer whom the change is about, if they're no longer as she saw them. An edit or a removal
// would erase any difference, while the other changes only have to reach the right person.
fn mistaken_singer(change: Change, plan: Plan) -> Singer? {
  match change {
    :update(seen, _) | :remove(seen) if not plan.choir.has_unedited(seen) => seen
    :move(seen, _) | :set_away(seen, _) if plan.choir.singer(seen.id)?.name != seen.name => seen
    else => none
  }
}

fn apply(change: Change, edit plan: Plan) {
  match change {
    :try_again(seed) => plan.try_again(seed)
    :close_gaps => plan.close_gaps()
    :move(singer, to) => plan.move(singer.id, to)
    :set_away(singer, is_away) => plan.set_away(singer.id, is_away)
    // It's the same if she went back to it, and then canceled the change that led away.
    :set_formation(formation) => if formation != plan.choir.formation {
      plan.set_formation(formation)
    }
    :resize(rows, columns) => plan.set_risers(resized(plan.choir.risers, rows, columns))
    :add(newcomers, reach) => plan.add(newcomers, reach)
    :update(_, changed) => plan.update(changed)
    :remove(singer) => plan.remove(singer.id)
    :quick(quick) => plan = after_quick_change(quick, plan)
  }
}

pub fn after_quick_change(change: QuickChange, take plan: Plan) -> Plan {
  match change {
    :pin(id) => plan.pin(id)
    :tell => plan.tell()
    :end_day => plan.end_day()
    :set_curved(is_curved) => plan.set_shape(plan.choir.risers.rise, is_curved)
    :set_mirrored(is_mirrored) => plan.set_mirrored(is_mirrored)
    :set_room(room) => return with_room(plan, room)
  }

  plan
}

// The choir as the controls show it while these changes are on their way, so that her next press
// follows on from her last. A newcomer has no id yet, and is left out.
pub fn expected_choir(take choir: Choir, changes: [Change]) -> Choir {
  for change in changes {
    match change {
      :set_away(singer, is_away) => for edit it in choir.singers {
        if it.id == singer.id { it.is_away = is_away }
      }
      :update(singer, changed) => for edit it in choir.singers {
        if it.id == singer.id { it = Singer { ..changed, is_away: it.is_away } }
      }
      :remove(singer) => choir.singers.retain(it => it.id != singer.id)
      :set_formation(formation) => choir.formation = formation
      :resize(rows, columns) => choir.risers = resized(choir.risers, rows, columns)
      :quick(:end_day) => for edit it in choir.singers { it.is_away = false }
      :quick(:set_curved(is_curved)) => choir.risers.is_curved = is_curved
      :quick(:set_mirrored(is_mirrored)) => choir.risers.is_mirrored = is_mirrored
      :quick(:set_room(room)) => {
        choir.risers.rise = room.rise
        choir.director = room.director
      }
      :try_again(_) | :close_gaps | :move(_, _) | :add(_, _) | :quick(:pin(_) | :tell) => {}
    }
  }

  choir
}

// What's still to be done of a change, once another tab has changed the plan. What she has said
// about a singer stands. Anything else could undo what the other tab did.
pub fn after_other_tab(change: Change) -> Change? {
  match change {
    :set_away(_, _) | :update(_, _) | :remove(_) => change
    :add(newcomers, _) => Change.add(newcomers, :if_needed)
    else => none
  }
}

fn resized(risers: Risers, rows: Rows?, columns: Columns?) -> Risers {
  Risers { ..risers, rows: rows else risers.rows, columns: columns else risers.columns }
}

pub fn with_room(take plan: Plan, room: Room) -> Plan {
  plan.set_director(room.director)
  plan.set_shape(room.rise, plan.choir.risers.is_curved)
  plan
}
