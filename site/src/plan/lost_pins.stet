// Whose pins a change took out, so that she can be told.
import ../rules/singer { Singer }
import ./plan { Plan }
import ./seating { Seating }

// A pin counts even if it isn't on show, as when its singer is away. The day's own pins don't count
// once the day is over, and nor does the pin of someone who has left the choir.
pub fn lost_pins(before: Plan, after: Plan) -> List<Singer> {
  claim every singer in result { after.choir.singers.has(singer) }
  claim every singer in after.choir.singers {
    spec id = singer.id
    spec had_one_today = if before.has_own_chart() {
      before.today.pins.has(id)
    } else {
      before.usual.pins.has(id)
    }

    result.has(singer)
      == ((before.usual.pins.has(id) and not after.usual.pins.has(id))
        or (after.has_own_chart() and had_one_today and not after.today.pins.has(id)))
  }

  after.choir.singers.filter(singer => {
    is_lost(singer, before.usual, after.usual)
      or (after.has_own_chart() and is_lost(singer, before.seating(), after.today))
  })
}

fn is_lost(singer: Singer, before: Seating, after: Seating) -> Bool {
  before.pins.has(singer.id) and not after.pins.has(singer.id)
}
