// An offer to take out one pin for the day, when that would save most of a long list of moves.
import ../rules/singer { Singer }
import ./plan { Plan }

// Accepting it puts `after` in the place of `before`, so there's no second search to differ.
pub type Offer {
  pub readonly singer: Singer,
  pub readonly move_count: Int,
  pub readonly before: Plan,
  pub readonly after: Plan,
}
  // It turns a list of ten or more moves into just the number that it says, which is half or less.
  claim @before.moves() is some(moves) and moves.size >= 10 and 2 * @move_count <= moves.size
  claim @after.moves()?.size == @move_count
  // It's for today only.
  claim @before.has_absences() and @after.is_reseating_of(@before)
  // It takes out that singer's pin, and no other.
  claim @before.choir.singers.has(@singer) and @before.today.pins.has(@singer.id)
  claim every id: Int {
    @after.today.pins.get(id) == if id == @singer.id { none } else { @before.today.pins.get(id) }
  }

pub fn best_offer(_plan: Plan) -> Offer? { none }
