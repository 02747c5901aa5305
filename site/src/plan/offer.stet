// An offer to take out one pin for the day, when that would save most of a long list of moves.
import ../rules/singer { Singer }
import ./plan { Plan }

// Accepting it puts `after` in the place of `before`, so there's no second search to differ.
pub type Offer {
  pub readonly singer: Singer,
  pub readonly move_count: Int,
  pub readonly before: Plan,
  pub readonly after: Plan,
}
  // It turns a list of ten or more moves into just the number that it says, which is half or less.
  claim @before.moves() is some(moves) and moves.size >= 10 and 2 * @move_count <= moves.size
  claim @after.moves()?.size == @move_count
  // It's for today only.
  claim @before.has_own_chart() and @after.is_reseating_of(@before)
  // It takes out that singer's pin, and no other.
  claim @before.choir.singers.has(@singer) and @before.today.pins.has(@singer.id)
  claim every id: Int {
    @after.today.pins.get(id) == if id == @singer.id { none } else { @before.today.pins.get(id) }
  }

const long_list = 10

// Those whose pins are worth trying without. This takes no search.
pub fn candidates(plan: Plan) -> List<Singer> {
  if plan.has_own_chart() and plan.moves() is some(moves) and moves.size >= long_list {
    plan.choir.present().filter(singer => plan.today.pins.has(singer.id))
  } else {
    []
  }
}

// Of two that save as much, it's whoever joined the choir first.
pub fn best_offer(plan: Plan) -> Offer? {
  claim if result is some(offer) { identical(offer.before, plan) }

  offers = candidates(plan).filter_map(singer => offer_for(plan, singer))
  prove every offer in offers { identical(offer.before, plan) }
  offers.min_by(offer => offer.move_count)
}

fn offer_for(before: Plan, singer: Singer) -> Offer? {
  proved require candidates(before).has(singer)
  claim if result is some(offer) { identical(offer.before, before) }

  after = try before.without_pin_today(singer.id)
  move_count = try after.moves()?.size
  if 2 * move_count > try before.moves()?.size { return none }
  Offer { singer, move_count, before, after }
}
