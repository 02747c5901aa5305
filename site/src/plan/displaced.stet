// Who else a change to the roster moved in the usual chart, so that she can be told.
import ../rules/singer { Singer }
import ./plan { Plan }

// It leaves out whoever was added, edited or removed, and anyone who had no usual place to lose.
pub fn displaced(before: Plan, after: Plan) -> List<Singer> {
  claim every singer: Singer {
    result.has(singer)
      == (before.choir.singers.has(singer)
        and after.choir.singers.has(singer)
        and before.usual.places.get(singer.id) is some(place)
        and after.usual.places.get(singer.id) != place)
  }

  after.choir.singers.filter(singer => {
    place = before.usual.places.get(singer.id) else return false
    before.choir.singers.has(singer) and after.usual.places.get(singer.id) != place
  })
}
