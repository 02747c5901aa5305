import random
import ./chart { Spot }
import ./risers { Risers }
import ./singer { Singer }

// Whether following each to the one whose place they take leads back round to `first`.
fn is_in_ring(first: Move, moves: [Move]) -> Bool {
  var move = copy first
  for _ in moves {
    move = moves.first_where(other => other.from == move.spot.place) else return false
    if move == first { return true }
  }

  false
}

test "nobody is sent to a place that's still taken, but for one in each ring" (seed: u32) {
  var rng = random.new(seed)
  places = Risers { rows: 2, columns: 4 }.places()
  count = 1 + rng.below(8)
  (froms, tos) = (rng.sample(places, count), rng.sample(places, count))
  moves = List
    .filled_by(count, id => Move {
      spot: Spot {
        singer: Singer { id, name: "Singer", part: :alto, height: 160 },
        place: tos[id],
      },
      from: if id < Int(seed % 3) { none } else { froms[id] },
    })
    .filter(move => move.from != move.spot.place)

  ordered = in_reading_order(moves)
  expect ordered.sorted_by(move => move.spot.singer.id) == moves
  for at, move in ordered {
    is_taken = ordered[at..].any(other => other.from == move.spot.place)
    expect is_taken == is_in_ring(move, ordered[at..])
  }
}
