// Improves a board by simulated annealing. It tries swaps at random, and at first takes some that
// make things worse, so that it doesn't settle for the first chart that no single swap improves.
import random { Rng }
import ../rules/chart { Places }
import ./board { Board }
import ./grid { cell_of }

// A swap that adds as much to the cost as the temperature is taken about one time in three.
const last_temperature = 3.0

// Steps are for each place on the risers. A hotter search strays further before it settles.
pub data Effort { steps: Int, first_temperature: F64 }
pub data Found { places: Places, cost: Int }

// Returns the best places it saw in which the sections cost nothing, if there were any.
pub fn anneal(take board: Board, pins: Places, effort: Effort, edit rng: Rng) -> Found? {
  is_pinned = board.occupants.map(it => it is some(who) and pins.has(board.wishes[who].singer.id))
  free = board.free_cells(pins)
  var cost = board.cost(), best: Found? = none
  keep_if_best(edit best, board, cost)

  steps = effort.steps * board.cells.size
  cooling = (last_temperature / effort.first_temperature).pow(1.0 / F64(steps))
  var temperature = effort.first_temperature
  for _ in 0..steps {
    temperature *= cooling
    from = rng.choice(free) else break
    to = pick_target(board, board.occupants[from] else continue, from, edit rng)
    if to == from or is_pinned[to] { continue }
    allowance = (-temperature * (1.0 - rng.float()).ln()).to_int_clamped(0, 1_000_000)
    cost += board.try_swap(from, to, allowance)
    keep_if_best(edit best, board, cost)
  }

  best
}

pub fn keep_if_best(edit best: Found?, board: Board, cost: Int) {
  if board.sections_cost() > 0 or (best is some(found) and found.cost <= cost) { return }
  best = Found { places: board.places(), cost }
}

// Most good swaps are close by, or take someone back to where they were.
fn pick_target(board: Board, who: Int, from: Int, edit rng: Rng) -> Int {
  kind = rng.below(4)
  if kind == 0 and board.wishes[who].home is some(home) and board.risers.has(home) {
    if home != board.cells[from].place { return cell_of(board.risers, home) }
  }

  if kind == 3 { return rng.below(board.cells.size) }
  rng.choice(board.cells[from].nearby) else panic("every row has several places")
}
