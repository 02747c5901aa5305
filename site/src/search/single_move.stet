// Tries every way of moving just one singer. Swaps at random can miss such a chart.
import ../rules/chart { Places }
import ./anneal { Found, keep_if_best }
import ./board { Board }

const any_cost = 1_000_000_000

// Someone who has no home to stand at, such as a latecomer, is tried at every place as well.
pub fn best_single_move(take board: Board, pins: Places) -> Found? {
  free = board.free_cells(pins)
  send_home(edit board, free)
  homeless = free.first_where(cell => {
    board.occupants[cell] is some(who) and board.wishes[who].home != board.cells[cell].place
  })

  vacant = free.filter(cell => board.occupants[cell] is none or cell == homeless)
  settled = free.filter(cell => not vacant.has(cell))
  var best: Found? = none
  for target in vacant {
    board.swap(homeless else target, target)
    try_each_swap(edit best, edit board, settled, if homeless is none { [target] } else { vacant })
    board.swap(homeless else target, target)
  }

  best
}

fn send_home(edit board: Board, free: [Int]) {
  for who in 0..board.wishes.size {
    home = free.first_where(cell => board.cells[cell].place == board.wishes[who].home) else continue
    here = free.first_where(cell => board.occupants[cell] == who) else continue
    board.swap(here, home)
  }
}

// Leaves the board as it was.
fn try_each_swap(edit best: Found?, edit board: Board, froms: [Int], tos: [Int]) {
  cost = board.cost()
  if board.can_all_stand() { keep_if_best(edit best, board, cost) }
  for from in froms {
    mover = copy board.occupants[from]
    for to in tos {
      change = board.try_swap(from, to, (best?.cost else any_cost) - cost)
      if board.occupants[from] == mover { continue }
      if board.can_all_stand() { keep_if_best(edit best, board, cost + change) }
      board.swap(from, to)
    }
  }
}
