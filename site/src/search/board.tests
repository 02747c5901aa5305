import ../rules/choir { Formation }
import ../rules/singer { Singer }
import ../rules/helpers { drawn }
import ./start { first_occupants }
import ./wishes { same_part_beside_cost, staying_wishes }

fn board_of(rows: [Str], formation: Formation = :side_by_side) -> Board {
  (level, places) = drawn(rows, formation: formation)
  singers = level.singers.map(it => Singer { ..it, height: 145 + it.id * 17 % 50 })
  varied = Choir { ..level, singers }
  wishes = staying_wishes(varied, places)
  Board(varied, wishes, first_occupants(varied, wishes, Places()) else panic("there's room"))
}

test "everyone starts where they were" {
  rows = ["S A_ . T", "S A T B"]
  expect board_of(rows).places() == drawn(rows).1
}

test "gaps and split sections cost something" {
  expect board_of(["S S A ."]).cost() == 0
  expect board_of(["S S . A"]).cost() == gap_cost
  expect board_of(["S A A S"]).cost() == 2 * missing_link_cost
  expect board_of(["S A A S"], formation: :mixed).cost() == 2 * same_part_beside_cost
}

test "a swap reports just what it adds to the cost" (swaps: List<(u8, u8, u16)>, is_mixed: Bool) {
  rows = ["S? S! A . T", "S A? A! T? B", ". S T! B? B!"]
  var board = board_of(rows, formation: if is_mixed { :mixed } else { :side_by_side })
  for (a, b, allowance) in swaps {
    before = board.cost()
    change = board.try_swap(a % 15, b % 15, allowance)
    for part in Part.all { board.count_links(part) }
    expect change <= allowance and board.cost() == before + change
  }
}
