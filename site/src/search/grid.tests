import ../rules/groups { are_connected }

expect missing_links(Risers {}, [Place { row: 0, column: 0 }, Place { row: 0, column: 4 }]) == 3

test "no links are missing just when the places are one group" (picks: List<(u8, u8)>) {
  risers = Risers { rows: 3, columns: 4, is_mirrored: each(false, true) }
  places = risers.places().filter(place => {
    picks.any(((row, column)) => row % 3 == place.row and column % 4 == place.column)
  })

  expect (missing_links(risers, places) == 0) == are_connected(risers, places)
}

test "a cell is watched from beside it, and from where it could block the view" {
  risers = Risers { rows: 3, columns: 3, is_curved: false }
  cells = cells_of(Choir { risers })
  expect cells[cell_of(risers, Place { row: 0, column: 1 })].watchers == [0, 1, 2, 3, 7]
}
