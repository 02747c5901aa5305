import ../rules/singer { Singer }

fn choir_of(count: Int, seated: Int, rows: Int, columns: Int) -> Choir {
  singers = List.filled_by(count, id => Singer {
    id,
    name: "Singer",
    part: :alto,
    height: 165,
    mobility: if id < seated { :chair } else { :climbs },
  })

  Choir { singers, risers: Risers { rows, columns } }
}

expect trouble_of(choir_of(13, 0, 3, 4)) == :too_few_places(13, 12)
expect trouble_of(choir_of(12, 5, 3, 4)) == :too_little_floor(5, 4)
expect trouble_of(choir_of(12, 4, 3, 4)) == :split_sections

expect roomier_risers(choir_of(16, 0, 3, 4)) == Risers { rows: 3, columns: 6 }
expect roomier_risers(choir_of(12, 7, 3, 4)) == Risers { rows: 3, columns: 7 }
expect roomier_risers(choir_of(45, 0, 2, 10)) == Risers { rows: 3, columns: 15 }
expect roomier_risers(choir_of(30, 21, 3, 10)) is none
