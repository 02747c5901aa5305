test "every card is inside the frame, and no two overlap" (choir: Choir) {
  frame = frame_of(choir)
  marks = choir.risers.places().map(place => mark_of(choir.risers, place))
  for at, mark in marks {
    expect frame.left < mark.x - card_width / 2.0
      and mark.x + card_width / 2.0 < frame.left + frame.width
    expect frame.top < mark.y - card_height / 2.0
      and mark.y + card_height / 2.0 < frame.top + frame.height
    expect marks[..at].all(
      other => (other.x - mark.x).abs() >= card_width or (other.y - mark.y).abs() >= card_height
    )
  }
}

test "a card dropped on a place goes to that place" (risers: Risers) {
  expect risers.places().all(place => place_near(risers, mark_of(risers, place)) == place)
  expect place_near(risers, director_mark(Director {})) is none
}

expect director_at(Director {}, Mark { x: -163.0, y: 362.0 })
  == Director { across: -100, distance: 400 }

expect director_at(Director {}, Mark { x: 9000.0, y: -50.0 })
  == Director { across: 500, distance: 200 }

expect length_to_card(Mark { x: 152.0, y: 0.0 }, Mark { x: 0.0, y: 0.0 }) == 114.0
expect length_to_card(Mark { x: 0.0, y: 0.0 }, Mark { x: 60.0, y: 80.0 }) == 75.0
