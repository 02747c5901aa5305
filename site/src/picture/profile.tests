import ../rules/helpers { chart_of }

test "a profile has whoever is on the line, and nobody who's beside it" {
  chart = chart_of(["Ann Ben Tom", ". . .", ". Sue ."]) else panic("refused")
  profile = profile_of(chart, chart.spots[3])
  expect profile.viewer == Outline { along: 0, feet: 40, crown: 205 }
  expect profile.director == Outline { along: 440, feet: 0, crown: 165 }
  expect profile.passed.map(it => (it.spot.singer.name, it.outline, it.is_blocking))
    == [("Ben", Outline { along: 119, feet: 0, crown: 165 }, false)]
}
