import ../plan/sample { sample_choir }
import ../rules/choir { Formation }
import ../rules/helpers { drawn, stands_in_order }
import ../rules/review { gaps, moves_since, unsupported }
import ../rules/risers { Place, Risers }
import ../rules/sight { blocked_views }
import ../rules/singer { Confidence, Mobility, Part, Singer }
import ./small_choirs { Entries, Entry, can_be_arranged, has_chart_where, small_choir }

fn fresh(choir: Choir, seed: Int = 1) -> Chart {
  arrange(choir, Places(), Places(), seed) else panic("no arrangement")
}

test "the sample gets clear views, strong neighbors and no gaps in every formation" {
  risers = Risers { is_mirrored: each(false, true) }
  choir = Choir { ..sample_choir(), risers, formation: Formation.all[each(0..4)] }
  chart = fresh(choir, seed: each(1, 2))
  expect blocked_views(chart) == [] and unsupported(chart) == [] and gaps(chart) == []
}

test "side by side, the parts run from sopranos on the left to basses on the right, unless mirrored" {
  is_mirrored = each(false, true)
  chart = fresh(Choir { ..sample_choir(), risers: Risers { is_mirrored } })
  middles = Part.all.map(part => {
    offsets = chart.spots
      .filter(spot => spot.singer.part == part)
      .map(spot => chart.choir.risers.offset(spot.place))
    offsets.sum() / offsets.size
  })

  expect middles == if is_mirrored { middles.sorted().reversed() } else { middles.sorted() }
}

test "in a mixed formation, neighbors share a part only to help an unsure singer" {
  chart = fresh(Choir { ..sample_choir(), formation: :mixed })
  pairs = chart.spots.sum(
    a => chart.spots.count(b => a.singer.part == b.singer.part and a.place.is_beside(b.place))
  ) / 2
  expect pairs == chart.spots.count(spot => spot.singer.confidence == :unsure)
}

test "a section reaches round to a pin on the far side" {
  pins = Places.of_pairs([(2, Place { row: 3, column: 8 })])
  expect arrange(sample_choir(), Places(), pins, 1)?.spot_of(2)?.place == pins[2]
}

test "any one absence from the sample is closed up by at most four moves" {
  before = fresh(sample_choir()).places()
  for at in 0..before.size {
    var choir = sample_choir()
    choir.singers[at].is_away = true
    chart = adjust(choir, before, Places(), 1) else panic("no adjustment")
    expect gaps(chart) == [] and blocked_views(chart) == [] and moves_since(before, chart).size <= 4
  }
}

test "several absences leave no gaps, and move little more than one singer for each" {
  before = fresh(sample_choir()).places()
  var rng = random.new(1), absences = 0, moves = 0
  for sunday in 0..40 {
    var choir = sample_choir()
    for at in rng.sample(List.filled_by(34, it => it), 2 + sunday % 9) {
      choir.singers[at].is_away = true
    }

    chart = adjust(choir, before, Places(), 1) else panic("no adjustment")
    expect gaps(chart) == [] and blocked_views(chart) == []
    absences += choir.away().size
    moves += moves_since(before, chart).size
  }

  expect moves <= absences * 5 / 4
}

test "an adjustment leaves alone a fault that was there before" {
  (choir, before) = drawn(["Sal? Sam Sue!"])
  expect adjust(choir, before, Places(), 1)?.places() == before
}

test "the largest risers can be filled, with the whole floor kept for those who can't climb" {
  singers = List.filled_by(120, id => Singer {
    id,
    name: "Singer",
    part: Part.all[id % 4],
    height: 150 + id * 7 % 45,
    mobility: if id < 20 { :no_steps } else { :climbs },
  })

  expect fresh(Choir { singers, risers: Risers { rows: 6, columns: 20 } }).spots.size == 120
}

test "two sections can trade sides round a pin" {
  (choir, places) = drawn(["Tom_ Sue_ Ann_", "Tim Amy Abi"])
  pins = places.filter((id, _) => id == 2 or id == 6)
  expect arrange(choir, Places(), pins, each(1..=20))?.places() == places
}

test "on small risers, it finds a chart whenever there is one" (
  entries: Entries,
  pinned: (u8?, u8?),
  is_mirrored: Bool,
) {
  set_time_limit(120s)
  choir = small_choir(entries, is_mirrored: is_mirrored)
  var pins = Places()
  if pinned.0 is some(at) { pins[0] = choir.risers.places()[at % 6] }
  if pinned.1 is some(at) { pins[1] = choir.risers.places()[at % 6] }
  expect (arrange(choir, Places(), pins, 1) is not none) == can_be_arranged(choir, Places(), pins)
}

fn check_order(entries: Entries, pinned: u8?, is_mirrored: Bool, formation: Formation, seed: u32) {
  var choir = Choir { ..small_choir(entries, is_mirrored: is_mirrored), formation }
  var rng = random.new(seed), pins = Places()
  for edit singer in choir.singers {
    singer.height = 140 + rng.below(60)
    singer.confidence = Confidence.all[rng.below(3)]
  }

  if pinned is some(at) { pins[0] = choir.risers.places()[at % 6] }
  chart = arrange(choir, Places(), pins, seed) else return
  expect stands_in_order(chart) or not has_chart_where(choir, Places(), pins, other => {
    stands_in_order(other)
      and blocked_views(other).size <= blocked_views(chart).size
      and unsupported(other).size <= unsupported(chart).size
  })
}

test "on small risers, a fresh chart is out of order only if the order would cost something" (
  entries: Entries,
  pinned: u8?,
  is_mirrored: Bool,
  formation: Formation,
  seed: u32,
) {
  set_time_limit(120s)
  check_order(entries, pinned, is_mirrored, formation, seed)
}

test "sections trade sides round a pin on full risers, to stand in order" {
  (choir, _) = drawn(["S B_ T A A_ T_"])
  entries = choir.singers.map(it => Entry { part: it.part, can_climb: it.can_climb() })
  check_order(entries, 4, false, :high_in_front, 0)
}

test "the order doesn't cost an unsure singer her strong neighbor" {
  // The sopranos could only tie with the alto by standing one behind the other.
  name = each("Sal", "Sal?")
  (choir, places) = drawn(["A . .", "Sue! {name} .", ". . ."])
  chart = arrange(choir, Places(), places.filter((id, _) => id == 1), 1) else panic("no chart")
  expect unsupported(chart) == [] and stands_in_order(chart) == (name == "Sal")
}

// 6 to 36 singers in sections, on risers of the usual size.
fn choir_in_sections(edit rng: random.Rng) -> Choir {
  singers = List.filled_by(6 + rng.below(31), id => Singer {
    id,
    name: "Singer",
    part: Part.all[rng.below(4)],
    height: 145 + rng.below(50),
    confidence: Confidence.all[rng.below(3)],
    mobility: if id < 2 { Mobility.all[rng.below(3)] } else { :climbs },
  })

  risers = Risers { is_mirrored: rng.below(2) == 0 }
  Choir { singers, risers, formation: Formation.all[rng.below(3)] }
}

test "on the usual risers, sixty choirs with no pins all stand in order, with no gaps" {
  set_time_limit(120s)
  var rng = random.new(1)
  charts = List.filled_by(60, seed => fresh(choir_in_sections(edit rng), seed: seed))
  expect charts.count(chart => not stands_in_order(chart)) == 0
  expect charts.all(chart => gaps(chart) == [])
}
