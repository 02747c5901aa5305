// One singer's sight line from the side, with everyone whom it passes.
import ../rules/chart { Chart, Spot }
import ../rules/sight { blocks, crossing }
import ../rules/stage { crown_of, eyes_of, feet_at }

// `along` is how far someone is from the viewer, and the heights are above the room's floor.
pub data Outline { along: Int, feet: Int, crown: Int }

// The line may go past their head, and only over a shoulder.
pub data Passed { spot: Spot, outline: Outline, is_head_aside: Bool, is_blocking: Bool }

pub data Profile { viewer: Outline, director: Outline, passed: List<Passed> }

pub fn profile_of(chart: Chart, viewer: Spot) -> Profile {
  (risers, director) = (chart.choir.risers, chart.choir.director)
  (from, to) = (crown_of(risers, viewer.singer, viewer.place), eyes_of(director))
  length =
    F64(to.x - from.x).hypot(F64(to.y - from.y)).round().to_int() else panic("the room is finite")
  passed = chart.spots.filter_map(spot => {
    crown = crown_of(risers, spot.singer, spot.place)
    passing = try crossing(from, to, crown)
    Passed {
      spot,
      outline: Outline {
        along: length * passing.along / passing.whole,
        feet: feet_at(risers, spot.place).z,
        crown: crown.z,
      },
      is_head_aside: passing.drop > 0,
      is_blocking: blocks(chart.choir, viewer, spot),
    }
  })

  Profile {
    viewer: Outline { along: 0, feet: feet_at(risers, viewer.place).z, crown: from.z },
    director: Outline {
      along: length,
      feet: director.podium,
      crown: director.podium + director.height,
    },
    passed,
  }
}
