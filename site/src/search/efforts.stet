// How hard each search tries.
import ../rules/risers { Risers }
import ./anneal { Effort }

// On the largest risers a long search takes seconds to fail, which is too slow to do many times.
pub fn allows_long_searches(risers: Risers) -> Bool { risers.capacity() <= 50 }

pub const full_effort = Effort { steps: 600, first_temperature: 100.0 }

const quick_effort = Effort { steps: 200, first_temperature: 120.0 }

// This stays near where it starts.
const cool_effort = Effort { steps: 100, first_temperature: 50.0 }

// A heat of 1 is enough for two sections to trade sides, which splits them on the way.
pub fn hot_effort(heat: Int) -> Effort {
  Effort { steps: 400, first_temperature: 700.0 * F64(heat) }
}

// A fresh chart gets these in turn, until one keeps the sections together. The later ones are hot
// enough to split a second section on the way to joining up the first.
pub const fresh_efforts: List<Effort> = [full_effort] + List.filled_by(5, at => hot_effort(at + 1))

// An adjustment is the best of these.
pub const quick_efforts: List<Effort> = List.filled(4, quick_effort)

// A late change is the best of these. Its answer is usually near the told chart or the one on show.
pub const efforts_from_told: List<Effort> =
  List.filled(3, quick_effort) + List.filled(4, cool_effort)

pub const efforts_from_shown: List<Effort> = List.filled(4, cool_effort)

// An adjustment or a late change goes on to these if it has found nothing good. Hotter still would
// forget where everyone stood.
pub const hot_efforts: List<Effort> = List.filled(5, hot_effort(1))

pub data OrderingTry { effort: Effort, minds_gaps: Bool = true }

// A fresh chart that's out of order gets these in turn, until one puts it right. The order is worth
// a gap, but only if it can't be had without one.
pub fn ordering_tries(risers: Risers) -> List<OrderingTry> {
  if not allows_long_searches(risers) {
    return [OrderingTry { effort: full_effort }, OrderingTry { effort: hot_effort(1) }]
  }

  efforts = [full_effort, hot_effort(1), hot_effort(3)]
  efforts.map(effort => OrderingTry { effort })
    + efforts.map(effort => OrderingTry { effort, minds_gaps: false })
}
