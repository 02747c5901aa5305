// The singer whom the director has picked out.
import ./rules/chart { Spot }
import ./state

var picked: Int? = none

// It's none once that singer has no place, as when they've been marked away.
// That doesn't wait for the search, or the roll call would shift later, under her finger.
pub live spot: Spot? = if @picked is some(id) and state.asked_choir.singer(id)?.is_away == false {
  state.chart?.spot_of(id)
} else {
  none
}

pub fn is_selected(id: Int) -> Bool { @spot?.singer.id == id }

pub fn select(id: Int) { @picked = id }

pub fn toggle(id: Int) {
  @picked = if @picked == id { none } else { id }
}

pub fn clear() { @picked = none }
