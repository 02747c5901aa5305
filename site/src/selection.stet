// The singer whom the director has picked out.
import ./rules/chart { Spot }
import ./state

var picked: Int? = none

// It's none once that singer has no place, as when they've been marked away.
pub live spot: Spot? = if @picked is some(id) { state.chart?.spot_of(id) } else { none }

pub fn is_selected(id: Int) -> Bool { @spot?.singer.id == id }

pub fn select(id: Int) { @picked = id }

pub fn toggle(id: Int) {
  @picked = if @picked == id { none } else { id }
}

pub fn clear() { @picked = none }
