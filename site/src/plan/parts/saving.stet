// What's kept in the browser and in backups, and how it's read back.
part of plan

pub data SavedPlan {
  choir: Choir,
  usual: Seating = Seating(),
  today: Seating = Seating(),
  told: Told? = none,
  day_start: Places? = none,
  visit: Visit? = none,
}

pub Plan is StandIn {
  fn stand_in(self) -> SavedPlan {
    SavedPlan {
      choir: @choir,
      usual: @usual,
      today: @today,
      told: @told,
      day_start: @day_start,
      visit: @visit,
    }
  }

  fn from_stand_in(take saved: SavedPlan) -> Plan? {
    if not is_sound(saved.choir.singers) { return none }
    if edit saved.told is some(told) {
      told.places.retain((id, _) => saved.choir.singer(id) is not none)
    }

    if edit saved.day_start is some(places) {
      places.retain((id, _) => saved.choir.singer(id) is not none)
    }

    SavedPlan { choir, usual, today, told, day_start, visit } = take saved
    Plan { choir, usual, today, told, day_start, visit }
  }
}

pub Plan is Json { is_saved = true }

// Returns none for text that this page couldn't have saved.
pub fn read_plan(text: Str) -> Plan? { json.try_decode<Plan>(text) }
