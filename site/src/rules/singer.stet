// What the director knows about each of her singers.

pub table Part | label: Str | plural: Str | letter: Str {
  soprano      | "Soprano"  | "Sopranos"  | "S"
  alto         | "Alto"     | "Altos"     | "A"
  tenor        | "Tenor"    | "Tenors"    | "T"
  bass         | "Bass"     | "Basses"    | "B"
}

pub table Confidence | label: Str {
  unsure             | "Unsure"
  steady             | "Steady"
  strong             | "Strong"
}

pub table Mobility | label: Str {
  climbs           | "Can climb"
  no_steps         | "No steps"
  chair            | "Needs a chair"
}

pub const least_height = 90
pub const most_height = 220

// Every length in these rules is in whole centimeters.
pub type Height = Int where least_height <= it <= most_height

pub data Singer {
  key id: Int,
  name: Text,
  part: Part,
  height: Height,
  confidence: Confidence = :steady,
  mobility: Mobility = :climbs,
  is_away: Bool = false,
}

// A chair isn't safe on a step, so whoever needs one stays on the floor too.
pub fn Singer.can_climb(self) -> Bool { @mobility == :climbs }

// How far the top of the head is above the feet. Sitting, that's a seat and about half of a person.
pub fn Singer.head_height(self) -> Int {
  if @mobility == :chair { 45 + @height * 52 / 100 } else { @height }
}

expect Singer { id: 1, name: "Ann", part: :alto, height: 160 }.head_height() == 160

expect Singer { id: 1, name: "Ann", part: :alto, height: 160, mobility: :chair }.head_height()
  == 128
