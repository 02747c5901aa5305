// The risers, and the places on them.
//
// Row 0 is the floor, and each row behind it is a step higher. Columns count from the director's
// left. Odd rows are shifted half a place to her right, so that each singer looks through the
// window between two heads. On mirrored risers, they're shifted to her left.

pub const most_rows = 6
pub const least_columns = 3
pub const most_columns = 20

pub type Rows = Int where 1 <= it <= most_rows
pub type Columns = Int where least_columns <= it <= most_columns
pub type Rise = Int where 10 <= it <= 40

pub data Risers {
  rows: Rows = 4,
  columns: Columns = 10,
  rise: Rise = 20,
  is_curved: Bool = true,
  is_mirrored: Bool = false,
}

pub type Row = Int where 0 <= it < most_rows
pub type Column = Int where 0 <= it < most_columns
pub data Place { row: Row, column: Column }

pub fn Risers.capacity(self) -> Int { @rows * @columns }

pub fn Risers.has(self, place: Place) -> Bool { place.row < @rows and place.column < @columns }

// Every place, from the front row to the back, and from left to right.
pub fn Risers.places(self) -> List<Place> {
  claim result.size == @rows * @columns
  claim every place: Place {
    result.has(place) == (place.row < @rows and place.column < @columns)
  }

  places = List.filled_by(@capacity(), at => Place { row: at / @columns, column: at % @columns })
  prove every place: Place {
    if @has(place) { places[place.row * @columns + place.column] == place }
  }

  places
}

// How far along its row a place is, in half places, which makes different rows comparable.
pub fn Risers.offset(self, place: Place) -> Int {
  2 * place.column + if @is_mirrored { 1 - place.row % 2 } else { place.row % 2 }
}

// The six places round this one, spelled out. Claims use this and not `are_touching`, so that a
// slip in that can't change what they say.
pub spec fn are_neighbors(risers: Risers, a: Place, b: Place) -> Bool {
  if b.row == a.row { return b.column == a.column - 1 or b.column == a.column + 1 }
  is_further_left = (a.row % 2 == 0) != risers.is_mirrored
  other_shoulder = if is_further_left { a.column - 1 } else { a.column + 1 }
  (b.row == a.row - 1 or b.row == a.row + 1)
    and (b.column == a.column or b.column == other_shoulder)
}

pub fn Place.is_beside(self, other: Place) -> Bool {
  claim every risers: Risers {
    result == (are_neighbors(risers, self, other) and @row == other.row)
  }

  @row == other.row and (@column - other.column).abs() == 1
}

// Two places touch if they're side by side, or if one is just behind the other's shoulder.
pub fn Risers.are_touching(self, a: Place, b: Place) -> Bool {
  claim result == are_neighbors(self, a, b) and result == are_neighbors(self, b, a)

  a.is_beside(b) or ((a.row - b.row).abs() == 1 and (@offset(a) - @offset(b)).abs() == 1)
}

// How many moves between touching places it takes to get from one to the other.
pub fn Risers.steps_between(self, a: Place, b: Place) -> Int {
  claim (result == 0) == (a == b)
  claim (result == 1) == @are_touching(a, b)

  rows = (a.row - b.row).abs()
  rows + max(0, (@offset(a) - @offset(b)).abs() - rows) / 2
}

pub fn row_name(row: Int) -> Text {
  if row == 0 { "Floor" } else { "Step {row}" }
}

pub fn Place.label(self) -> Text { "{row_name(@row)}, place {@column + 1}" }

test "a place in the middle touches two in its row, two in front and two behind" {
  middle = Place { row: 1, column: 2 }
  touching = Risers {}.places().filter(place => Risers {}.are_touching(place, middle))
  expect touching.map(place => place.label()) == [
    "Floor, place 3", "Floor, place 4", "Step 1, place 2", "Step 1, place 4", "Step 2, place 3",
    "Step 2, place 4",
  ]
}

test "on mirrored risers, the places that it touches in front and behind are further left" {
  (risers, middle) = (Risers { is_mirrored: true }, Place { row: 1, column: 2 })
  touching = risers.places().filter(place => risers.are_touching(place, middle))
  expect touching.map(place => place.label()) == [
    "Floor, place 2", "Floor, place 3", "Step 1, place 2", "Step 1, place 4", "Step 2, place 2",
    "Step 2, place 3",
  ]
}

test "the risers list each of their places once" (risers: Risers, place: Place) {
  expect risers.places().count(other => other == place) == if risers.has(place) { 1 } else { 0 }
}
