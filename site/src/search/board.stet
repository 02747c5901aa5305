// The search's working copy of a chart, which keeps its cost up to date as singers swap cells.
import ../rules/chart { Places }
import ../rules/choir { Choir }
import ../rules/order { belongs_left_of }
import ../rules/risers { Place, Risers }
import ../rules/singer { Part }
import ../rules/stage { eyes_of, forehead }
import ./grid { Cell, cells_of, missing_links }
import ./wishes { Wish, gap_cost, gap_depth_cost, disorder_cost, missing_link_cost }

// How far the chin is below the eyes. A view is only flagged at the eyes, but it's better to see a
// whole face.
const eyes_to_chin = 11

pub type Board {
  pub readonly cells: List<Cell>,
  pub readonly wishes: List<Wish>,
  // For each cell, the position in `wishes` of whoever stands there.
  pub readonly occupants: List<Int?>,
  pub readonly risers: Risers,
  is_mixed: Bool,
  director_eyes: Int,
  // If this is false, no gap costs anything.
  minds_gaps: Bool,
  // The gaps that the director has put up with, which cost nothing.
  kept_gaps: List<Place>,
  // The links that each part is missing.
  links: List<Int>,
  // Pairs of parts of which the first has to stand further left, and what it costs that some don't.
  order: List<(Part, Part)>,
  disorder: Int = 0,
}

pub fn Board.new(
  choir: Choir,
  wishes: List<Wish>,
  occupants: List<Int?>,
  minds_gaps: Bool = true,
  kept_gaps: [Place] = [],
  needs_order: Bool = false,
) -> Board {
  pairs = Part.all.flat_map(left => Part.all.map(right => (left, right)))
  var board = Board {
    cells: cells_of(choir),
    wishes,
    occupants,
    risers: choir.risers,
    is_mixed: choir.formation == :mixed,
    director_eyes: eyes_of(choir.director).z,
    minds_gaps,
    kept_gaps,
    links: List.filled(Part.all.size, 0),
    order: pairs.filter(((left, right)) => needs_order and belongs_left_of(choir, left, right)),
  }

  for part in Part.all { board.count_links(part) }
  board.weigh_order()
  board
}

// Swaps two cells, unless that would add more than `allowance` to the cost. Returns what it added.
pub fn Board.try_swap(edit self, a: Int, b: Int, allowance: Int) -> Int {
  if not (@can_stand(@occupants[a], b) and @can_stand(@occupants[b], a)) { return 0 }
  before = @cost_around(a, b) + @sections_cost()
  @occupants.swap(a, b)
  around = @cost_around(a, b)

  // Counting links is slow, so it's skipped if the swap is too dear however they turn out.
  if around - before <= allowance {
    (links_before, disorder_before) = (copy @links, @disorder)
    @recount_sections(a, b)
    change = around + @sections_cost() - before
    if change <= allowance { return change }
    @links = links_before
    @disorder = disorder_before
  }

  @occupants.swap(a, b)
  0
}

// Swaps two cells whatever it costs, and even if someone can't stand where that leaves them.
pub fn Board.swap(edit self, a: Int, b: Int) {
  @occupants.swap(a, b)
  @recount_sections(a, b)
}

fn Board.recount_sections(edit self, a: Int, b: Int) {
  if @part_in(a) == @part_in(b) { return }
  if @part_in(a) is some(part) { @count_links(part) }
  if @part_in(b) is some(part) { @count_links(part) }
  @weigh_order()
}

pub fn Board.can_all_stand(self) -> Bool {
  for cell, occupant in @occupants {
    if not @can_stand(occupant, cell) { return false }
  }

  true
}

// The cells in which nobody is pinned.
pub fn Board.free_cells(self, pins: Places) -> List<Int> {
  List.filled_by(@cells.size, cell => cell).filter(cell => {
    not (@occupants[cell] is some(who) and pins.has(@wishes[who].singer.id))
  })
}

fn Board.part_in(self, cell: Int) -> Part? { @wishes[try @occupants[cell]].singer.part }

fn Board.can_stand(self, occupant: Int?, cell: Int) -> Bool {
  @cells[cell].place.row == 0 or @wishes[occupant else return true].singer.can_climb()
}

pub fn Board.places(self) -> Places {
  var places = Places()
  for cell, occupant in @occupants {
    if occupant is some(who) { places[@wishes[who].singer.id] = @cells[cell].place }
  }

  places
}

pub fn Board.cost(self) -> Int {
  var cost = @sections_cost()
  for cell in 0..@cells.size { cost += @cell_cost(cell) }
  for row in 0..@risers.rows { cost += @gaps_cost(row) }
  cost
}

// The part of the cost that swapping these two cells could change, apart from `sections_cost`.
fn Board.cost_around(self, a: Int, b: Int) -> Int {
  var cost = 0
  for cell in @cells[a].watchers { cost += @cell_cost(cell) }
  for cell in @cells[b].watchers {
    if not @cells[a].watchers.has(cell) { cost += @cell_cost(cell) }
  }

  (row_a, row_b) = (@cells[a].place.row, @cells[b].place.row)
  cost + @gaps_cost(row_a) + if row_a == row_b { 0 } else { @gaps_cost(row_b) }
}

// It's 0 just when no section is split, and any order that's needed is kept.
pub fn Board.sections_cost(self) -> Int { missing_link_cost * @links.sum() + @disorder }

// It costs more the further out of order they are, which tells the search which way to go.
fn Board.weigh_order(edit self) {
  if @order.is_empty() { return }
  var sizes = [0; 4], totals = [0; 4]
  for cell in 0..@cells.size {
    part = Int(@part_in(cell) else continue)
    sizes[part] += 1
    totals[part] += @cells[cell].place.column
  }

  @disorder = @order.sum(pair => {
    (left, right) = (Int(pair.0), Int(pair.1))
    excess = totals[left] * sizes[right] - totals[right] * sizes[left]
    if excess <= 0 { return 0 }
    disorder_cost + disorder_cost * excess / (sizes[left] * sizes[right])
  })
}

fn Board.count_links(edit self, part: Part) {
  if @is_mixed { return }
  var places = List<Place>()
  for cell in 0..@cells.size {
    if @part_in(cell) == part { places.push(@cells[cell].place) }
  }

  @links[Int(part)] = missing_links(@risers, places)
}

fn Board.cell_cost(self, cell: Int) -> Int {
  wish = @wishes[@occupants[cell] else return 0]
  wish.cell_costs[cell] + @view_cost(cell, wish) + @company_cost(cell, wish)
}

fn Board.view_cost(self, cell: Int, wish: Wish) -> Int {
  eyes = @cells[cell].floor_height + wish.singer.head_height() - forehead
  var cost = 0
  for obstacle in @cells[cell].obstacles {
    other = @wishes[@occupants[obstacle.cell] else continue].singer
    crown = @cells[obstacle.cell].floor_height + other.head_height()
    if obstacle.crossing.is_blocked(eyes, @director_eyes, crown) { return wish.blocked_cost }
    if obstacle.crossing.is_blocked(eyes - eyes_to_chin, @director_eyes, crown) {
      cost = wish.hidden_chin_cost
    }
  }

  cost
}

fn Board.company_cost(self, cell: Int, wish: Wish) -> Int {
  var same_part = 0, is_supported = false
  for side in @cells[cell].beside {
    other = @wishes[@occupants[side] else continue].singer
    if other.part != wish.singer.part { continue }
    same_part += 1
    if other.confidence == :strong { is_supported = true }
  }

  is_alone = wish.singer.confidence == :unsure and not is_supported
  (if is_alone { wish.alone_cost } else { 0 })
    + (if @is_mixed { same_part * wish.same_part_beside_cost } else { 0 })
}

// A gap costs more the deeper it is in its row, which leads the search to pass it toward an end.
fn Board.gaps_cost(self, row: Int) -> Int {
  if not @minds_gaps { return 0 }
  line = @occupants[row * @risers.columns..(row + 1) * @risers.columns]
  first = line.find_where(it => it is not none) else return 0
  last = line.find_last_where(it => it is not none) else return 0
  var cost = 0
  for at in first..last {
    if line[at] is none and not @kept_gaps.has(@cells[row * @risers.columns + at].place) {
      cost += gap_cost + gap_depth_cost * (min(at - first, last - at) - 1)
    }
  }

  cost
}
