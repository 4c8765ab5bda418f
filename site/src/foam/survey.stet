// Reads the foam's structure off the sheet: its bubbles, their walls, and where those meet.
import shading { Vec2, vec2 }
import ./ids { BubbleId, Id, id_count, open_air }
import ./sheet { Sheet, Spot, is_on }

// The two sides of a wall. If one is the open air, it's `low`.
pub data Pair { low: Id, high: BubbleId } where low < high

pub fn Pair.between(a: Id, b: Id) -> Pair? {
  if a == b { none } else { Pair { low: min(a, b), high: max(a, b) } }
}

pub fn Pair.has(self, id: Id) -> Bool { id == @low or id == @high }

// The walls that run along the left and the top of a cell.
pub fn Pair.both_at(sheet: Sheet, x: Int, y: Int) -> [Pair?; 2] {
  here = owner(sheet, x, y)
  [Pair.between(here, owner(sheet, x - 1, y)), Pair.between(here, owner(sheet, x, y - 1))]
}

// One of those, for when either will do.
pub fn Pair.at(sheet: Sheet, x: Int, y: Int) -> Pair? {
  [left, top] = Pair.both_at(sheet, x, y)
  left else top
}

// A place where three walls meet.
pub data Corner { walls: [Pair; 3] }

// Counts some places, and finds their middle.
pub type Tally { pub readonly count: Size = 0, sum: Vec2 = Vec2.zero() }

fn Tally.add(edit self, place: Vec2) {
  @count += 1
  @sum += place
}

pub fn Tally.middle(self) -> Vec2 {
  require @count > 0

  @sum / F32(@count)
}

// `bodies` tallies the cells that each bubble owns, and `walls` the cell edges along each wall.
// `sides` counts each bubble's walls, and the sides of the frame that it touches.
pub type Survey {
  pub readonly bodies: List<Tally>,
  pub readonly sides: List<Int>,
  pub readonly walls: Map<Pair, Tally> = Map(),
  pub readonly corners: List<Corner> = [],
}

pub fn Survey.of(sheet: Sheet) -> Survey {
  claim every wall: Pair { result.walls.has(wall) == is_wall(sheet, wall) }

  var survey = Survey { bodies: List.filled(id_count, Tally {}), sides: List.filled(id_count, 0) }
  for y in 0..sheet.height {
    for x in 0..sheet.width {
      invariant has_walls_before(survey, sheet, x, y)

      survey.visit(sheet, x, y)
    }
  }

  survey.count_sides(sheet)
  survey
}

// Notes where a new bubble is, until the next survey finds it.
pub fn Survey.add_bubble(edit self, bubble: BubbleId, place: Vec2) { @bodies[bubble].add(place) }

// Its two sides own cells that are side by side. Above the top row is the open air.
pub spec fn is_wall(sheet: Sheet, wall: Pair) -> Bool {
  any spot: Spot { is_on(sheet, spot) and runs_along(sheet, wall, spot) }
}

spec fn runs_along(sheet: Sheet, wall: Pair, spot: Spot) -> Bool {
  here = sheet.at(spot.x, spot.y).owner
  left = sheet.at(spot.x - 1, spot.y).owner
  above = if spot.y == 0 { open_air } else { sheet.at(spot.x, spot.y - 1).owner }
  (wall.low == here and (wall.high == left or wall.high == above))
    or (wall.high == here and (wall.low == left or wall.low == above))
}

// It has only real walls, and has all those that come before this cell.
spec fn has_walls_before(survey: Survey, sheet: Sheet, x: Int, y: Int) -> Bool {
  every wall: Pair {
    if survey.walls.has(wall) {
      is_wall(sheet, wall)
    } else {
      every spot: Spot {
        if is_on(sheet, spot) and runs_along(sheet, wall, spot) {
          spot.y > y or (spot.y == y and spot.x >= x)
        }
      }
    }
  }
}

fn Survey.count_sides(edit self, sheet: Sheet) {
  for pair, _ in @walls {
    @sides[pair.low] += 1
    @sides[pair.high] += 1
  }

  left = List.filled_by(sheet.height, y => owner(sheet, 0, y))
  right = List.filled_by(sheet.height, y => owner(sheet, sheet.width - 1, y))
  floor = List.filled_by(sheet.width, x => owner(sheet, x, sheet.height - 1))
  for edge in [left, right, floor] {
    for id in Set.of(edge) { @sides[id] += 1 }
  }
}

fn Survey.visit(edit self, sheet: Sheet, x: Int, y: Int) {
  proved require y >= 0
  claim every wall: Pair {
    @walls.has(wall) == ((old @walls).has(wall) or runs_along(sheet, wall, Spot { x, y }))
  }

  center = Spot { x, y }.center()
  (here, left, above) = (owner(sheet, x, y), owner(sheet, x - 1, y), owner(sheet, x, y - 1))
  @bodies[here].add(center)
  if here == left and here == above { return }

  @add_edge(here, left, center - vec2(0.5, 0))
  @add_edge(here, above, center - vec2(0, 0.5))
  diagonal = owner(sheet, x - 1, y - 1)
  found = corner_of(here, left, above)
    else corner_of(here, left, diagonal)
    else corner_of(here, above, diagonal)
  if found is some(corner) { @corners.push(corner) }
}

// The frame has no lid, so a bubble that reaches the top has a wall with the open air there.
fn owner(sheet: Sheet, x: Int, y: Int) -> Id {
  if y < 0 { open_air } else { sheet.at(x, y).owner }
}

fn Survey.add_edge(edit self, a: Id, b: Id, place: Vec2) {
  if Pair.between(a, b) is some(pair) { @walls.get_or_insert(pair, Tally {}).add(place) }
}

fn corner_of(a: Id, b: Id, c: Id) -> Corner? {
  Corner { walls: [try Pair.between(a, b), try Pair.between(b, c), try Pair.between(a, c)] }
}
