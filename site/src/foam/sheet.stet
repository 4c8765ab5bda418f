// The sheet is a grid of cells, in rows from the top. A wall can run through a cell, which two
// bubbles then share, so walls move smoothly and not a cell at a time.
import shading { Vec2, vec2 }
import ./ids { BubbleId, Id, id_count, open_air }

// Areas are counted in these parts of a cell.
pub const cell_area = 256

pub type Span = Int where 8 <= it <= 1024
pub type RivalShare = u16 where it <= cell_area / 2

// The owner has whatever the rival doesn't, which is at least half.
pub data Cell { owner: Id, rival: Id, rival_share: RivalShare }

pub fn Cell.whole(owner: Id) -> Cell { Cell { owner, rival: owner, rival_share: 0 } }

pub fn Cell.share_of(self, id: Id) -> Int {
  owned = if @owner == id { cell_area - Int(@rival_share) } else { 0 }
  owned + if @rival == id { Int(@rival_share) } else { 0 }
}

// Its owner, or else the bubble that shares it with the open air.
fn Cell.bubble(self) -> BubbleId? {
  BubbleId.of(if @owner == open_air and @rival_share > 0 { @rival } else { @owner })
}

pub data Spot { x: Int, y: Int }

pub fn Spot.center(self) -> Vec2 { vec2(F32(@x) + 0.5, F32(@y) + 0.5) }

// `last_cells` has the index of the cell at which each id's area last ran out.
pub type Sheet {
  pub readonly width: Span,
  pub readonly height: Span,
  pub readonly cells: List<Cell>,
  areas: List<Int>,
  last_cells: List<Size> = List.filled(id_count, 0),
}
  claim @cells.size == @width * @height and @areas.size == id_count
  claim @last_cells.size == id_count
  // Pressures are worked out from these areas, so each has to be what its bubble really covers.
  claim every id: Id { @areas[id] == @cells.sum(cell => cell.share_of(id)) }

pub fn Sheet.new(width: Span, height: Span) -> Sheet {
  var areas = List.filled(id_count, 0)
  areas[open_air] = width * height * cell_area
  Sheet { width, height, cells: List.filled(width * height, Cell.whole(open_air)), areas }
}

pub fn Sheet.size(self) -> Vec2 { vec2(F32(@width), F32(@height)) }

pub fn Sheet.contains(self, place: Vec2) -> Bool {
  0 <= place.x < F32(@width) and 0 <= place.y < F32(@height)
}

pub fn Sheet.area(self, id: Id) -> Size { @areas[id] }

// Past an edge, this is the nearest cell inside. That makes walls meet the frame squarely.
pub fn Sheet.at(self, x: Int, y: Int) -> Cell {
  @cells[y.clamp(0, @height - 1) * @width + x.clamp(0, @width - 1)]
}

// Past the top or the bottom, this is the nearest row inside.
pub fn Sheet.row(self, y: Int) -> [Cell] {
  start = y.clamp(0, @height - 1) * @width
  @cells[start..start + @width]
}

pub fn Sheet.spot_near(self, place: Vec2) -> Spot {
  Spot { x: place.x.to_int_clamped(0, @width - 1), y: place.y.to_int_clamped(0, @height - 1) }
}

pub fn Sheet.owner_near(self, place: Vec2) -> Id {
  spot = @spot_near(place)
  @at(spot.x, spot.y).owner
}

// The bubble that took the last cell of one that has vanished. If the open air took it, this is the
// bubble that comes nearest to that cell.
pub fn Sheet.heir_of(self, vanished: BubbleId) -> BubbleId? {
  claim (result is none) == every id: BubbleId { @areas[id] == 0 }
  claim if result is some(heir) { @areas[heir] > 0 }
  claim if @cells.get(@last_cells[vanished]) is some(cell) and cell.owner != open_air {
    result == cell.owner
  }

  last = @last_cells[vanished]
  if @cells[last].bubble() is some(taker) { return taker }

  var heir: BubbleId? = none, least = 0
  for index, cell in @cells {
    invariant if heir is some(id) {
      @areas[id] > 0
    } else {
      every id: BubbleId { @cells[..index].sum(seen => seen.share_of(id)) == 0 }
    }

    bubble = cell.bubble() else continue
    (across, down) = (index % @width - last % @width, index / @width - last / @width)
    distance = across * across + down * down
    if heir is none or distance < least { (heir, least) = (bubble, distance) }
  }

  heir
}

// Whether the cell has a different owner from one of the four beside it.
pub fn Sheet.is_border(self, x: Int, y: Int) -> Bool {
  owner = @at(x, y).owner
  owner != @at(x - 1, y).owner
    or owner != @at(x + 1, y).owner
    or owner != @at(x, y - 1).owner
    or owner != @at(x, y + 1).owner
}

pub fn Sheet.spots_within(self, center: Vec2, radius: F32) -> List<Spot> {
  claim every spot in result {
    is_on(self, spot) and (spot.center() - center).length() <= radius
  }

  (first, last) = (@spot_near(center - radius), @spot_near(center + radius))
  var spots = List<Spot>()
  for y in first.y..=last.y {
    for x in first.x..=last.x {
      spot = Spot { x, y }
      if (spot.center() - center).length() <= radius { spots.push(spot) }
    }
  }

  spots
}

pub fn Sheet.set(edit self, spot: Spot, cell: Cell) {
  proved require is_on(self, spot)
  claim @width == old @width and @height == old @height
  claim every other: Spot {
    if is_on(self, other) {
      @at(other.x, other.y) == if other == spot { cell } else { old @at(other.x, other.y) }
    }
  }

  @put(spot.y * @width + spot.x, cell)
}

// Gives everything that one has to the other.
pub fn Sheet.hand_over(edit self, from: Id, to: Id) {
  require from != to
  claim is_handed_over(old self, self, from, to)
  claim every id: Id { id == from or id == to or keeps_cells(old self, self, id) }

  for index in 0..@cells.size {
    cell = @cells[index]
    if cell.owner != from and cell.rival != from { continue }
    owner = if cell.owner == from { to } else { cell.owner }
    rival = if cell.rival == from { to } else { cell.rival }
    @put(index, if owner == rival { Cell.whole(owner) } else { Cell { ..cell, owner, rival } })
  }
}

fn Sheet.put(edit self, index: Int, cell: Cell) {
  claim every id: Id {
    if @areas[id] == 0 {
      @last_cells[id] == if old @areas[id] > 0 { index } else { old @last_cells[id] }
    }
  }

  before = @cells[index]
  @areas[before.owner] -= cell_area - Int(before.rival_share)
  @areas[before.rival] -= Int(before.rival_share)
  @areas[cell.owner] += cell_area - Int(cell.rival_share)
  @areas[cell.rival] += Int(cell.rival_share)
  @cells[index] = cell
  if @areas[before.owner] == 0 { @last_cells[before.owner] = index }
  if before.rival_share > 0 and @areas[before.rival] == 0 { @last_cells[before.rival] = index }
}

// It has the same part of each cell as it had.
pub spec fn keeps_cells(before: Sheet, after: Sheet, id: Id) -> Bool {
  after.cells.size == before.cells.size
    and every index, cell in before.cells { after.cells[index].share_of(id) == cell.share_of(id) }
}

// In each cell, `to` has all that the two had.
pub spec fn is_handed_over(before: Sheet, after: Sheet, from: Id, to: Id) -> Bool {
  after.cells.size == before.cells.size and every index, cell in before.cells {
    after.cells[index].share_of(from) == 0
      and after.cells[index].share_of(to) == cell.share_of(to) + cell.share_of(from)
  }
}

pub spec fn is_on(sheet: Sheet, spot: Spot) -> Bool {
  0 <= spot.x < sheet.width and 0 <= spot.y < sheet.height
}

pub spec fn owns(sheet: Sheet, id: Id, spot: Spot) -> Bool {
  is_on(sheet, spot) and sheet.at(spot.x, spot.y).owner == id
}

// No wall runs through this cell, or along its edge.
pub spec fn is_inner(sheet: Sheet, spot: Spot) -> Bool {
  Spot { x, y } = spot
  cell = sheet.at(x, y)
  is_on(sheet, spot)
    and cell.rival_share == 0
    and sheet.at(x - 1, y).owner == cell.owner
    and sheet.at(x + 1, y).owner == cell.owner
    and sheet.at(x, y - 1).owner == cell.owner
    and sheet.at(x, y + 1).owner == cell.owner
}
