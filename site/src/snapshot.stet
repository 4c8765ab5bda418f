// What the page needs to draw one frame, in a form that's quick to send to the GPU.
import shading { Vec2, vec2 }
import ./foam/foam { Dye, Foam }
import ./foam/sheet { Cell, Span, cell_area }
import ./foam/survey { Pair }
import ./looks { Look }
import ./spray { Speck }

pub data Straw { tip: Vec2, dye: Dye }
pub data Bead { place: Vec2, size: F32 }

// `bubbles` has an item for each id. `wetness` has one for each cell, which is 0 away from walls.
pub data Snapshot {
  width: Span,
  height: Span,
  cells: List<u32>,
  wetness: List<F32>,
  bubbles: List<Look>,
  straws: List<Straw>,
  beads: List<Bead>,
  specks: List<Speck>,
  time: F32,
}

pub fn Snapshot.size(self) -> Vec2 { vec2(F32(@width), F32(@height)) }

pub fn wetness_of_cells(foam: Foam) -> List<F32> {
  var wetness = List<F32>()
  for y in 0..foam.sheet.height {
    for x in 0..foam.sheet.width { wetness.push(wetness_at(foam, x, y) else 0) }
  }

  wetness
}

fn wetness_at(foam: Foam, x: Int, y: Int) -> F32? {
  film = try foam.films.walls.get(try Pair.at(foam.sheet, x, y))
  max(film.wetness(), 0.001)
}

pub fn pack(cell: Cell) -> u32 {
  u32(cell.owner) | (u32(cell.rival) << 10) | (u32(cell.rival_share) << 20)
}

// Returns the owner, the rival, and the rival's part of the cell.
pub fn unpack(cell: u32) -> (F32, F32, F32) {
  (F32(cell & 1023), F32((cell >> 10) & 1023), F32(cell >> 20) / cell_area)
}

expect unpack(pack(Cell { owner: 1023, rival: 514, rival_share: 64 })) == (1023, 514, 0.25)
