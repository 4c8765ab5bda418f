// What the page needs to draw one frame, in a form that's quick to send to the GPU.
import shading { Vec2, saturate, vec2 }
import ./foam/films { Film, too_thin }
import ./foam/foam { Dye, Foam, Rupture }
import ./foam/sheet { Cell, Span, cell_area }
import ./foam/survey { Pair }
import ./looks { Look }
import ./spray { Speck }

// What's drawn of a straw and of a drop, as a Look is of a bubble.
pub data StrawLook { tip: Vec2, dye: Dye }
pub data DropLook { place: Vec2, size: F32 }

// A place on a wall that's thin enough to burst, or is a moment away from that.
pub data Flaw { place: Vec2, frailty: F32 }

// Places along a wall that's pointed out, and how long it has left.
pub data Spotlight { places: List<Vec2> = [], seconds_left: F32 = 0 }

// `bubbles` has an item for each id. `wetness` has one for each cell, which is 0 away from walls.
pub data Snapshot {
  width: Span,
  height: Span,
  cells: List<u32>,
  wetness: List<F32>,
  bubbles: List<Look>,
  straws: List<StrawLook>,
  drops: List<DropLook>,
  flaws: List<Flaw>,
  specks: List<Speck>,
  time: F32,
  spotlight: Spotlight = Spotlight {},
}

pub fn Snapshot.size(self) -> Vec2 { vec2(F32(@width), F32(@height)) }

pub fn wetness_of_cells(foam: Foam) -> List<F32> {
  var wetness = List<F32>()
  for y in 0..foam.sheet.height {
    for x in 0..foam.sheet.width { wetness.push(wetness_at(foam, x, y) else 0) }
  }

  wetness
}

fn wetness_at(foam: Foam, x: Int, y: Int) -> F32? {
  film = try foam.films.walls.get(try Pair.at(foam.sheet, x, y))
  max(film.wetness(), 0.001)
}

pub fn flaws(foam: Foam) -> List<Flaw> {
  places_along(foam, (_, film) => frailty(film) > 0)
    .map(((place, film)) => Flaw { place, frailty: frailty(film) })
}

// This is 1 for a wall that can burst. It fades in just before, since a wall may burst in the very
// step in which it gets too thin.
fn frailty(film: Film) -> F32 {
  saturate(1 - F32(film.thickness - too_thin) / (too_thin / 50))
}

// Where a wall is now that will burst later. It may have other bubbles beside it until then. If it
// hasn't formed yet, this is where it will be.
pub fn places_before(foam: Foam, rupture: Rupture) -> List<Vec2> {
  serial = rupture.film.serial

  // Both halves of a wall that has been split have the same serial.
  has_last_sides = foam.films.walls.get(rupture.wall)?.serial == serial
  found = places_along(
    foam,
    (wall, film) => film.serial == serial and (wall == rupture.wall or not has_last_sides),
  )
  if found.is_empty() { [rupture.film.middle] } else { found.map(((place, _)) => place) }
}

// The middle of each cell's edge that a chosen wall runs along.
fn places_along(foam: Foam, is_chosen: fn(Pair, Film) -> Bool) -> List<(Vec2, Film)> {
  var places = List<(Vec2, Film)>()
  if not foam.films.walls.any((wall, film) => is_chosen(wall, film)) { return places }
  for y in 0..foam.sheet.height {
    for x in 0..foam.sheet.width {
      for side, found in Pair.both_at(foam.sheet, x, y) {
        wall = found else continue
        film = foam.films.walls.get(wall) else continue
        offset = if side == 0 { vec2(0, 0.5) } else { vec2(0.5, 0) }
        if is_chosen(wall, film) { places.push((vec2(F32(x), F32(y)) + offset, film)) }
      }
    }
  }

  places
}

pub fn pack(cell: Cell) -> u32 {
  u32(cell.owner) | (u32(cell.rival) << 10) | (u32(cell.rival_share) << 20)
}

// Returns the owner, the rival, and the rival's part of the cell.
pub fn unpack(cell: u32) -> (F32, F32, F32) {
  (F32(cell & 1023), F32((cell >> 10) & 1023), F32(cell >> 20) / cell_area)
}

expect unpack(pack(Cell { owner: 1023, rival: 514, rival_share: 64 })) == (1023, 514, 0.25)
