// Drops that gather on wet walls, run down the seams, and soak in wherever they stop.
import random { Rng }
import shading { Vec2, sqrt, vec2 }
import ./foam/films { Film, Films, soaked }
import ./foam/foam { Foam }
import ./foam/sheet { Sheet }
import ./foam/survey { Pair }

// A drop can follow a seam that goes up to four cells sideways for each one down.
const sidesteps = [0, -1, 1, -2, 2, -3, 3, -4, 4]
const growth: F32 = 0.05

// A place on a wall.
data Foothold { place: Vec2, wall: Pair }

// `size` goes up to 1 while the drop runs, and back to 0 once it has stopped. `liquid` is a
// thickness times a length.
pub type Drop {
  pub readonly place: Vec2,
  pub readonly size: F32 = growth,
  goal: Foothold,
  speed: F32,
  liquid: Size,
  is_running: Bool = true,
}

pub fn step(edit drops: List<Drop>, edit foam: Foam, edit rng: Rng) {
  // A drop takes a thirtieth of a wall's liquid at most.
  claim before Films.wet(_, wall, change) {
    change >= 0
      or ((old foam).films.walls.get(wall) is some(film) and -change * 30 <= film.thickness)
  }

  for wall, film in copy foam.films.walls {
    if rng.chance(drip_chance(film)) and gather(wall, film, edit foam) is some(drop) {
      drops.push(drop)
    }
  }

  for edit drop in drops {
    if drop.is_running { drop.run(edit foam) } else { drop.size -= growth }
  }

  drops.retain(drop => drop.size > 0)
}

// A wall that has just been soaked streams with drops.
fn drip_chance(film: Film) -> F64 {
  if film.thickness > soaked * 9 / 10 { 0.02 } else { F64(sqrt(film.wetness())) * 0.0005 }
}

fn gather(wall: Pair, film: Film, edit foam: Foam) -> Drop? {
  goal = try foothold_below(foam.sheet, film.middle)
  taken = film.thickness / 30
  foam.wet(wall, -taken)
  Drop { place: goal.place, goal, speed: 0.1 + 0.2 * film.wetness(), liquid: taken * film.length }
}

fn Drop.run(edit self, edit foam: Foam) {
  @size = min(@size + growth, 1)
  @place += (@goal.place - @place).normalize_or_zero() * @speed

  // Its goal stays a little way ahead, which smooths the steps of the grid out of its path.
  if (@goal.place - @place).length() > 1.5 { return }
  match foothold_below(foam.sheet, @goal.place) {
    some(next) => @goal = next
    none => @soak_in(edit foam)
  }
}

// A drop that has reached the floor goes into the trough.
fn Drop.soak_in(edit self, edit foam: Foam) {
  @is_running = false
  length = foam.films.walls.get(@goal.wall)?.length else return
  if @goal.place.y < foam.sheet.size().y - 1 { foam.wet(@goal.wall, @liquid / length) }
}

fn foothold_below(sheet: Sheet, place: Vec2) -> Foothold? {
  spot = sheet.spot_near(place)
  for sidestep in sidesteps {
    (x, y) = (spot.x + sidestep, spot.y + 1)
    below = vec2(F32(x), F32(y))
    if sheet.contains(below) and Pair.at(sheet, x, y) is some(wall) {
      return Foothold { place: below, wall }
    }
  }

  none
}
